// These tests run the real main on a simulated machine.
import server/scenarios { CommandResult, read_file, run_command, write_file }

pub fn with_tool(scene: fn()) { scenarios.run(main, autostart: false, scene) }

// What the command gives for a trace whose first mistake is at this row.
pub fn refusal(row: Int, message: Str) -> CommandResult {
  CommandResult { exit_code: 1, stderr: "lowpeak: row {row}: {message}\n" }
}

pub const batch: [u8] = embed "../examples/batch.trace"
const batch_report: [u8] = embed "../examples/batch.report"

test "the example's report" with scenarios {
  with_tool(() => {
    write_file("batch.trace", batch)
    expect run_command("batch.trace -n 3") == CommandResult { stdout: batch_report.utf8_lossy() }
  })
}

test "CRLF, events that are commented out and names with blanks are accepted" with scenarios {
  input = "alloc 1 100 my file.c:3\r\n# use 1 a.c:2\r\nuse 1 reuse 2\r\n"
    + "use 1 alloc 2d.c:7 in f\r\nfree 1 free list.c:9\r\n"
  stdout = """
    Trace: 4 events, 1 block
    Peak:  100 bytes at event 1, my file.c:3

    No change is proposed.
    No other change would lower it.

    Heap replay         recorded  rewritten
    Peak of live bytes       100        100
    Best-fit heap size       112        112
    Confirmed: the peak is as predicted, and every use finds its block live.

    """
  with_tool(() => { expect run_command("-", input) == CommandResult { stdout } })
}

test "a step that gains nothing passes over a larger area away from the peak" with scenarios {
  input = """
    alloc 1 400 load.c:1
    use 1 load.c:2
    alloc 2 10 load.c:3
    use 2 load.c:4
    free 2 load.c:5
    free 1 load.c:6
    alloc 3 300 work.c:1
    alloc 4 300 work.c:2
    use 3 work.c:3
    use 3 work.c:3
    use 4 work.c:4
    free 4 work.c:5
    free 3 work.c:6
    """
  stdout = """
    Trace: 13 events, 4 blocks
    Peak:  600 bytes at event 8, work.c:2

    1. Allocate later at work.c:2
       Idle:  1 block, 300 bytes in all, for up to 3 events (900 byte-events)
       Where: just before the first use, such as work.c:4
       Gain:  none yet
       Peak:  600 bytes at event 11, work.c:4

    2. Free earlier at work.c:6
       Idle:  1 block, 300 bytes in all, for up to 3 events (900 byte-events)
       Where: just after the last use, such as work.c:3
       Gain:  190 bytes
       Peak:  410 bytes at event 3, load.c:3

    2 changes lower the peak by 190 bytes.
    More changes could bring it down to 400 bytes.

    Heap replay         recorded  rewritten
    Peak of live bytes       600        410
    Best-fit heap size       608        416
    Confirmed: the peak is as predicted, and every use finds its block live.

    """
  with_tool(() => {
    expect run_command("- -n 2", input) == CommandResult { stdout }
  })
}

test "of two equal peaks, a step that gains nothing works on the first" with scenarios {
  input = """
    alloc 1 100 a.c:1
    use 1 a.c:2
    alloc 2 500 a.c:3
    use 2 a.c:4
    free 2 a.c:5
    free 1 a.c:6
    alloc 1 200 b.c:1
    use 1 b.c:2
    alloc 2 400 b.c:3
    use 2 b.c:4
    free 2 b.c:5
    free 1 b.c:6
    """
  stdout = """
    Trace: 12 events, 4 blocks
    Peak:  600 bytes at event 3, a.c:3

    1. Free earlier at a.c:6
       Idle:  1 block, 100 bytes in all, for up to 4 events (400 byte-events)
       Where: just after the last use, such as a.c:2
       Gain:  none yet
       Peak:  600 bytes at event 9, b.c:3

    2. Free earlier at b.c:6
       Idle:  1 block, 200 bytes in all, for up to 4 events (800 byte-events)
       Where: just after the last use, such as b.c:2
       Gain:  100 bytes
       Peak:  500 bytes at event 3, a.c:3

    2 changes lower the peak by 100 bytes.
    No other change would lower it.

    Heap replay         recorded  rewritten
    Peak of live bytes       600        500
    Best-fit heap size       624        512
    Confirmed: the peak is as predicted, and every use finds its block live.

    """
  with_tool(() => { expect run_command("-", input) == CommandResult { stdout } })
}

test "a step that gains nothing goes by area, and not by the bytes at the peak" with scenarios {
  input = """
    alloc 1 100 a.c:1
    use 1 a.c:2
    alloc 2 150 a.c:3
    use 2 a.c:4
    alloc 3 350 a.c:5
    use 3 a.c:6
    free 3 a.c:7
    free 2 a.c:8
    free 1 a.c:9
    alloc 1 200 b.c:1
    use 1 b.c:2
    alloc 2 400 b.c:3
    use 2 b.c:4
    free 2 b.c:5
    free 1 b.c:6
    """
  stdout = """
    Trace: 15 events, 5 blocks
    Peak:  600 bytes at event 5, a.c:5

    1. Free earlier at a.c:9
       Idle:  1 block, 100 bytes in all, for up to 7 events (700 byte-events)
       Where: just after the last use, such as a.c:2
       Gain:  none yet
       Peak:  600 bytes at event 12, b.c:3

    2. Free earlier at b.c:6
       Idle:  1 block, 200 bytes in all, for up to 4 events (800 byte-events)
       Where: just after the last use, such as b.c:2
       Gain:  100 bytes
       Peak:  500 bytes at event 5, a.c:5

    3. Free earlier at a.c:8
       Idle:  1 block, 150 bytes in all, for up to 4 events (600 byte-events)
       Where: just after the last use, such as a.c:4
       Gain:  100 bytes
       Peak:  400 bytes at event 12, b.c:3

    3 changes lower the peak by 200 bytes.
    No other change would lower it.

    Heap replay         recorded  rewritten
    Peak of live bytes       600        400
    Best-fit heap size       624        400
    Confirmed: the peak is as predicted, and every use finds its block live.

    """
  with_tool(() => { expect run_command("-", input) == CommandResult { stdout } })
}

test "a copy keeps both its blocks live, and the saved trace has the promised peak" with scenarios {
  input = """
    alloc 2 200 m.c:1
    alloc 1 300 m.c:2
    alloc 3 150 r.c:1
    use 3,1 r.c:2
    free 3 r.c:3
    use 0x2,1,2 copy.c:1
    alloc 3 100 w.c:1
    use 2,3 w.c:2
    free 3 w.c:3
    free 2 m.c:8
    free 1 m.c:9
    """
  stdout = """
    Trace: 11 events, 4 blocks
    Peak:  650 bytes at event 3, r.c:1

    1. Allocate later at m.c:1
       Idle:  1 block, 200 bytes in all, for up to 5 events (1,000 byte-events)
       Where: just before the first use, such as copy.c:1
       Gain:  50 bytes
       Peak:  600 bytes at event 7, w.c:1

    2. Free earlier at m.c:9
       Idle:  1 block, 300 bytes in all, for up to 5 events (1,500 byte-events)
       Where: just after the last use, such as copy.c:1
       Gain:  100 bytes
       Peak:  500 bytes at event 6, copy.c:1

    2 changes lower the peak by 150 bytes.
    No other change would lower it.

    Heap replay         recorded  rewritten
    Peak of live bytes       650        500
    Best-fit heap size       672        512
    Confirmed: the peak is as predicted, and every use finds its block live.

    """
  saved_report = """
    Trace: 11 events, 4 blocks
    Peak:  500 bytes at event 5, m.c:1

    No change is proposed.
    No other change would lower it.

    Heap replay         recorded  rewritten
    Peak of live bytes       500        500
    Best-fit heap size       512        512
    Confirmed: the peak is as predicted, and every use finds its block live.

    """
  with_tool(() => {
    expect run_command("- -o better.trace", input) == CommandResult { stdout }
    expect run_command("better.trace") == CommandResult { stdout: saved_report }
  })
}

test "both sizes count at a realloc that changes the address" with scenarios {
  input = """
    alloc 1 100 a.c:1
    alloc 3 450 a.c:2
    use 3 a.c:3
    free 3 a.c:4
    realloc 1 2 400 grow.c:1
    alloc 1 120 b.c:1
    use 1 b.c:2
    free 1 b.c:3
    """
  stdout = """
    Trace: 8 events, 4 blocks
    Peak:  550 bytes at event 2, a.c:2

    1. Allocate later at a.c:1
       Idle:  1 block, 100 bytes in all, for up to 4 events (400 byte-events)
       Where: just before the first use, such as grow.c:1
       Gain:  30 bytes
       Peak:  520 bytes at event 6, b.c:1

    2. Add a free for the blocks from grow.c:1
       Idle:  1 block, 400 bytes in all, for up to 4 events (1,600 byte-events)
       Where: just after the last use, such as grow.c:1
       Gain:  20 bytes
       Peak:  500 bytes at event 5, grow.c:1

    2 changes lower the peak by 50 bytes.
    No other change would lower it.

    Heap replay         recorded  rewritten
    Peak of live bytes       550        500
    Best-fit heap size       640        512
    Confirmed: the peak is as predicted, and every use finds its block live.

    """
  with_tool(() => { expect run_command("-", input) == CommandResult { stdout } })
}

test "only the larger size counts at a realloc that keeps the address" with scenarios {
  input = """
    alloc 1 400 a.c:1
    alloc 2 200 a.c:2
    use 2 a.c:3
    free 2 a.c:4
    realloc 1 1 100 trim.c:1
    realloc 1 1 350 grow.c:1
    use 1 a.c:5
    free 1 a.c:6
    """
  stdout = """
    Trace: 8 events, 4 blocks
    Peak:  600 bytes at event 2, a.c:2

    1. Allocate later at a.c:1
       Idle:  1 block, 400 bytes in all, for up to 4 events (1,600 byte-events)
       Where: just before the first use, such as trim.c:1
       Gain:  200 bytes
       Peak:  400 bytes at event 5, trim.c:1

    1 change lowers the peak by 200 bytes.
    No other change would lower it.

    Heap replay         recorded  rewritten
    Peak of live bytes       600        400
    Best-fit heap size       608        400
    Confirmed: the peak is as predicted, and every use finds its block live.

    """
  with_tool(() => { expect run_command("-", input) == CommandResult { stdout } })
}

test "a line's block that's needed past Where gets a warning" with scenarios {
  input = """
    alloc 1 100 a.c:1
    use 1 a.c:2
    alloc 2 200 b.c:1
    use 2 b.c:2
    free 2 b.c:3
    free 1 a.c:9
    alloc 1 100 a.c:1
    use 1 a.c:2
    use 1 a.c:8
    free 1 a.c:9
    """
  stdout = """
    Trace: 10 events, 3 blocks
    Peak:  300 bytes at event 3, b.c:1

    1. Free earlier at a.c:9
       Idle:  1 block, 100 bytes in all, for up to 4 events (400 byte-events)
       Where: just after the last use, such as a.c:2
       Also:  1 block last used elsewhere, such as a.c:8
       Gain:  100 bytes
       Peak:  200 bytes at event 3, b.c:1

    1 change lowers the peak by 100 bytes.
    No other change would lower it.

    Heap replay         recorded  rewritten
    Peak of live bytes       300        200
    Best-fit heap size       320        208
    Confirmed: the peak is as predicted, and every use finds its block live.

    """
  with_tool(() => { expect run_command("-", input) == CommandResult { stdout } })
}

test "Where names a place that gains something" with scenarios {
  input = """
    alloc 1 100 a.c:1
    use 1 a.c:2
    alloc 2 900 b.c:1
    use 2 b.c:2
    free 2 b.c:3
    free 1 f.c:9
    alloc 3 500 c.c:1
    use 3 c.c:2
    alloc 4 1 d.c:1
    free 4 d.c:2
    free 3 f.c:9
    """
  stdout = """
    Trace: 11 events, 4 blocks
    Peak:  1,000 bytes at event 3, b.c:1

    1. Free earlier at f.c:9
       Idle:  2 blocks, 600 bytes in all, for up to 4 events (1,900 byte-events)
       Where: just after the last use, such as a.c:2
       Also:  1 block last used elsewhere, such as c.c:2
       Gain:  100 bytes
       Peak:  900 bytes at event 3, b.c:1

    1 change lowers the peak by 100 bytes.
    No other change would lower it.

    Heap replay         recorded  rewritten
    Peak of live bytes     1,000        900
    Best-fit heap size     1,024        912
    Confirmed: the peak is as predicted, and every use finds its block live.

    """
  with_tool(() => { expect run_command("-", input) == CommandResult { stdout } })
}

test "a block that an earlier step drops isn't to be freed" with scenarios {
  input = """
    alloc 1 100 a.c:1
    alloc 2 50 b.c:1
    use 2 b.c:2
    alloc 3 200 c.c:1
    use 3 c.c:2
    free 3 c.c:3
    free 1 f.c:9
    free 2 f.c:9
    """
  stdout = """
    Trace: 8 events, 3 blocks
    Peak:  350 bytes at event 4, c.c:1

    1. Allocate later at a.c:1
       Idle:  1 block, 100 bytes in all, for up to 7 events (700 byte-events)
       Check: 1 block with no recorded use would never be allocated
       Gain:  100 bytes
       Peak:  250 bytes at event 4, c.c:1

    2. Free earlier at f.c:9
       Idle:  1 block, 50 bytes in all, for up to 5 events (250 byte-events)
       Where: just after the last use, such as b.c:2
       Skip:  1 block that another step drops, which this line then must not free
       Gain:  50 bytes
       Peak:  200 bytes at event 4, c.c:1

    2 changes lower the peak by 150 bytes.
    No other change would lower it.

    Heap replay         recorded  rewritten
    Peak of live bytes       350        200
    Best-fit heap size       384        208
    Confirmed: the peak is as predicted, and every use finds its block live.

    """
  with_tool(() => { expect run_command("-", input) == CommandResult { stdout } })
}

test "a block that a later step drops isn't to be freed, though another still is" with scenarios {
  input = """
    alloc 5 20 a.c:1
    use 5 x.c:1
    free 5 x.c:2
    alloc 6 30 a.c:1
    use 6 y.c:1
    free 6 y.c:2
    alloc 7 30 a.c:1
    use 7 z.c:1
    free 7 z.c:2
    alloc 1 40 a.c:1
    alloc 2 90 b.c:1
    use 2 b.c:2
    alloc 4 5 d.c:1
    alloc 3 200 c.c:1
    use 3 c.c:2
    free 3 c.c:3
    free 1 f.c:9
    free 2 f.c:9
    free 4 f.c:9
    """
  stdout = """
    Trace: 19 events, 7 blocks
    Peak:  335 bytes at event 14, c.c:1

    1. Free earlier at f.c:9
       Idle:  1 block, 90 bytes in all, for up to 6 events (540 byte-events)
       Where: just after the last use, such as b.c:2
       Skip:  1 block with no recorded use, which this line still has to free
       Skip:  1 block that another step drops, which this line then must not free
       Gain:  90 bytes
       Peak:  245 bytes at event 14, c.c:1

    2. Allocate later at a.c:1
       Idle:  1 block, 40 bytes in all, for up to 8 events (320 byte-events)
       Where: just before the first use, such as y.c:1
       Also:  2 blocks first used elsewhere, such as z.c:1
       Check: 1 block with no recorded use would never be allocated
       Gain:  40 bytes
       Peak:  205 bytes at event 14, c.c:1

    2 changes lower the peak by 130 bytes.
    More changes could bring it down to 200 bytes.

    Heap replay         recorded  rewritten
    Peak of live bytes       335        205
    Best-fit heap size       368        224
    Confirmed: the peak is as predicted, and every use finds its block live.

    """
  with_tool(() => {
    expect run_command("- -n 2", input) == CommandResult { stdout }
  })
}

test "an added free says which blocks it passes over" with scenarios {
  input = """
    alloc 1 100 a.c:1
    use 1 a.c:2
    alloc 3 10 a.c:1
    alloc 2 200 b.c:1
    use 2 b.c:2
    """
  stdout = """
    Trace: 5 events, 3 blocks
    Peak:  310 bytes at event 4, b.c:1

    1. Add a free for the blocks from a.c:1
       Idle:  1 block, 100 bytes in all, for up to 4 events (400 byte-events)
       Where: just after the last use, such as a.c:2
       Skip:  1 block with no recorded use for a free to follow
       Gain:  100 bytes
       Peak:  210 bytes at event 4, b.c:1

    1 change lowers the peak by 100 bytes.
    More changes could bring it down to 200 bytes.

    Heap replay         recorded  rewritten
    Peak of live bytes       310        210
    Best-fit heap size       336        224
    Confirmed: the peak is as predicted, and every use finds its block live.

    """
  with_tool(() => {
    expect run_command("- -n 1", input) == CommandResult { stdout }
  })
}
