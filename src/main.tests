// These tests run the real main on a simulated machine.
import server/scenarios { CommandResult, read_file, run_command, write_file }

pub fn with_tool(scene: fn()) { scenarios.run(main, autostart: false, scene) }

// What the command gives for a trace whose first mistake is at this row.
pub fn refusal(row: Int, message: Str) -> CommandResult {
  CommandResult { exit_code: 1, stderr: "lowpeak: row {row}: {message}\n" }
}

const batch: [u8] = embed "../examples/batch.trace"
const batch_report: [u8] = embed "../examples/batch.report"

test "the example's report" with scenarios {
  with_tool(() => {
    write_file("batch.trace", batch)
    expect run_command("batch.trace -n 3") == CommandResult { stdout: batch_report.utf8_lossy() }
  })
}

test "five changes are proposed, unless -n says otherwise" with scenarios {
  with_tool(() => {
    var input = ""
    for block in 1..=7 { input.add("alloc {block} 10 line{block}\n") }
    expect run_command("-", input).stdout.contains("5 changes lower the peak by 50 bytes.")
    expect run_command("- -n 6", input).stdout.contains("6 changes lower the peak by 60 bytes.")
    expect run_command("- -n -1", input).exit_code == 2
  })
}

test "a trace is read from standard input" with scenarios {
  with_tool(() => {
    expect run_command("-", input: "alloc 1 8 a\r\nuse 1 b").stdout
      .starts_with("Trace: 2 events, 1 block\nPeak:  8 bytes at event 1, a\n")
  })
}

test "a bad trace is refused, with the row of its mistake" with scenarios {
  with_tool(() => {
    expect run_command("-", input: "# A comment\nalloc 1 8 a\n\nfree 2 b\n")
      == refusal(4, "no live block has this address")
  })
}

test "a bad trace leaves --out as it was" with scenarios {
  with_tool(() => {
    write_file("better", "earlier")
    expect run_command("- -o better", input: "alloc 1 8 a\nalloc 1 8 a\n")
      == refusal(2, "a live block already has this address")
    expect read_file("better") == "earlier"
  })
}

test "rows that have run together get no report, and nothing is saved" with scenarios {
  (number, input) = each(
    (
      4,
      "alloc 1 100 a.c:1\nuse 1 a.c:2\nalloc 2 100 a.c:3\nuse 2 a.c:4use 1 a.c:5\n"
        + "free 2 a.c:6\nfree 1 a.c:7\n",
    ),
    (2, "# start\nalloc 1 100 a.c:1 free\t0x1  a.c:2\nuse 9 a.c:3\n"),
    (2, "alloc 1 100 a.c:1 # t=1\nuse 1 a.c:2 # t=2use 1 a.c:3 # t=3\nfree 1 a.c:4 # t=4\n"),
    (2, "alloc 1 100 a.c:1\n# next phase\ruse 1 a.c:2\nfree 1 a.c:3\n"),
  )

  with_tool(() => {
    expect run_command("- -o better", input)
      == refusal(number, "two rows seem to have run together")
    expect read_file("better") is none
  })
}

test "CRLF, events that are commented out and names with blanks are accepted" with scenarios {
  input = "alloc 1 100 my file.c:3\r\n# use 1 a.c:2\r\nuse 1 reuse 2\r\n"
    + "use 1 alloc 2d.c:7 in f\r\nfree 1 free list.c:9\r\n"
  stdout = """
    Trace: 4 events, 1 block
    Peak:  100 bytes at event 1, my file.c:3

    No change is proposed.
    No other change would lower it.

    Heap replay         recorded  rewritten
    Peak of live bytes       100        100
    Best-fit heap size       112        112
    Confirmed: the peak is as predicted, and every use finds its block live.

    """
  with_tool(() => { expect run_command("-", input) == CommandResult { stdout } })
}

test "a missing trace is reported" with scenarios {
  with_tool(() => {
    expect run_command("x")
      == CommandResult { exit_code: 2, stderr: "lowpeak: \"x\": no such file or folder\n" }
    expect run_command("").exit_code == 2
  })
}

test "the saved trace has the predicted peak" with scenarios {
  with_tool(() => {
    write_file("batch.trace", batch)
    expect run_command("batch.trace -n 2 -o better").stdout
      .contains("Peak:  760.0 MiB (796,917,760 bytes) at event 15, sort.c:60\n\n2 changes lower")
    expect run_command("better -n 0").stdout
      .starts_with("Trace: 25 events, 6 blocks\nPeak:  760.0 MiB (796,917,760 bytes)")
  })
}

test "the trace is never replaced, and a failed save is reported" with scenarios {
  with_tool(() => {
    write_file("batch.trace", batch)
    expect run_command("batch.trace -o ./batch.trace").exit_code == 2
    expect read_file("batch.trace") == batch.utf8_lossy()
    expect run_command("batch.trace -o missing/better").exit_code == 3
  })
}

test "a step that gains nothing passes over a larger area away from the peak" with scenarios {
  input = """
    alloc 1 400 load.c:1
    use 1 load.c:2
    alloc 2 10 load.c:3
    use 2 load.c:4
    free 2 load.c:5
    free 1 load.c:6
    alloc 3 300 work.c:1
    alloc 4 300 work.c:2
    use 3 work.c:3
    use 3 work.c:3
    use 4 work.c:4
    free 4 work.c:5
    free 3 work.c:6
    """
  stdout = """
    Trace: 13 events, 4 blocks
    Peak:  600 bytes at event 8, work.c:2

    1. Allocate later at work.c:2
       Idle:  1 block, 300 bytes in all, for up to 3 events (900 byte-events)
       Where: just before the first use, such as work.c:4
       Gain:  none yet
       Peak:  600 bytes at event 11, work.c:4

    2. Free earlier at work.c:6
       Idle:  1 block, 300 bytes in all, for up to 3 events (900 byte-events)
       Where: just after the last use, such as work.c:3
       Gain:  190 bytes
       Peak:  410 bytes at event 3, load.c:3

    2 changes lower the peak by 190 bytes.
    More changes could bring it down to 400 bytes.

    Heap replay         recorded  rewritten
    Peak of live bytes       600        410
    Best-fit heap size       608        416
    Confirmed: the peak is as predicted, and every use finds its block live.

    """
  with_tool(() => {
    expect run_command("- -n 2", input) == CommandResult { stdout }
  })
}

test "of two equal peaks, a step that gains nothing works on the first" with scenarios {
  input = """
    alloc 1 100 a.c:1
    use 1 a.c:2
    alloc 2 500 a.c:3
    use 2 a.c:4
    free 2 a.c:5
    free 1 a.c:6
    alloc 1 200 b.c:1
    use 1 b.c:2
    alloc 2 400 b.c:3
    use 2 b.c:4
    free 2 b.c:5
    free 1 b.c:6
    """
  stdout = """
    Trace: 12 events, 4 blocks
    Peak:  600 bytes at event 3, a.c:3

    1. Free earlier at a.c:6
       Idle:  1 block, 100 bytes in all, for up to 4 events (400 byte-events)
       Where: just after the last use, such as a.c:2
       Gain:  none yet
       Peak:  600 bytes at event 9, b.c:3

    2. Free earlier at b.c:6
       Idle:  1 block, 200 bytes in all, for up to 4 events (800 byte-events)
       Where: just after the last use, such as b.c:2
       Gain:  100 bytes
       Peak:  500 bytes at event 3, a.c:3

    2 changes lower the peak by 100 bytes.
    No other change would lower it.

    Heap replay         recorded  rewritten
    Peak of live bytes       600        500
    Best-fit heap size       624        512
    Confirmed: the peak is as predicted, and every use finds its block live.

    """
  with_tool(() => { expect run_command("-", input) == CommandResult { stdout } })
}

test "a step that gains nothing goes by area, and not by the bytes at the peak" with scenarios {
  input = """
    alloc 1 100 a.c:1
    use 1 a.c:2
    alloc 2 150 a.c:3
    use 2 a.c:4
    alloc 3 350 a.c:5
    use 3 a.c:6
    free 3 a.c:7
    free 2 a.c:8
    free 1 a.c:9
    alloc 1 200 b.c:1
    use 1 b.c:2
    alloc 2 400 b.c:3
    use 2 b.c:4
    free 2 b.c:5
    free 1 b.c:6
    """
  stdout = """
    Trace: 15 events, 5 blocks
    Peak:  600 bytes at event 5, a.c:5

    1. Free earlier at a.c:9
       Idle:  1 block, 100 bytes in all, for up to 7 events (700 byte-events)
       Where: just after the last use, such as a.c:2
       Gain:  none yet
       Peak:  600 bytes at event 12, b.c:3

    2. Free earlier at b.c:6
       Idle:  1 block, 200 bytes in all, for up to 4 events (800 byte-events)
       Where: just after the last use, such as b.c:2
       Gain:  100 bytes
       Peak:  500 bytes at event 5, a.c:5

    3. Free earlier at a.c:8
       Idle:  1 block, 150 bytes in all, for up to 4 events (600 byte-events)
       Where: just after the last use, such as a.c:4
       Gain:  100 bytes
       Peak:  400 bytes at event 12, b.c:3

    3 changes lower the peak by 200 bytes.
    No other change would lower it.

    Heap replay         recorded  rewritten
    Peak of live bytes       600        400
    Best-fit heap size       624        400
    Confirmed: the peak is as predicted, and every use finds its block live.

    """
  with_tool(() => { expect run_command("-", input) == CommandResult { stdout } })
}

test "a copy keeps both its blocks live, and the saved trace has the promised peak" with scenarios {
  input = """
    alloc 2 200 m.c:1
    alloc 1 300 m.c:2
    alloc 3 150 r.c:1
    use 3,1 r.c:2
    free 3 r.c:3
    use 0x2,1,2 copy.c:1
    alloc 3 100 w.c:1
    use 2,3 w.c:2
    free 3 w.c:3
    free 2 m.c:8
    free 1 m.c:9
    """
  stdout = """
    Trace: 11 events, 4 blocks
    Peak:  650 bytes at event 3, r.c:1

    1. Allocate later at m.c:1
       Idle:  1 block, 200 bytes in all, for up to 5 events (1,000 byte-events)
       Where: just before the first use, such as copy.c:1
       Gain:  50 bytes
       Peak:  600 bytes at event 7, w.c:1

    2. Free earlier at m.c:9
       Idle:  1 block, 300 bytes in all, for up to 5 events (1,500 byte-events)
       Where: just after the last use, such as copy.c:1
       Gain:  100 bytes
       Peak:  500 bytes at event 6, copy.c:1

    2 changes lower the peak by 150 bytes.
    No other change would lower it.

    Heap replay         recorded  rewritten
    Peak of live bytes       650        500
    Best-fit heap size       672        512
    Confirmed: the peak is as predicted, and every use finds its block live.

    """
  saved_report = """
    Trace: 11 events, 4 blocks
    Peak:  500 bytes at event 5, m.c:1

    No change is proposed.
    No other change would lower it.

    Heap replay         recorded  rewritten
    Peak of live bytes       500        500
    Best-fit heap size       512        512
    Confirmed: the peak is as predicted, and every use finds its block live.

    """
  with_tool(() => {
    expect run_command("- -o better.trace", input) == CommandResult { stdout }
    expect run_command("better.trace") == CommandResult { stdout: saved_report }
  })
}

test "both sizes count at a realloc that changes the address" with scenarios {
  input = """
    alloc 1 100 a.c:1
    alloc 3 450 a.c:2
    use 3 a.c:3
    free 3 a.c:4
    realloc 1 2 400 grow.c:1
    alloc 1 120 b.c:1
    use 1 b.c:2
    free 1 b.c:3
    """
  stdout = """
    Trace: 8 events, 4 blocks
    Peak:  550 bytes at event 2, a.c:2

    1. Allocate later at a.c:1
       Idle:  1 block, 100 bytes in all, for up to 4 events (400 byte-events)
       Where: just before the first use, such as grow.c:1
       Gain:  30 bytes
       Peak:  520 bytes at event 6, b.c:1

    2. Add a free for the blocks from grow.c:1
       Idle:  1 block, 400 bytes in all, for up to 4 events (1,600 byte-events)
       Where: just after the last use, such as grow.c:1
       Gain:  20 bytes
       Peak:  500 bytes at event 5, grow.c:1

    2 changes lower the peak by 50 bytes.
    No other change would lower it.

    Heap replay         recorded  rewritten
    Peak of live bytes       550        500
    Best-fit heap size       640        512
    Confirmed: the peak is as predicted, and every use finds its block live.

    """
  with_tool(() => { expect run_command("-", input) == CommandResult { stdout } })
}

test "only the larger size counts at a realloc that keeps the address" with scenarios {
  input = """
    alloc 1 400 a.c:1
    alloc 2 200 a.c:2
    use 2 a.c:3
    free 2 a.c:4
    realloc 1 1 100 trim.c:1
    realloc 1 1 350 grow.c:1
    use 1 a.c:5
    free 1 a.c:6
    """
  stdout = """
    Trace: 8 events, 4 blocks
    Peak:  600 bytes at event 2, a.c:2

    1. Allocate later at a.c:1
       Idle:  1 block, 400 bytes in all, for up to 4 events (1,600 byte-events)
       Where: just before the first use, such as trim.c:1
       Gain:  200 bytes
       Peak:  400 bytes at event 5, trim.c:1

    1 change lowers the peak by 200 bytes.
    No other change would lower it.

    Heap replay         recorded  rewritten
    Peak of live bytes       600        400
    Best-fit heap size       608        400
    Confirmed: the peak is as predicted, and every use finds its block live.

    """
  with_tool(() => { expect run_command("-", input) == CommandResult { stdout } })
}

test "with --pointers, a use may name any byte, and other addresses are left out" with scenarios {
  input = """
    free 0 m.c:1
    realloc 0 0x1000 256 m.c:2
    use 0x1008,0x7ffc0 r.c:1
    use 0x10ff r.c:2
    use 0x1100 r.c:3
    alloc 0x1100 512 w.c:1
    use 0x7ffc0,0x1100,0x12ff w.c:2
    free 0x1100 w.c:3
    free 0x1000 m.c:9
    """
  stdout = """
    Trace: 7 events, 2 blocks, 3 addresses left out
    Peak:  768 bytes at event 4, w.c:1

    1. Free earlier at m.c:9
       Idle:  1 block, 256 bytes in all, for up to 4 events (1,024 byte-events)
       Where: just after the last use, such as r.c:2
       Gain:  256 bytes
       Peak:  512 bytes at event 4, w.c:1

    1 change lowers the peak by 256 bytes.
    No other change would lower it.

    Heap replay         recorded  rewritten
    Peak of live bytes       768        512
    Best-fit heap size       768        512
    Confirmed: the peak is as predicted, and every use finds its block live.

    """
  with_tool(() => {
    expect run_command("- --pointers", input) == CommandResult { stdout }
    expect run_command("-", input).exit_code == 1
    expect run_command("- --pointers", "use 0 a").stdout
      .starts_with("Trace: 0 events, 0 blocks, 1 address left out\n")
    expect run_command("- --pointers", "free 0 a").stdout.starts_with("Trace: 0 events, 0 blocks\n")
  })
}

test "with --pointers, a mistake gets no report" with scenarios {
  (number, message, input) = each(
    (
      4,
      "no live block has this address",
      "alloc 0x1000 256 a.c:1\nrealloc 0x1000 0x1000 16 a.c:2\nuse 0x100f a.c:3\n"
        + "use 0x1000,0x1010 a.c:4\n",
    ),
    (
      4,
      "this block overlaps a live block",
      "alloc 0x1000 256 a.c:1\nalloc 0x1100 16 a.c:2\nrealloc 0x1000 0xff0 272 a.c:3\n"
        + "realloc 0xff0 0xff0 273 a.c:4\n",
    ),
    (
      3,
      "two rows seem to have run together",
      "alloc 0x1000 16 a.c:1\nalloc 0x2000 16 a.c:2\nfree 0 a.c:3use 0x1000,0x2000 a.c:4\n",
    ),
  )

  with_tool(() => {
    expect run_command("- --pointers", input) == refusal(number, message)
  })
}

test "notes reach neither the report nor the saved trace" with scenarios {
  input = """
    alloc 1 200 load.c:3 # key=ann
    use 1 load.c:4 # key=ann
    alloc 2 100 load.c:3 # key=bob
    use 2 load.c:4
    alloc 3 400 sort.c:1\t# scratch
    use 3 sort.c:2 #
    free 3 sort.c:3   #t=7
    free 1 main.c:9 # key=ann
    free 2 main.c:9 # key=bob # the last
    """
  stdout = """
    Trace: 9 events, 3 blocks
    Peak:  700 bytes at event 5, sort.c:1

    1. Free earlier at main.c:9
       Idle:  2 blocks, 300 bytes in all, for up to 6 events (1,700 byte-events)
       Where: just after the last use, such as load.c:4
       Gain:  300 bytes
       Peak:  400 bytes at event 5, sort.c:1

    1 change lowers the peak by 300 bytes.
    No other change would lower it.

    Heap replay         recorded  rewritten
    Peak of live bytes       700        400
    Best-fit heap size       720        400
    Confirmed: the peak is as predicted, and every use finds its block live.

    """
  saved_report = """
    Trace: 9 events, 3 blocks
    Peak:  400 bytes at event 7, sort.c:1

    No change is proposed.
    No other change would lower it.

    Heap replay         recorded  rewritten
    Peak of live bytes       400        400
    Best-fit heap size       400        400
    Confirmed: the peak is as predicted, and every use finds its block live.

    """
  with_tool(() => {
    expect run_command("- -o better.trace", input) == CommandResult { stdout }
    expect read_file("better.trace")?.has('#') == false
    expect run_command("better.trace") == CommandResult { stdout: saved_report }
  })
}

test "a # with no blank before it is part of the name" with scenarios {
  input = "alloc 1 300 Job#init:2 # input\r\nalloc 2 500 my job#2.rb:7 #8 \r\n  # phase two\r\n"
    + "use 2 Job#run:4\r\nfree 2 Job#run:5\r\nuse 1 frame #3\r\nfree 1 Job#done:9\r\n"
  stdout = """
    Trace: 6 events, 2 blocks
    Peak:  800 bytes at event 2, my job#2.rb:7

    1. Allocate later at Job#init:2
       Idle:  1 block, 300 bytes in all, for up to 4 events (1,200 byte-events)
       Where: just before the first use, such as frame
       Gain:  300 bytes
       Peak:  500 bytes at event 2, my job#2.rb:7

    1 change lowers the peak by 300 bytes.
    No other change would lower it.

    Heap replay         recorded  rewritten
    Peak of live bytes       800        500
    Best-fit heap size       816        512
    Confirmed: the peak is as predicted, and every use finds its block live.

    """
  with_tool(() => { expect run_command("-", input) == CommandResult { stdout } })
}

test "with --pointers, every form of row can have a note" with scenarios {
  input = """
    free 0 m.c:1 # nothing yet
    realloc 0 0x1000 256 m.c:2 # table
    use 0x1008,0x7ffc0 r.c:1 # 0x2000,0x3000
    use 0x7ffc8 r.c:2 # on the stack
    realloc 0x1000 0x2000 300 g.c:1 # 256 -> 300
    alloc 0x1000 512 w.c:1 # größe
    use 0x11ff w.c:2 # last byte
    free 0x1000 w.c:3 # done
    free 0x2000 m.c:9 # table
    """
  stdout = """
    Trace: 7 events, 3 blocks, 2 addresses left out
    Peak:  812 bytes at event 4, w.c:1

    1. Free earlier at m.c:9
       Idle:  1 block, 300 bytes in all, for up to 4 events (1,200 byte-events)
       Where: just after the last use, such as g.c:1
       Gain:  256 bytes
       Peak:  556 bytes at event 3, g.c:1

    1 change lowers the peak by 256 bytes.
    No other change would lower it.

    Heap replay         recorded  rewritten
    Peak of live bytes       812        556
    Best-fit heap size     1,072        560
    Confirmed: the peak is as predicted, and every use finds its block live.

    """
  with_tool(() => {
    expect run_command("- --pointers", input) == CommandResult { stdout }
  })
}

test "a note doesn't stand in for a line" with scenarios {
  (number, args, input) = each(
    (2, "-", "alloc 1 100 a.c:1 # buffer\nuse 1 # hot\nfree 1 a.c:3\n"),
    (3, "- --pointers", "alloc 0x1000 16 a.c:1 # buffer\nuse 0x1000 a.c:2\nfree 0\t#a.c:3\n"),
  )

  with_tool(() => {
    expect run_command(args, input) == refusal(number, "expected a source line, such as load.c:12")
  })
}

test "a line's block that's needed past Where gets a warning" with scenarios {
  input = """
    alloc 1 100 a.c:1
    use 1 a.c:2
    alloc 2 200 b.c:1
    use 2 b.c:2
    free 2 b.c:3
    free 1 a.c:9
    alloc 1 100 a.c:1
    use 1 a.c:2
    use 1 a.c:8
    free 1 a.c:9
    """
  stdout = """
    Trace: 10 events, 3 blocks
    Peak:  300 bytes at event 3, b.c:1

    1. Free earlier at a.c:9
       Idle:  1 block, 100 bytes in all, for up to 4 events (400 byte-events)
       Where: just after the last use, such as a.c:2
       Also:  1 block last used elsewhere, such as a.c:8
       Gain:  100 bytes
       Peak:  200 bytes at event 3, b.c:1

    1 change lowers the peak by 100 bytes.
    No other change would lower it.

    Heap replay         recorded  rewritten
    Peak of live bytes       300        200
    Best-fit heap size       320        208
    Confirmed: the peak is as predicted, and every use finds its block live.

    """
  with_tool(() => { expect run_command("-", input) == CommandResult { stdout } })
}

test "Where names a place that gains something" with scenarios {
  input = """
    alloc 1 100 a.c:1
    use 1 a.c:2
    alloc 2 900 b.c:1
    use 2 b.c:2
    free 2 b.c:3
    free 1 f.c:9
    alloc 3 500 c.c:1
    use 3 c.c:2
    alloc 4 1 d.c:1
    free 4 d.c:2
    free 3 f.c:9
    """
  stdout = """
    Trace: 11 events, 4 blocks
    Peak:  1,000 bytes at event 3, b.c:1

    1. Free earlier at f.c:9
       Idle:  2 blocks, 600 bytes in all, for up to 4 events (1,900 byte-events)
       Where: just after the last use, such as a.c:2
       Also:  1 block last used elsewhere, such as c.c:2
       Gain:  100 bytes
       Peak:  900 bytes at event 3, b.c:1

    1 change lowers the peak by 100 bytes.
    No other change would lower it.

    Heap replay         recorded  rewritten
    Peak of live bytes     1,000        900
    Best-fit heap size     1,024        912
    Confirmed: the peak is as predicted, and every use finds its block live.

    """
  with_tool(() => { expect run_command("-", input) == CommandResult { stdout } })
}

test "a block that an earlier step drops isn't to be freed" with scenarios {
  input = """
    alloc 1 100 a.c:1
    alloc 2 50 b.c:1
    use 2 b.c:2
    alloc 3 200 c.c:1
    use 3 c.c:2
    free 3 c.c:3
    free 1 f.c:9
    free 2 f.c:9
    """
  stdout = """
    Trace: 8 events, 3 blocks
    Peak:  350 bytes at event 4, c.c:1

    1. Allocate later at a.c:1
       Idle:  1 block, 100 bytes in all, for up to 7 events (700 byte-events)
       Check: 1 block with no recorded use would never be allocated
       Gain:  100 bytes
       Peak:  250 bytes at event 4, c.c:1

    2. Free earlier at f.c:9
       Idle:  1 block, 50 bytes in all, for up to 5 events (250 byte-events)
       Where: just after the last use, such as b.c:2
       Skip:  1 block that another step drops, which this line then must not free
       Gain:  50 bytes
       Peak:  200 bytes at event 4, c.c:1

    2 changes lower the peak by 150 bytes.
    No other change would lower it.

    Heap replay         recorded  rewritten
    Peak of live bytes       350        200
    Best-fit heap size       384        208
    Confirmed: the peak is as predicted, and every use finds its block live.

    """
  with_tool(() => { expect run_command("-", input) == CommandResult { stdout } })
}

test "a block that a later step drops isn't to be freed, though another still is" with scenarios {
  input = """
    alloc 5 20 a.c:1
    use 5 x.c:1
    free 5 x.c:2
    alloc 6 30 a.c:1
    use 6 y.c:1
    free 6 y.c:2
    alloc 7 30 a.c:1
    use 7 z.c:1
    free 7 z.c:2
    alloc 1 40 a.c:1
    alloc 2 90 b.c:1
    use 2 b.c:2
    alloc 4 5 d.c:1
    alloc 3 200 c.c:1
    use 3 c.c:2
    free 3 c.c:3
    free 1 f.c:9
    free 2 f.c:9
    free 4 f.c:9
    """
  stdout = """
    Trace: 19 events, 7 blocks
    Peak:  335 bytes at event 14, c.c:1

    1. Free earlier at f.c:9
       Idle:  1 block, 90 bytes in all, for up to 6 events (540 byte-events)
       Where: just after the last use, such as b.c:2
       Skip:  1 block with no recorded use, which this line still has to free
       Skip:  1 block that another step drops, which this line then must not free
       Gain:  90 bytes
       Peak:  245 bytes at event 14, c.c:1

    2. Allocate later at a.c:1
       Idle:  1 block, 40 bytes in all, for up to 8 events (320 byte-events)
       Where: just before the first use, such as y.c:1
       Also:  2 blocks first used elsewhere, such as z.c:1
       Check: 1 block with no recorded use would never be allocated
       Gain:  40 bytes
       Peak:  205 bytes at event 14, c.c:1

    2 changes lower the peak by 130 bytes.
    More changes could bring it down to 200 bytes.

    Heap replay         recorded  rewritten
    Peak of live bytes       335        205
    Best-fit heap size       368        224
    Confirmed: the peak is as predicted, and every use finds its block live.

    """
  with_tool(() => {
    expect run_command("- -n 2", input) == CommandResult { stdout }
  })
}

test "an added free says which blocks it passes over" with scenarios {
  input = """
    alloc 1 100 a.c:1
    use 1 a.c:2
    alloc 3 10 a.c:1
    alloc 2 200 b.c:1
    use 2 b.c:2
    """
  stdout = """
    Trace: 5 events, 3 blocks
    Peak:  310 bytes at event 4, b.c:1

    1. Add a free for the blocks from a.c:1
       Idle:  1 block, 100 bytes in all, for up to 4 events (400 byte-events)
       Where: just after the last use, such as a.c:2
       Skip:  1 block with no recorded use for a free to follow
       Gain:  100 bytes
       Peak:  210 bytes at event 4, b.c:1

    1 change lowers the peak by 100 bytes.
    More changes could bring it down to 200 bytes.

    Heap replay         recorded  rewritten
    Peak of live bytes       310        210
    Best-fit heap size       336        224
    Confirmed: the peak is as predicted, and every use finds its block live.

    """
  with_tool(() => {
    expect run_command("- -n 1", input) == CommandResult { stdout }
  })
}

test "with --pointers, a null pointer may be (nil), and a realloc to nothing is a free"
    with scenarios {
  input = """
    free (nil) m.c:1
    realloc (nil) 0x1000 256 m.c:2
    use 0x1008,(nil) r.c:1
    realloc 0 (nil) 0 m.c:3
    alloc 0x2000 512 w.c:1
    use 0x2000 w.c:2
    realloc 0x2000 0 0 w.c:3
    realloc 0x1000 (nil) 0 m.c:9
    """
  stdout = """
    Trace: 6 events, 2 blocks, 1 address left out
    Peak:  768 bytes at event 3, w.c:1

    1. Free earlier at m.c:9
       Idle:  1 block, 256 bytes in all, for up to 4 events (1,024 byte-events)
       Where: just after the last use, such as r.c:1
       Gain:  256 bytes
       Peak:  512 bytes at event 3, w.c:1

    1 change lowers the peak by 256 bytes.
    No other change would lower it.

    Heap replay         recorded  rewritten
    Peak of live bytes       768        512
    Best-fit heap size       768        512
    Confirmed: the peak is as predicted, and every use finds its block live.

    """
  with_tool(() => {
    expect run_command("- --pointers", input) == CommandResult { stdout }
  })
}

test "a lost line feed before (nil) is noticed, with --pointers or without" with scenarios {
  input = "alloc 0x1000 16 a.c:1\nuse 0x1000 a.c:2use (nil),0x1000 a.c:3\nfree 0x1000 a.c:4\n"
  args = each("- --pointers", "-")
  with_tool(() => {
    expect run_command(args, input) == refusal(2, "two rows seem to have run together")
  })
}

test "without --pointers, (nil) is a bad address" with scenarios {
  with_tool(() => {
    expect run_command("-", "alloc 1 16 a.c:1\nalloc (nil) 800 a.c:2\n")
      == refusal(2, "expected an address of up to 64 bits, in decimal or as 0x and hex")
  })
}
