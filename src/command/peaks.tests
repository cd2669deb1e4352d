// Which bytes count toward a peak, and how the report gives it.
import server/scenarios { CommandResult, run_command, write_file }
import ../main { with_tool }

test "a copy keeps both its blocks live, and the saved trace has the promised peak" with scenarios {
  input = """
    alloc 2 200 m.c:1
    alloc 1 300 m.c:2
    alloc 3 150 r.c:1
    use 3,1 r.c:2
    free 3 r.c:3
    use 0x2,1,2 copy.c:1
    alloc 3 100 w.c:1
    use 2,3 w.c:2
    free 3 w.c:3
    free 2 m.c:8
    free 1 m.c:9
    """
  stdout = """
    Trace: 11 events, 4 blocks
    Peak:  650 bytes at event 3, r.c:1

    1. Allocate later at m.c:1
       Idle:  1 block, 200 bytes in all, for up to 5 events (1,000 byte-events)
       Where: just before the first use, such as copy.c:1
       Gain:  50 bytes
       Peak:  600 bytes at event 7, w.c:1

    2. Free earlier at m.c:9
       Idle:  1 block, 300 bytes in all, for up to 5 events (1,500 byte-events)
       Where: just after the last use, such as copy.c:1
       Gain:  100 bytes
       Peak:  500 bytes at event 6, copy.c:1

    2 changes lower the peak by 150 bytes.
    No other change would lower it.

    Heap replay         recorded  rewritten
    Peak of live bytes       650        500
    Best-fit heap size       672        512
    Confirmed: the peak is as predicted, and every use finds its block live.

    """
  saved_report = """
    Trace: 11 events, 4 blocks
    Peak:  500 bytes at event 5, m.c:1

    No change is proposed.
    No other change would lower it.

    Heap replay         recorded  rewritten
    Peak of live bytes       500        500
    Best-fit heap size       512        512
    Confirmed: the peak is as predicted, and every use finds its block live.

    """
  with_tool(() => {
    expect run_command("- -o better.trace", input) == CommandResult { stdout }
    expect run_command("better.trace") == CommandResult { stdout: saved_report }
  })
}

test "both sizes count at a realloc that changes the address" with scenarios {
  input = """
    alloc 1 100 a.c:1
    alloc 3 450 a.c:2
    use 3 a.c:3
    free 3 a.c:4
    realloc 1 2 400 grow.c:1
    alloc 1 120 b.c:1
    use 1 b.c:2
    free 1 b.c:3
    """
  stdout = """
    Trace: 8 events, 4 blocks
    Peak:  550 bytes at event 2, a.c:2

    1. Allocate later at a.c:1
       Idle:  1 block, 100 bytes in all, for up to 4 events (400 byte-events)
       Where: just before the first use, such as grow.c:1
       Gain:  30 bytes
       Peak:  520 bytes at event 6, b.c:1

    2. Add a free for the blocks from grow.c:1
       Idle:  1 block, 400 bytes in all, for up to 4 events (1,600 byte-events)
       Where: just after the last use, such as grow.c:1
       Gain:  20 bytes
       Peak:  500 bytes at event 5, grow.c:1

    2 changes lower the peak by 50 bytes.
    No other change would lower it.

    Heap replay         recorded  rewritten
    Peak of live bytes       550        500
    Best-fit heap size       640        512
    Confirmed: the peak is as predicted, and every use finds its block live.

    """
  with_tool(() => { expect run_command("-", input) == CommandResult { stdout } })
}

test "only the larger size counts at a realloc that keeps the address" with scenarios {
  input = """
    alloc 1 400 a.c:1
    alloc 2 200 a.c:2
    use 2 a.c:3
    free 2 a.c:4
    realloc 1 1 100 trim.c:1
    realloc 1 1 350 grow.c:1
    use 1 a.c:5
    free 1 a.c:6
    """
  stdout = """
    Trace: 8 events, 4 blocks
    Peak:  600 bytes at event 2, a.c:2

    1. Allocate later at a.c:1
       Idle:  1 block, 400 bytes in all, for up to 4 events (1,600 byte-events)
       Where: just before the first use, such as trim.c:1
       Gain:  200 bytes
       Peak:  400 bytes at event 5, trim.c:1

    1 change lowers the peak by 200 bytes.
    No other change would lower it.

    Heap replay         recorded  rewritten
    Peak of live bytes       600        400
    Best-fit heap size       608        400
    Confirmed: the peak is as predicted, and every use finds its block live.

    """
  with_tool(() => { expect run_command("-", input) == CommandResult { stdout } })
}

test "peaks that round to the same size are told apart by their bytes" with scenarios {
  input = """
    alloc 1 3145728 load.c:1
    use 1 load.c:2
    alloc 2 1536 sort.c:1
    use 2 sort.c:2
    free 2 sort.c:3
    free 1 main.c:9
    """
  stdout = """
    Trace: 6 events, 2 blocks
    Peak:  3.0 MiB (3,147,264 bytes) at event 3, sort.c:1

    1. Free earlier at main.c:9
       Idle:  1 block, 3.0 MiB in all, for up to 4 events (12,582,912 byte-events)
       Where: just after the last use, such as load.c:2
       Gain:  1.5 KiB
       Peak:  3.0 MiB (3,145,728 bytes) at event 1, load.c:1

    1 change lowers the peak by 1.5 KiB (1,536 bytes).
    No other change would lower it.

    Heap replay          recorded  rewritten
    Peak of live bytes  3,147,264  3,145,728
    Best-fit heap size  3,147,264  3,145,728
    Confirmed: the peak is as predicted, and every use finds its block live.

    """
  with_tool(() => {
    write_file("job.trace", input)
    expect run_command("job.trace") == CommandResult { stdout }
  })
}

test "a plan that lowers the peak but enlarges the heap ends in a warning" with scenarios {
  input = """
    alloc 1 320 a.c:1
    use 1 a.c:2
    alloc 2 32 b.c:1
    use 2,1 b.c:2
    alloc 3 96 c.c:1
    use 3 c.c:2
    free 1 a.c:9
    alloc 4 288 d.c:1
    use 4,2,3 d.c:2
    """
  stdout = """
    Trace: 9 events, 4 blocks
    Peak:  448 bytes at event 5, c.c:1

    1. Free earlier at a.c:9
       Idle:  1 block, 320 bytes in all, for up to 3 events (960 byte-events)
       Where: just after the last use, such as b.c:2
       Gain:  32 bytes
       Peak:  416 bytes at event 8, d.c:1

    1 change lowers the peak by 32 bytes.
    No other change would lower it.

    Heap replay         recorded  rewritten
    Peak of live bytes       448        416
    Best-fit heap size       448        640
    Confirmed: the peak is as predicted, and every use finds its block live.
    Warning: the changes leave holes that make this heap larger.

    """
  with_tool(() => { expect run_command("-", input) == CommandResult { stdout } })
}
