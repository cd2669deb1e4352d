// Which change each step takes.
import server/scenarios { CommandResult, run_command }
import ../main { with_tool }

test "a step that gains nothing passes over a larger area away from the peak" with scenarios {
  input = """
    alloc 1 400 load.c:1
    use 1 load.c:2
    alloc 2 10 load.c:3
    use 2 load.c:4
    free 2 load.c:5
    free 1 load.c:6
    alloc 3 300 work.c:1
    alloc 4 300 work.c:2
    use 3 work.c:3
    use 3 work.c:3
    use 4 work.c:4
    free 4 work.c:5
    free 3 work.c:6
    """
  stdout = """
    Trace: 13 events, 4 blocks
    Peak:  600 bytes at event 8, work.c:2

    1. Allocate later at work.c:2
       Idle:  1 block, 300 bytes in all, for up to 3 events (900 byte-events)
       Where: just before the first use, such as work.c:4
       Gain:  none yet
       Peak:  600 bytes at event 11, work.c:4

    2. Free earlier at work.c:6
       Idle:  1 block, 300 bytes in all, for up to 3 events (900 byte-events)
       Where: just after the last use, such as work.c:3
       Gain:  190 bytes
       Peak:  410 bytes at event 3, load.c:3

    2 changes lower the peak by 190 bytes.
    More changes could bring it down to 400 bytes.

    Heap replay         recorded  rewritten
    Peak of live bytes       600        410
    Best-fit heap size       608        416
    Confirmed: the peak is as predicted, and every use finds its block live.

    """
  with_tool(() => {
    expect run_command("- -n 2", input) == CommandResult { stdout }
  })
}

test "of two equal peaks, a step that gains nothing works on the first" with scenarios {
  input = """
    alloc 1 100 a.c:1
    use 1 a.c:2
    alloc 2 500 a.c:3
    use 2 a.c:4
    free 2 a.c:5
    free 1 a.c:6
    alloc 1 200 b.c:1
    use 1 b.c:2
    alloc 2 400 b.c:3
    use 2 b.c:4
    free 2 b.c:5
    free 1 b.c:6
    """
  stdout = """
    Trace: 12 events, 4 blocks
    Peak:  600 bytes at event 3, a.c:3

    1. Free earlier at a.c:6
       Idle:  1 block, 100 bytes in all, for up to 4 events (400 byte-events)
       Where: just after the last use, such as a.c:2
       Gain:  none yet
       Peak:  600 bytes at event 9, b.c:3

    2. Free earlier at b.c:6
       Idle:  1 block, 200 bytes in all, for up to 4 events (800 byte-events)
       Where: just after the last use, such as b.c:2
       Gain:  100 bytes
       Peak:  500 bytes at event 3, a.c:3

    2 changes lower the peak by 100 bytes.
    No other change would lower it.

    Heap replay         recorded  rewritten
    Peak of live bytes       600        500
    Best-fit heap size       624        512
    Confirmed: the peak is as predicted, and every use finds its block live.

    """
  with_tool(() => { expect run_command("-", input) == CommandResult { stdout } })
}

test "a step that gains nothing goes by area, and not by the bytes at the peak" with scenarios {
  input = """
    alloc 1 100 a.c:1
    use 1 a.c:2
    alloc 2 150 a.c:3
    use 2 a.c:4
    alloc 3 350 a.c:5
    use 3 a.c:6
    free 3 a.c:7
    free 2 a.c:8
    free 1 a.c:9
    alloc 1 200 b.c:1
    use 1 b.c:2
    alloc 2 400 b.c:3
    use 2 b.c:4
    free 2 b.c:5
    free 1 b.c:6
    """
  stdout = """
    Trace: 15 events, 5 blocks
    Peak:  600 bytes at event 5, a.c:5

    1. Free earlier at a.c:9
       Idle:  1 block, 100 bytes in all, for up to 7 events (700 byte-events)
       Where: just after the last use, such as a.c:2
       Gain:  none yet
       Peak:  600 bytes at event 12, b.c:3

    2. Free earlier at b.c:6
       Idle:  1 block, 200 bytes in all, for up to 4 events (800 byte-events)
       Where: just after the last use, such as b.c:2
       Gain:  100 bytes
       Peak:  500 bytes at event 5, a.c:5

    3. Free earlier at a.c:8
       Idle:  1 block, 150 bytes in all, for up to 4 events (600 byte-events)
       Where: just after the last use, such as a.c:4
       Gain:  100 bytes
       Peak:  400 bytes at event 12, b.c:3

    3 changes lower the peak by 200 bytes.
    No other change would lower it.

    Heap replay         recorded  rewritten
    Peak of live bytes       600        400
    Best-fit heap size       624        400
    Confirmed: the peak is as predicted, and every use finds its block live.

    """
  with_tool(() => { expect run_command("-", input) == CommandResult { stdout } })
}
