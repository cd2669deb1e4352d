// A step's Where, Also, Check and Skip rows.
import server/scenarios { CommandResult, run_command }
import ../main { with_tool }

test "a line's block that's needed past Where gets a warning" with scenarios {
  input = """
    alloc 1 100 a.c:1
    use 1 a.c:2
    alloc 2 200 b.c:1
    use 2 b.c:2
    free 2 b.c:3
    free 1 a.c:9
    alloc 1 100 a.c:1
    use 1 a.c:2
    use 1 a.c:8
    free 1 a.c:9
    """
  stdout = """
    Trace: 10 events, 3 blocks
    Peak:  300 bytes at event 3, b.c:1

    1. Free earlier at a.c:9
       Idle:  1 block, 100 bytes in all, for up to 4 events (400 byte-events)
       Where: just after the last use, such as a.c:2
       Also:  1 block last used elsewhere, such as a.c:8
       Gain:  100 bytes
       Peak:  200 bytes at event 3, b.c:1

    1 change lowers the peak by 100 bytes.
    No other change would lower it.

    Heap replay         recorded  rewritten
    Peak of live bytes       300        200
    Best-fit heap size       320        208
    Confirmed: the peak is as predicted, and every use finds its block live.

    """
  with_tool(() => { expect run_command("-", input) == CommandResult { stdout } })
}

test "Where names a place that gains something" with scenarios {
  input = """
    alloc 1 100 a.c:1
    use 1 a.c:2
    alloc 2 900 b.c:1
    use 2 b.c:2
    free 2 b.c:3
    free 1 f.c:9
    alloc 3 500 c.c:1
    use 3 c.c:2
    alloc 4 1 d.c:1
    free 4 d.c:2
    free 3 f.c:9
    """
  stdout = """
    Trace: 11 events, 4 blocks
    Peak:  1,000 bytes at event 3, b.c:1

    1. Free earlier at f.c:9
       Idle:  2 blocks, 600 bytes in all, for up to 4 events (1,900 byte-events)
       Where: just after the last use, such as a.c:2
       Also:  1 block last used elsewhere, such as c.c:2
       Gain:  100 bytes
       Peak:  900 bytes at event 3, b.c:1

    1 change lowers the peak by 100 bytes.
    No other change would lower it.

    Heap replay         recorded  rewritten
    Peak of live bytes     1,000        900
    Best-fit heap size     1,024        912
    Confirmed: the peak is as predicted, and every use finds its block live.

    """
  with_tool(() => { expect run_command("-", input) == CommandResult { stdout } })
}

test "a block that an earlier step drops isn't to be freed" with scenarios {
  input = """
    alloc 1 100 a.c:1
    alloc 2 50 b.c:1
    use 2 b.c:2
    alloc 3 200 c.c:1
    use 3 c.c:2
    free 3 c.c:3
    free 1 f.c:9
    free 2 f.c:9
    """
  stdout = """
    Trace: 8 events, 3 blocks
    Peak:  350 bytes at event 4, c.c:1

    1. Allocate later at a.c:1
       Idle:  1 block, 100 bytes in all, for up to 7 events (700 byte-events)
       Check: 1 block with no recorded use would never be allocated
       Gain:  100 bytes
       Peak:  250 bytes at event 4, c.c:1

    2. Free earlier at f.c:9
       Idle:  1 block, 50 bytes in all, for up to 5 events (250 byte-events)
       Where: just after the last use, such as b.c:2
       Skip:  1 block that another step drops, which this line then must not free
       Gain:  50 bytes
       Peak:  200 bytes at event 4, c.c:1

    2 changes lower the peak by 150 bytes.
    No other change would lower it.

    Heap replay         recorded  rewritten
    Peak of live bytes       350        200
    Best-fit heap size       384        208
    Confirmed: the peak is as predicted, and every use finds its block live.

    """
  with_tool(() => { expect run_command("-", input) == CommandResult { stdout } })
}

test "a block that a later step drops isn't to be freed, though another still is" with scenarios {
  input = """
    alloc 5 20 a.c:1
    use 5 x.c:1
    free 5 x.c:2
    alloc 6 30 a.c:1
    use 6 y.c:1
    free 6 y.c:2
    alloc 7 30 a.c:1
    use 7 z.c:1
    free 7 z.c:2
    alloc 1 40 a.c:1
    alloc 2 90 b.c:1
    use 2 b.c:2
    alloc 4 5 d.c:1
    alloc 3 200 c.c:1
    use 3 c.c:2
    free 3 c.c:3
    free 1 f.c:9
    free 2 f.c:9
    free 4 f.c:9
    """
  stdout = """
    Trace: 19 events, 7 blocks
    Peak:  335 bytes at event 14, c.c:1

    1. Free earlier at f.c:9
       Idle:  1 block, 90 bytes in all, for up to 6 events (540 byte-events)
       Where: just after the last use, such as b.c:2
       Skip:  1 block with no recorded use, which this line still has to free
       Skip:  1 block that another step drops, which this line then must not free
       Gain:  90 bytes
       Peak:  245 bytes at event 14, c.c:1

    2. Allocate later at a.c:1
       Idle:  1 block, 40 bytes in all, for up to 8 events (320 byte-events)
       Where: just before the first use, such as y.c:1
       Also:  2 blocks first used elsewhere, such as z.c:1
       Check: 1 block with no recorded use would never be allocated
       Gain:  40 bytes
       Peak:  205 bytes at event 14, c.c:1

    2 changes lower the peak by 130 bytes.
    More changes could bring it down to 200 bytes.

    Heap replay         recorded  rewritten
    Peak of live bytes       335        205
    Best-fit heap size       368        224
    Confirmed: the peak is as predicted, and every use finds its block live.

    """
  with_tool(() => {
    expect run_command("- -n 2", input) == CommandResult { stdout }
  })
}

test "an added free says which blocks it passes over" with scenarios {
  input = """
    alloc 1 100 a.c:1
    use 1 a.c:2
    alloc 3 10 a.c:1
    alloc 2 200 b.c:1
    use 2 b.c:2
    """
  stdout = """
    Trace: 5 events, 3 blocks
    Peak:  310 bytes at event 4, b.c:1

    1. Add a free for the blocks from a.c:1
       Idle:  1 block, 100 bytes in all, for up to 4 events (400 byte-events)
       Where: just after the last use, such as a.c:2
       Skip:  1 block with no recorded use for a free to follow
       Gain:  100 bytes
       Peak:  210 bytes at event 4, b.c:1

    1 change lowers the peak by 100 bytes.
    More changes could bring it down to 200 bytes.

    Heap replay         recorded  rewritten
    Peak of live bytes       310        210
    Best-fit heap size       336        224
    Confirmed: the peak is as predicted, and every use finds its block live.

    """
  with_tool(() => {
    expect run_command("- -n 1", input) == CommandResult { stdout }
  })
}

test "an added free skips the blocks that are freed already, and then the unused ones"
    with scenarios {
  input = """
    alloc 1 30 a.c:1
    use 1 a.c:2
    free 1 a.c:3
    alloc 1 100 a.c:1
    use 1 a.c:2
    alloc 3 10 a.c:1
    alloc 2 200 b.c:1
    use 2 b.c:2
    free 2 b.c:3
    """
  stdout = """
    Trace: 9 events, 4 blocks
    Peak:  310 bytes at event 7, b.c:1

    1. Add a free for the blocks from a.c:1
       Idle:  1 block, 100 bytes in all, for up to 5 events (500 byte-events)
       Where: just after the last use, such as a.c:2
       Skip:  1 block that the program already frees
       Skip:  1 block with no recorded use for a free to follow
       Gain:  100 bytes
       Peak:  210 bytes at event 7, b.c:1

    1 change lowers the peak by 100 bytes.
    More changes could bring it down to 200 bytes.

    Heap replay         recorded  rewritten
    Peak of live bytes       310        210
    Best-fit heap size       336        224
    Confirmed: the peak is as predicted, and every use finds its block live.

    """
  with_tool(() => {
    expect run_command("- -n 1", input) == CommandResult { stdout }
  })
}
