// What the command prints with --pointers. How such a trace is read, row by row, is tested in
// src/pointers.tests.
import server/scenarios { CommandResult, run_command }
import ../main { refusal, with_tool }

test "with --pointers, a use may name any byte, and other addresses are left out" with scenarios {
  input = """
    free 0 m.c:1
    realloc 0 0x1000 256 m.c:2
    use 0x1008,0x7ffc0 r.c:1
    use 0x10ff r.c:2
    use 0x1100 r.c:3
    alloc 0x1100 512 w.c:1
    use 0x7ffc0,0x1100,0x12ff w.c:2
    free 0x1100 w.c:3
    free 0x1000 m.c:9
    """
  stdout = """
    Trace: 7 events, 2 blocks, 3 addresses left out
    Peak:  768 bytes at event 4, w.c:1

    1. Free earlier at m.c:9
       Idle:  1 block, 256 bytes in all, for up to 4 events (1,024 byte-events)
       Where: just after the last use, such as r.c:2
       Gain:  256 bytes
       Peak:  512 bytes at event 4, w.c:1

    1 change lowers the peak by 256 bytes.
    No other change would lower it.

    Heap replay         recorded  rewritten
    Peak of live bytes       768        512
    Best-fit heap size       768        512
    Confirmed: the peak is as predicted, and every use finds its block live.

    """
  with_tool(() => {
    expect run_command("- --pointers", input) == CommandResult { stdout }
    expect run_command("-", input).exit_code == 1
    expect run_command("- --pointers", "use 0 a").stdout
      .starts_with("Trace: 0 events, 0 blocks, 1 address left out\n")
    expect run_command("- --pointers", "free 0 a").stdout.starts_with("Trace: 0 events, 0 blocks\n")
  })
}

test "with --pointers, a null pointer may be (nil), and a realloc to nothing is a free"
    with scenarios {
  input = """
    free (nil) m.c:1
    realloc (nil) 0x1000 256 m.c:2
    use 0x1008,(nil) r.c:1
    realloc 0 (nil) 0 m.c:3
    alloc 0x2000 512 w.c:1
    use 0x2000 w.c:2
    realloc 0x2000 0 0 w.c:3
    realloc 0x1000 (nil) 0 m.c:9
    """
  stdout = """
    Trace: 6 events, 2 blocks, 1 address left out
    Peak:  768 bytes at event 3, w.c:1

    1. Free earlier at m.c:9
       Idle:  1 block, 256 bytes in all, for up to 4 events (1,024 byte-events)
       Where: just after the last use, such as r.c:1
       Gain:  256 bytes
       Peak:  512 bytes at event 3, w.c:1

    1 change lowers the peak by 256 bytes.
    No other change would lower it.

    Heap replay         recorded  rewritten
    Peak of live bytes       768        512
    Best-fit heap size       768        512
    Confirmed: the peak is as predicted, and every use finds its block live.

    """
  with_tool(() => {
    expect run_command("- --pointers", input) == CommandResult { stdout }
  })
}

test "without --pointers, (nil) is a bad address" with scenarios {
  with_tool(() => {
    expect run_command("-", "alloc 1 16 a.c:1\nalloc (nil) 800 a.c:2\n")
      == refusal(2, "expected an address of up to 64 bits, in decimal or as 0x and hex")
  })
}

test "with --pointers, a mistake gets no report" with scenarios {
  (number, message, input) = each(
    (
      4,
      "no live block has this address",
      "alloc 0x1000 256 a.c:1\nrealloc 0x1000 0x1000 16 a.c:2\nuse 0x100f a.c:3\n"
        + "use 0x1000,0x1010 a.c:4\n",
    ),
    (
      4,
      "this block overlaps a live block",
      "alloc 0x1000 256 a.c:1\nalloc 0x1100 16 a.c:2\nrealloc 0x1000 0xff0 272 a.c:3\n"
        + "realloc 0xff0 0xff0 273 a.c:4\n",
    ),
    (
      3,
      "two rows seem to have run together",
      "alloc 0x1000 16 a.c:1\nalloc 0x2000 16 a.c:2\nfree 0 a.c:3use 0x1000,0x2000 a.c:4\n",
    ),
  )

  with_tool(() => {
    expect run_command("- --pointers", input) == refusal(number, message)
  })
}

test "with --pointers, a skipped row doesn't put its line first in a tie" with scenarios {
  input = """
    free (nil) y.c:9
    alloc 0x100 64 x.c:1
    use 0x100 x.c:2
    alloc 0x200 64 y.c:1
    use 0x200 y.c:2
    alloc 0x300 100 w.c:1
    use 0x300 w.c:2
    free 0x300 w.c:3
    free 0x100 x.c:9
    use 0x7ffc0 s.c:1
    alloc 0x100 8 v.c:1
    free 0x200 y.c:9
    """
  stdout = """
    Trace: 10 events, 4 blocks, 1 address left out
    Peak:  228 bytes at event 5, w.c:1

    1. Free earlier at x.c:9
       Idle:  1 block, 64 bytes in all, for up to 6 events (384 byte-events)
       Where: just after the last use, such as x.c:2
       Gain:  64 bytes
       Peak:  164 bytes at event 5, w.c:1

    1 change lowers the peak by 64 bytes.
    More changes could bring it down to 100 bytes.

    Heap replay         recorded  rewritten
    Peak of live bytes       228        164
    Best-fit heap size       240        176
    Confirmed: the peak is as predicted, and every use finds its block live.

    """
  with_tool(() => {
    expect run_command("- -n 1 --pointers", input) == CommandResult { stdout }
  })
}
