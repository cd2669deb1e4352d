// A note at the end of a row changes no answer.
import server/scenarios { CommandResult, read_file, run_command }
import ../main { refusal, with_tool }

test "notes reach neither the report nor the saved trace" with scenarios {
  input = """
    alloc 1 200 load.c:3 # key=ann
    use 1 load.c:4 # key=ann
    alloc 2 100 load.c:3 # key=bob
    use 2 load.c:4
    alloc 3 400 sort.c:1\t# scratch
    use 3 sort.c:2 #
    free 3 sort.c:3   #t=7
    free 1 main.c:9 # key=ann
    free 2 main.c:9 # key=bob # the last
    """
  stdout = """
    Trace: 9 events, 3 blocks
    Peak:  700 bytes at event 5, sort.c:1

    1. Free earlier at main.c:9
       Idle:  2 blocks, 300 bytes in all, for up to 6 events (1,700 byte-events)
       Where: just after the last use, such as load.c:4
       Gain:  300 bytes
       Peak:  400 bytes at event 5, sort.c:1

    1 change lowers the peak by 300 bytes.
    No other change would lower it.

    Heap replay         recorded  rewritten
    Peak of live bytes       700        400
    Best-fit heap size       720        400
    Confirmed: the peak is as predicted, and every use finds its block live.

    """
  saved_report = """
    Trace: 9 events, 3 blocks
    Peak:  400 bytes at event 7, sort.c:1

    No change is proposed.
    No other change would lower it.

    Heap replay         recorded  rewritten
    Peak of live bytes       400        400
    Best-fit heap size       400        400
    Confirmed: the peak is as predicted, and every use finds its block live.

    """
  with_tool(() => {
    expect run_command("- -o better.trace", input) == CommandResult { stdout }
    expect read_file("better.trace")?.has('#') == false
    expect run_command("better.trace") == CommandResult { stdout: saved_report }
  })
}

test "a # with no blank before it is part of the name" with scenarios {
  input = "alloc 1 300 Job#init:2 # input\r\nalloc 2 500 my job#2.rb:7 #8 \r\n  # phase two\r\n"
    + "use 2 Job#run:4\r\nfree 2 Job#run:5\r\nuse 1 frame #3\r\nfree 1 Job#done:9\r\n"
  stdout = """
    Trace: 6 events, 2 blocks
    Peak:  800 bytes at event 2, my job#2.rb:7

    1. Allocate later at Job#init:2
       Idle:  1 block, 300 bytes in all, for up to 4 events (1,200 byte-events)
       Where: just before the first use, such as frame
       Gain:  300 bytes
       Peak:  500 bytes at event 2, my job#2.rb:7

    1 change lowers the peak by 300 bytes.
    No other change would lower it.

    Heap replay         recorded  rewritten
    Peak of live bytes       800        500
    Best-fit heap size       816        512
    Confirmed: the peak is as predicted, and every use finds its block live.

    """
  with_tool(() => { expect run_command("-", input) == CommandResult { stdout } })
}

test "with --pointers, every form of row can have a note" with scenarios {
  input = """
    free 0 m.c:1 # nothing yet
    realloc 0 0x1000 256 m.c:2 # table
    use 0x1008,0x7ffc0 r.c:1 # 0x2000,0x3000
    use 0x7ffc8 r.c:2 # on the stack
    realloc 0x1000 0x2000 300 g.c:1 # 256 -> 300
    alloc 0x1000 512 w.c:1 # größe
    use 0x11ff w.c:2 # last byte
    free 0x1000 w.c:3 # done
    free 0x2000 m.c:9 # table
    """
  stdout = """
    Trace: 7 events, 3 blocks, 2 addresses left out
    Peak:  812 bytes at event 4, w.c:1

    1. Free earlier at m.c:9
       Idle:  1 block, 300 bytes in all, for up to 4 events (1,200 byte-events)
       Where: just after the last use, such as g.c:1
       Gain:  256 bytes
       Peak:  556 bytes at event 3, g.c:1

    1 change lowers the peak by 256 bytes.
    No other change would lower it.

    Heap replay         recorded  rewritten
    Peak of live bytes       812        556
    Best-fit heap size     1,072        560
    Confirmed: the peak is as predicted, and every use finds its block live.

    """
  with_tool(() => {
    expect run_command("- --pointers", input) == CommandResult { stdout }
  })
}

test "a note doesn't stand in for a line" with scenarios {
  (number, args, input) = each(
    (2, "-", "alloc 1 100 a.c:1 # buffer\nuse 1 # hot\nfree 1 a.c:3\n"),
    (3, "- --pointers", "alloc 0x1000 16 a.c:1 # buffer\nuse 0x1000 a.c:2\nfree 0\t#a.c:3\n"),
  )

  with_tool(() => {
    expect run_command(args, input) == refusal(number, "expected a source line, such as load.c:12")
  })
}

test "a note that ends in a whole event is refused, and one that only resembles it isn't"
    with scenarios {
  input = "alloc 1 100 a.c:1 # alloc 2 failed\nuse 1 a.c:2 # free 2 blocks\nfree 1 a.c:3\n"
  with_tool(() => {
    expect run_command("-", input) == refusal(2, "two rows seem to have run together")
  })
}
