// Rows that may look odd, but are accepted.
import server/scenarios { CommandResult, run_command }
import ../main { with_tool }

test "CRLF, events that are commented out and names with blanks are accepted" with scenarios {
  input = "alloc 1 100 my file.c:3\r\n# use 1 a.c:2\r\nuse 1 reuse 2\r\n"
    + "use 1 alloc 2d.c:7 in f\r\nfree 1 free list.c:9\r\n"
  stdout = """
    Trace: 4 events, 1 block
    Peak:  100 bytes at event 1, my file.c:3

    No change is proposed.
    No other change would lower it.

    Heap replay         recorded  rewritten
    Peak of live bytes       100        100
    Best-fit heap size       112        112
    Confirmed: the peak is as predicted, and every use finds its block live.

    """
  with_tool(() => { expect run_command("-", input) == CommandResult { stdout } })
}

test "a trace of only comments and blank rows gets a report" with scenarios {
  input = "# nothing was logged\n\n"
  stdout = """
    Trace: 0 events, 0 blocks
    Peak:  0 bytes

    No change is proposed.
    No other change would lower it.

    Heap replay         recorded  rewritten
    Peak of live bytes         0          0
    Best-fit heap size         0          0
    Confirmed: the peak is as predicted, and every use finds its block live.

    """
  with_tool(() => { expect run_command("-", input) == CommandResult { stdout } })
}

test "an address after a blank is part of the line, and its block gets no use" with scenarios {
  addresses = each("1 2", "1 ,2")
  input = """
    alloc 1 80 a.c:1
    alloc 2 90 b.c:1
    use {addresses} a.c:4
    free 1 a.c:5
    free 2 b.c:5
    """
  stdout = """
    Trace: 5 events, 2 blocks
    Peak:  170 bytes at event 2, b.c:1

    1. Allocate later at b.c:1
       Idle:  1 block, 90 bytes in all, for up to 4 events (360 byte-events)
       Check: 1 block with no recorded use would never be allocated
       Gain:  90 bytes
       Peak:  80 bytes at event 1, a.c:1

    1 change lowers the peak by 90 bytes.
    No other change would lower it.

    Heap replay         recorded  rewritten
    Peak of live bytes       170         80
    Best-fit heap size       176         80
    Confirmed: the peak is as predicted, and every use finds its block live.

    """
  with_tool(() => { expect run_command("-", input) == CommandResult { stdout } })
}
