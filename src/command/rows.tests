// Rows that may look odd, but are accepted.
import server/scenarios { CommandResult, run_command }
import ../main { with_tool }

test "CRLF, events that are commented out and names with blanks are accepted" with scenarios {
  input = "alloc 1 100 my file.c:3\r\n# use 1 a.c:2\r\nuse 1 reuse 2\r\n"
    + "use 1 alloc 2d.c:7 in f\r\nfree 1 free list.c:9\r\n"
  stdout = """
    Trace: 4 events, 1 block
    Peak:  100 bytes at event 1, my file.c:3

    No change is proposed.
    No other change would lower it.

    Heap replay         recorded  rewritten
    Peak of live bytes       100        100
    Best-fit heap size       112        112
    Confirmed: the peak is as predicted, and every use finds its block live.

    """
  with_tool(() => { expect run_command("-", input) == CommandResult { stdout } })
}
