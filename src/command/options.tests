// Where the trace is read from, and how many changes are proposed.
import server/scenarios { CommandResult, run_command }
import ../main { with_tool }

test "five changes are proposed, unless -n says otherwise" with scenarios {
  with_tool(() => {
    var input = ""
    for block in 1..=7 { input.add("alloc {block} 10 line{block}\n") }
    expect run_command("-", input).stdout.contains("5 changes lower the peak by 50 bytes.")
    expect run_command("- -n 6", input).stdout.contains("6 changes lower the peak by 60 bytes.")
    expect run_command("- -n -1", input).exit_code == 2
  })
}

test "a trace is read from standard input" with scenarios {
  with_tool(() => {
    expect run_command("-", input: "alloc 1 8 a\r\nuse 1 b").stdout
      .starts_with("Trace: 2 events, 1 block\nPeak:  8 bytes at event 1, a\n")
  })
}

test "a missing trace is reported" with scenarios {
  with_tool(() => {
    expect run_command("x")
      == CommandResult { exit_code: 2, stderr: "lowpeak: \"x\": no such file or folder\n" }
    expect run_command("").exit_code == 2
  })
}

test "-n 0 proposes nothing, but says what changes could do" with scenarios {
  input = """
    alloc 1 100 a.c:1
    use 1 a.c:2
    alloc 2 200 b.c:1
    use 2 b.c:2
    free 2 b.c:3
    free 1 a.c:9
    """
  stdout = """
    Trace: 6 events, 2 blocks
    Peak:  300 bytes at event 3, b.c:1

    No change is proposed.
    More changes could bring it down to 200 bytes.

    Heap replay         recorded  rewritten
    Peak of live bytes       300        300
    Best-fit heap size       320        320
    Confirmed: the peak is as predicted, and every use finds its block live.

    """
  with_tool(() => {
    expect run_command("- -n 0", input) == CommandResult { stdout }
  })
}
