// These tests run the real main on a simulated machine.
import server/scenarios { CommandResult, read_file, run_command, write_file }

fn with_tool(scene: fn()) { scenarios.run(main, autostart: false, scene) }

const batch: [u8] = embed "../examples/batch.trace"
const batch_report: [u8] = embed "../examples/batch.report"

test "the example's report" with scenarios {
  with_tool(() => {
    write_file("batch.trace", batch)
    expect run_command("batch.trace -n 3") == CommandResult { stdout: batch_report.utf8_lossy() }
  })
}

test "five changes are proposed, unless -n says otherwise" with scenarios {
  with_tool(() => {
    var input = ""
    for block in 1..=7 { input.add("alloc {block} 10 line{block}\n") }
    expect run_command("-", input).stdout.contains("5 changes lower the peak by 50 bytes.")
    expect run_command("- -n 6", input).stdout.contains("6 changes lower the peak by 60 bytes.")
    expect run_command("- -n -1", input).exit_code == 2
  })
}

test "a trace is read from standard input" with scenarios {
  with_tool(() => {
    expect run_command("-", input: "alloc 1 8 a\r\nuse 1 b").stdout
      .starts_with("Trace: 2 events, 1 block\nPeak:  8 bytes at event 1, a\n")
  })
}

test "a bad trace is refused, with the row of its mistake" with scenarios {
  with_tool(() => {
    expect run_command("-", input: "# A comment\nalloc 1 8 a\n\nfree 2 b\n")
      == CommandResult { exit_code: 1, stderr: "lowpeak: row 4: no live block has this address\n" }
  })
}

test "a bad trace leaves --out as it was" with scenarios {
  with_tool(() => {
    write_file("better", "earlier")
    expect run_command("- -o better", input: "alloc 1 8 a\nalloc 1 8 a\n") == CommandResult {
      exit_code: 1,
      stderr: "lowpeak: row 2: a live block already has this address\n",
    }

    expect read_file("better") == "earlier"
  })
}

test "rows that have run together get no report, and nothing is saved" with scenarios {
  (number, input) = each(
    (
      4,
      "alloc 1 100 a.c:1\nuse 1 a.c:2\nalloc 2 100 a.c:3\nuse 2 a.c:4use 1 a.c:5\n"
        + "free 2 a.c:6\nfree 1 a.c:7\n",
    ),
    (2, "# start\nalloc 1 100 a.c:1 free\t0x1  a.c:2\nuse 9 a.c:3\n"),
    (2, "alloc 1 100 a.c:1\n# next phase\ruse 1 a.c:2\nfree 1 a.c:3\n"),
  )

  with_tool(() => {
    expect run_command("- -o better", input) == CommandResult {
      exit_code: 1,
      stderr: "lowpeak: row {number}: two rows seem to have run together\n",
    }

    expect read_file("better") is none
  })
}

test "CRLF, events that are commented out and names with blanks are accepted" with scenarios {
  input = "alloc 1 100 my file.c:3\r\n# use 1 a.c:2\r\nuse 1 reuse 2\r\n"
    + "use 1 alloc 2d.c:7 in f\r\nfree 1 free list.c:9\r\n"
  stdout = """
    Trace: 4 events, 1 block
    Peak:  100 bytes at event 1, my file.c:3

    No change is proposed.
    No other change would lower it.

    Heap replay         recorded  rewritten
    Peak of live bytes       100        100
    Best-fit heap size       112        112
    Confirmed: the peak is as predicted, and every use finds its block live.

    """
  with_tool(() => { expect run_command("-", input) == CommandResult { stdout } })
}

test "a missing trace is reported" with scenarios {
  with_tool(() => {
    expect run_command("x")
      == CommandResult { exit_code: 2, stderr: "lowpeak: \"x\": no such file or folder\n" }
    expect run_command("").exit_code == 2
  })
}

test "the saved trace has the predicted peak" with scenarios {
  with_tool(() => {
    write_file("batch.trace", batch)
    expect run_command("batch.trace -n 2 -o better").stdout
      .contains("Peak:  760.0 MiB (796,917,760 bytes) at event 15, sort.c:60\n\n2 changes lower")
    expect run_command("better -n 0").stdout
      .starts_with("Trace: 25 events, 6 blocks\nPeak:  760.0 MiB (796,917,760 bytes)")
  })
}

test "the trace is never replaced, and a failed save is reported" with scenarios {
  with_tool(() => {
    write_file("batch.trace", batch)
    expect run_command("batch.trace -o ./batch.trace").exit_code == 2
    expect read_file("batch.trace") == batch.utf8_lossy()
    expect run_command("batch.trace -o missing/better").exit_code == 3
  })
}
