// These tests run the real main on a simulated machine.
import server/scenarios { CommandResult, run_command, write_file }

fn with_tool(scene: fn()) { scenarios.run(main, autostart: false, scene) }

const batch: [u8] = embed "../examples/batch.trace"
const batch_report: [u8] = embed "../examples/batch.report"

test "the example's report" with scenarios {
  with_tool(() => {
    write_file("batch.trace", batch)
    expect run_command("batch.trace -n 3") == CommandResult { stdout: batch_report.utf8_lossy() }
  })
}

test "a trace is read from standard input" with scenarios {
  with_tool(() => {
    expect run_command("-", input: "alloc 1 8 a\r\nuse 1 b").stdout
      .starts_with("Trace: 2 events, 1 block\nPeak:  8 bytes at event 1, a\n")
  })
}

test "a bad trace is refused, with the row of its mistake" with scenarios {
  with_tool(() => {
    expect run_command("-", input: "# A comment\nalloc 1 8 a\n\nfree 2 b\n")
      == CommandResult { exit_code: 1, stderr: "lowpeak: row 4: no live block has this address\n" }
  })
}

test "a missing trace is reported" with scenarios {
  with_tool(() => {
    expect run_command("x")
      == CommandResult { exit_code: 2, stderr: "lowpeak: \"x\": no such file or folder\n" }
    expect run_command("").exit_code == 2
  })
}
