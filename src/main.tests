// These tests run the real main on a simulated machine.
import server/scenarios { CommandResult, run_command }

fn with_tool(scene: fn()) { scenarios.run(main, autostart: false, scene) }

test "a trace is read from standard input" with scenarios {
  with_tool(() => {
    expect run_command("-", input: "alloc 1 8 a\r\nfree 1 b").stdout
      == "2 events, 0 bytes at the new peak\n"
  })
}

test "a bad trace is refused, with the row of its mistake" with scenarios {
  with_tool(() => {
    expect run_command("-", input: "# A comment\nalloc 1 8 a\n\nfree 2 b\n")
      == CommandResult { exit_code: 1, stderr: "lowpeak: row 4: no live block has this address\n" }
  })
}

test "a missing trace is reported" with scenarios {
  with_tool(() => {
    expect run_command("x")
      == CommandResult { exit_code: 2, stderr: "lowpeak: \"x\": no such file or folder\n" }
    expect run_command("").exit_code == 2
  })
}
