// Runs the real main on a simulated machine. This has the example in README.md, and the helpers
// for the command's other tests, which are in src/command/ with a file for each subject.
import server/scenarios { CommandResult, run_command, write_file }

pub fn with_tool(scene: fn()) { scenarios.run(main, autostart: false, scene) }

// What the command gives for a trace whose first mistake is at this row.
pub fn refusal(row: Int, message: Str) -> CommandResult {
  CommandResult { exit_code: 1, stderr: "lowpeak: row {row}: {message}\n" }
}

pub const batch: [u8] = embed "../examples/batch.trace"
const batch_report: [u8] = embed "../examples/batch.report"

test "the example's report" with scenarios {
  with_tool(() => {
    write_file("batch.trace", batch)
    expect run_command("batch.trace -n 3") == CommandResult { stdout: batch_report.utf8_lossy() }
  })
}
