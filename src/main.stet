// lowpeak TRACE
//
// Finds the few allocations to delay and frees to bring forward that lower a program's peak most.
import cli
import io
import ./confirm
import ./plan
import ./report
import ./trace { Trace }
import ./trace_text { Mistake, Parser }

// Finds the few lines to change that lower a traced program's memory peak most.
data Options {
  trace: cli.FileOrDash,  // the trace, or - for standard input
  changes: Size = 5,      // propose at most N changes
}

Options is cli.Cli { trace as "TRACE", changes as "-n --changes" }

type BadRow { number: Int, mistake: Mistake }

fn read_trace(path: Path?) -> Trace {
  var parser = Parser(), number = 0
  io.reader_or_stdin(path).each_line(row => {
    number += 1
    parser.add_row(row) catch mistake { fail BadRow { number, mistake } }
  })

  parser.finish()
}

fn main() -> u8 {
  options = cli.read<Options>("lowpeak") catch e { return cli.report(e) }
  trace = read_trace(options.trace.path()) catch e {
    return match e {
      BadRow(row) => io.report(1, "lowpeak: row {row.number}: {row.mistake.message}")
      io.Error(error) => io.report(2, "lowpeak: {error}")
    }
  }

  chosen = plan.choose(trace, options.changes)
  outcome = confirm.replay_plan(trace, chosen)
  io.write_stdout(report.describe(trace, chosen, outcome)) catch e {
    return io.report(3, "lowpeak: the report was lost: {e}")
  }

  0
}
