// lowpeak TRACE [-n N] [-o FILE]
//
// Finds the few allocations to delay and frees to bring forward that lower a program's peak most.
import cli
import io
import ./confirm
import ./plan
import ./report
import ./trace { Trace }
import ./trace_text { BadRow, Parser }

// Finds the few lines to change that lower a traced program's memory peak most. Each row of the
// trace is `alloc ADDRESS SIZE LINE`, `use ADDRESS LINE` or `free ADDRESS LINE`.
data Options {
  trace: cli.FileOrDash,  // the trace, or - for standard input
  changes: Size = 5,      // propose at most N changes
  out: cli.File?,         // also save the rewritten trace
}

Options is cli.Cli {
  trace as "TRACE", changes as "-n --changes", out as "-o --out"
}

fn read_trace(path: Path?) -> Trace {
  var parser = Parser()
  io.reader_or_stdin(path).each_line(row => parser.add_row(row))
  parser.finish()
}

fn would_replace_trace(options: Options) -> Bool {
  trace = options.trace.path() else return false
  out = options.out else return false
  io.is_same_file(trace, out.path())
}

fn main() -> u8 {
  options = cli.read<Options>("lowpeak") catch e { return cli.report(e) }
  is_unsafe = would_replace_trace(options) catch e { return io.report(2, "lowpeak: {e}") }
  if is_unsafe {
    return cli.report(cli.invalid("lowpeak", "--out would replace the trace"))
  }

  trace = read_trace(options.trace.path()) catch e {
    return match e {
      BadRow(row) => io.report(1, "lowpeak: row {row.number}: {row.mistake.message}")
      io.Error(error) => io.report(2, "lowpeak: {error}")
    }
  }

  chosen = plan.choose(trace, options.changes)
  outcome = confirm.replay_plan(trace, chosen)
  io.write_stdout(report.describe(trace, chosen, outcome)) catch e {
    return io.report(3, "lowpeak: the report was lost: {e}")
  }

  out = options.out else return 0
  io.save_or_print(
    out.path(),
    add => trace_text.write(trace, outcome.rewritten_events, add),
  ) catch e {
    return io.report(3, "lowpeak: the rewritten trace wasn't saved: {e}")
  }

  0
}
