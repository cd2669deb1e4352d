// lowpeak TRACE [-n N] [-o FILE] [--pointers]
//
// Finds the few allocations to delay and frees to bring forward that lower a program's peak most.
import cli
import io
import ./confirm
import ./mistake { BadRow }
import ./parser { Parser }
import ./plan
import ./report
import ./trace { Event, Trace }
import ./writer

// Finds the few lines to change that lower a traced program's memory peak most. Each row of the
// trace is `alloc ADDRESS SIZE LINE`, `use ADDRESS,... LINE`, `realloc OLD NEW SIZE LINE` or
// `free ADDRESS LINE`.
data Options {
  trace: cli.FileOrDash,  // the trace, or - for standard input
  changes: Size = 5,      // propose at most N changes
  out: cli.File?,         // also save the rewritten trace
  pointers: Bool,         // addresses are real, so a use may name any byte of a block
}

Options is cli.Cli {
  trace as "TRACE", changes as "-n --changes", out as "-o --out", pointers as "--pointers"
}

fn read_trace(path: Path?, has_pointers: Bool) -> Trace {
  var parser = Parser(has_pointers)
  io.reader_or_stdin(path).each_line(row => parser.add_row(row))
  parser.finish()
}

fn would_replace_trace(options: Options) -> Bool {
  out = options.out else return false
  if options.trace.path() is some(trace) { return io.is_same_file(trace, out.path()) }

  // Standard input may be redirected from the same file. `Stdin.stat_file` would miss that if the
  // file is partly read already, or is open for writing too.
  would_replace("/dev/stdin", out.path())
}

// Saving only replaces a regular file, so a terminal or a pipe is fine for both jobs.
fn would_replace(stream: Path, out: Path) -> Bool {
  io.stat(out)?.kind == :file and io.is_same_file(stream, out)
}

// If the report went to the same file, the trace is printed after it, since saving would lose it.
fn write_trace(out: Path, trace: Trace, events: [Event]) {
  path: Path? = if would_replace("/dev/stdout", out) { none } else { out }
  io.save_or_print(path, add => writer.write(trace, events, add))
}

fn main() -> u8 {
  // Nothing is saved over the trace, and a trace that's refused gets no advice.
  claim before io.save_or_print(_, _) {
    would_replace_trace returned false and read_trace returned _
  }

  claim before io.write_stdout(_) { read_trace returned _ }
  claim never uses files except [would_replace_trace, would_replace, read_trace, io.save_or_print]
  claim never uses Stdout except [cli.read, cli.report, io.write_stdout, io.save_or_print]

  options = cli.read<Options>("lowpeak") catch e { return cli.report(e) }
  is_unsafe = would_replace_trace(options) catch e { return io.report(2, "lowpeak: {e}") }
  if is_unsafe {
    return cli.report(cli.invalid("lowpeak", "--out would replace the trace"))
  }

  trace = read_trace(options.trace.path(), options.pointers) catch e {
    return match e {
      BadRow(row) => io.report(1, "lowpeak: row {row.number}: {row.mistake.message}")
      io.Error(error) => io.report(2, "lowpeak: {error}")
    }
  }

  chosen = plan.choose(trace, options.changes)
  outcome = confirm.replay_plan(trace, chosen)
  io.write_stdout(report.describe(trace, chosen, outcome)) catch e {
    return io.report(3, "lowpeak: the report was lost: {e}")
  }

  out = options.out else return 0
  write_trace(out.path(), trace, outcome.rewritten_events) catch e {
    return io.report(3, "lowpeak: the rewritten trace wasn't saved: {e}")
  }

  0
}
