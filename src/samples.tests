// Traces for the tests of every module.
import ./trace { Trace }
import ./trace_text { Parser }

pub fn parse(text: Str) -> Trace {
  var parser = Parser()
  for row in text.lines() { parser.add_row(row) }
  parser.finish()
}
