// Helpers that take a test's text into the program's own types, and bring its answers back out.
import ../change { Change }
import ../mistake { BadRow, Mistake }
import ../parser { Parser }
import ../trace { Event, Trace }
import ../writer
import ./model { Edit }

pub fn parse(text: Str, has_pointers: Bool = false) -> Trace {
  var parser = Parser(has_pointers)
  for row in text.lines() { parser.add_row(row) }
  parser.finish()
}

pub fn first_bad_row(text: Str, has_pointers: Bool = false) -> BadRow? {
  _ = parse(text, has_pointers) catch bad { return bad }
  none
}

pub fn mistake_in(text: Str) -> Mistake? { first_bad_row(text)?.mistake }

pub fn text_of(trace: Trace, events: [Event]) -> Text {
  var text = ""
  writer.write(trace, events, row => text.add(row.utf8_lossy()))
  text
}

// The model's name for one of the program's changes.
pub fn edit_of(trace: Trace, change: Change) -> Edit {
  Edit {
    line: trace.lines[change.line],
    kind: match change.kind {
      :allocate_later => :allocate_later
      :free_earlier => :free_earlier
      :add_free => :add_free
    },
  }
}
