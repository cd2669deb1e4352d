// Reads a trace from its text, a row at a time, and numbers the source lines that it names.
//
// Each row goes through these modules, any of which may find a mistake in it:
//
//   row_form     reads its verb, addresses, size, line and note
//   joined_rows  checks that no other row has run into it
//   pointers     turns its addresses into the starts of blocks, if they're real pointers
//   lookup       finds its blocks, and adds its event to the trace
import ./joined_rows { ends_in_event, holds_event, holds_row_end }
import ./lookup { Lookup, Row }
import ./memory { Memory }
import ./mistake { BadRow, Mistake }
import ./pointers { follow_pointers }
import ./row_form { Request, cut_note, parse_request }
import ./trace { LineId, Trace }

// A row whose form has been checked, without its note.
data CheckedRow {
  request: Request,
  name: [u8],           // its line's
  known_line: LineId?,  // that line's id, if it has one yet
}

pub type Parser {
  trace: Trace = Trace(),
  memory: Memory?,  // It's only there if addresses are real pointers, and not mere names.
  line_ids: Map<List<u8>, LineId> = Map(),
  lookup: Lookup = Lookup(),
  rows_read: Int = 0,
}

pub fn Parser.new(has_pointers: Bool = false) -> Parser {
  Parser { memory: if has_pointers { Memory() } else { none } }
}

// A mistake may only be reported by a later call, or by `finish`. It's always the trace's first.
pub fn Parser.add_row(edit self, row: [u8]) fails BadRow {
  @rows_read += 1
  parsed = @parse_row(row.trim()) catch mistake {
    // A row that's still waiting to be looked up may have an earlier mistake.
    @lookup.flush(edit @trace)
    fail BadRow { number: @rows_read, mistake }
  }

  @lookup.add(edit @trace, parsed else return)
}

pub fn Parser.finish(take self) -> Trace fails BadRow {
  @lookup.flush(edit @trace)
  take @trace
}

// Returns none for a blank row, a comment or a row that's skipped.
inline fn Parser.parse_row(edit self, text: [u8]) -> Row? fails Mistake {
  if holds_row_end(text) { fail :run_together }
  if text.is_empty() or text[0] == '#' { return none }

  checked = @check_quickly(text) else @check_in_full(text)
  CheckedRow { request: written, name, known_line } = take checked

  // A line only gets its id from a row that's an event, since ids settle ties between changes.
  request = if edit @memory is some(memory) {
    try follow_pointers(edit memory, written, edit @trace.addresses_left_out)
  } else {
    written
  }

  Row { number: @rows_read, request, line: known_line else @add_line(name) }
}

// A shortcut past `check_in_full`, for a row that ends in the name of a known line. That name has
// been checked and holds no note, so a trace without notes is seldom searched for one.
//
// Returns none for any other row, even one with a mistake. `check_in_full` then finds that again
// with the note taken off, so that a note never changes which mistake is reported.
inline fn Parser.check_quickly(self, text: [u8]) -> CheckedRow? {
  from text

  (request, name) = parse_request(text, allows_nil: @memory is not none) catch _ { return none }
  CheckedRow { request, name, known_line: try @line_ids.get(name) }
}

fn Parser.check_in_full(self, text: [u8]) -> CheckedRow fails Mistake {
  from text

  (event, note) = cut_note(text)
  (request, name) = parse_request(event, allows_nil: @memory is not none)
  known_line = @line_ids.get(name)
  if known_line is none { check_name(name) }
  if ends_in_event(note) { fail :run_together }
  CheckedRow { request, name, known_line }
}

fn check_name(name: [u8]) fails Mistake {
  if name.is_empty() { fail :no_line }
  if holds_event(name) { fail :run_together }
  if name.utf8() is none { fail :not_utf8 }
}

fn Parser.add_line(edit self, name: [u8]) -> LineId {
  line = @trace.add_line(name.utf8() else panic("the name has been checked"))
  @line_ids[name] = line
  line
}
