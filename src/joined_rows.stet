// Judges whether two rows have run together, as they do if the line feed between them is lost.
//
// The second row then ends up in the first one's line or note, where its event would go unnoticed.
import ./row_form { Verb, cut_word, parse_addresses, parse_fields }

// Whether a trimmed row holds a carriage return, as it does if a CRLF lost its line feed.
pub inline fn holds_row_end(row: [u8]) -> Bool { row.has('\r') }

// Whether a line's name holds the start of another row: a verb, addresses and something more.
pub fn holds_event(name: [u8]) -> Bool {
  any_verb_in(name, (_, after_verb) => {
    (addresses, rest) = cut_word(after_verb)
    parse_addresses(addresses, allows_nil: true) is not none and not rest.is_empty()
  })
}

// Whether a note ends in a whole event's row, with a line before any note of its own. Notes are
// free text, so this asks for more than `holds_event` does, and lets `alloc 2 failed` pass.
pub fn ends_in_event(note: [u8]) -> Bool {
  any_verb_in(note, (verb, after_verb) => {
    (_, name) = parse_fields(verb, after_verb, allows_nil: true) catch _ { return false }
    not name.is_empty() and name[0] != '#'
  })
}

// Whether `starts_row` accepts any verb in this text, given what follows it. A verb may end a
// longer word, since nothing parts a row from the one that it was joined to.
fn any_verb_in(text: [u8], starts_row: fn(Verb, [u8]) -> Bool) -> Bool {
  var rest = text
  while not rest.is_empty() {
    (word, after_word) = cut_word(rest)
    if after_word.is_empty() { break }  // A verb with nothing after it starts no row.

    // Few words end in a verb, and this test rules out the others faster than the loop does.
    if Verb.all.any(verb => word.ends_with(verb.name)) {
      for verb in Verb.all {
        if word.ends_with(verb.name) and starts_row(verb, after_word) { return true }
      }
    }

    rest = after_word
  }

  false
}
