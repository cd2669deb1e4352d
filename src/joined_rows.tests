// Which names, notes and comments are taken for rows that have run together.
import ./mistake { BadRow, Mistake }
import ./testing/spellings { spelled_rows, with_notes }
import ./testing/traces { first_bad_row, mistake_in, parse }

test "a name is refused only if it has an action, blanks, a valid address and another blank" {
  refused = each("use 2 b", "reuse\t0xF \tb", "malloc 2 in f", "use use 2 b", "free x use 2 b")
  expect mistake_in("alloc 1 8 {refused}") == :run_together

  accepted =
    each("use 2 ", "use2 b", "used 2 b", "USE 2 b", "use 0x b", "use\u{c}2 b", "use 2\u{c}b")
  expect mistake_in("alloc 1 8 {accepted}") is none
  expect mistake_in("alloc 1 8 use 18446744073709551616 b") is none
}

test "in a name, a list of addresses counts as an address does" {
  expect mistake_in("alloc 1 8 {each("use", "free", "malloc")} 2,0x3,2 b") == :run_together
  expect mistake_in("alloc 1 8 use {each("2,3", "2, b", ",2 b", "2,,3 b", "2,x b")}") is none
}

test "a carriage return is refused anywhere inside a row, and allowed at its ends" {
  row = each("alloc 10 80 a.c", "# a note")
  for at in 0..=row.size {
    expected: Mistake? = if 0 < at < row.size { :run_together } else { none }
    expect mistake_in("{row[..at]}\r{row[at..]}") == expected
  }
}

test "an event that's joined to the end of a comment is part of the comment" {
  expect parse("alloc 1 8 a\n# next phaseuse 1 b").events.size == 1
}

test "a note that may have swallowed the next row is refused, even on a row that's skipped" {
  row = each("use 1 a", "free 0 a", "use 99 a")
  note = each("", " ", " t=7", " use ", " # ")
  next = each("use 1 b", "use 1,0x2 b # c", "free\t1 b#", "alloc 2 8 b", "realloc 1 0x2 8 b", "\rb")
  expect first_bad_row("alloc 1 8 a\n{row} #{note}{next}", has_pointers: true)
    == BadRow { number: 2, mistake: :run_together }
}

test "a note that only resembles an event is ignored" {
  note = each(
    "free 2",
    "use 2 # hot",
    "use once only",
    "used 2 times",
    "alloc 2 failed",
    "malloc 2 in f",
    "realloc 1 2",
    "free 1,2 b",
  )

  expect parse("alloc 1 8 a # {note}").lines == ["a"]
}

// The text of these rows, with `joint` in place of the line feed that ends the row with this
// number.
fn joined_after(rows: [Text], number: Int, joint: Str) -> Text {
  rows[..number].join("\n") + joint + rows[number..].join("\n")
}

test "a trace is read whole, but is refused wherever two events lose their line feed" (seed: u32) {
  rows = spelled_rows(seed)
  expect parse(rows.join("\n")).events.size == rows.size

  joint = each("", " ", "\r")
  for number in 1..rows.size {
    expect first_bad_row(joined_after(rows, number, joint))?.number == number
  }
}

test "a note never hides an event whose line feed was lost" (seed: u32) {
  rows = with_notes(spelled_rows(seed), seed)
  joint = each("", " ", "\r")
  for number in 1..rows.size {
    expect first_bad_row(joined_after(rows, number, joint))?.number == number
  }
}

test "a lone carriage return is refused on either side of a comment" (seed: u32) {
  rows = spelled_rows(seed).flat_map(row => [row, "# {row.trim()}"])
  expect parse(rows.join("\r\n")).events.size == rows.size / 2
  for number in 1..rows.size {
    expect first_bad_row(joined_after(rows, number, "\r"))?.number == number
  }
}
