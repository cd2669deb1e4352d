// How rows, addresses and notes may be written.
import ./mistake { BadRow }
import ./parser { Parser }
import ./testing/spellings { spelled_rows, with_notes }
import ./testing/traces { first_bad_row, mistake_in, parse, text_of }

test parse_address {
  "0", false                    => 0
  "0xfF", false                 => 255
  "0xffffffffffffffff", false   => u64.max_value()
  "18446744073709551615", false => u64.max_value()
  "0x10000000000000000", false  => none
  "18446744073709551616", false => none
  "0x", false                   => none
  "0xg", false                  => none
  "-1", false                   => none
  "", false                     => none
  "(nil)", false                => none
  "(nil)", true                 => 0
}

test "a row that can't be read is refused" {
  expect mistake_in("malloc 1 8 a") == :unknown_action
  expect mistake_in("use") == :bad_address
  expect mistake_in("alloc 1 -8 a") == :bad_size
  expect mistake_in("alloc 1 9223372036854775808 a") == :bad_size
  expect mistake_in("alloc 1 8") == :no_line
  expect mistake_in("alloc 1 8 a\nfree 1") == :no_line

  var parser = Parser()
  expect parser.add_row(concat(["alloc 1 8 ", [0xff]])) fails BadRow {
    number: 1,
    mistake: :not_utf8,
  }
}

test "a list is made of live addresses and single commas, and only a use has one" {
  expect mistake_in(
    "alloc 1 8 a\n{each("use 1,", "use ,1", "use 1,,1", "use 1, 1", "use 1,x", "free 1,1", "alloc 2,3 8")} u"
  ) == :bad_address
  expect mistake_in("alloc 1 8 a\nuse {each("1,2", "2,1")} u") == :not_live
}

test "the first # after a blank starts a note, and the line is what comes before it" {
  (rest, line) = each(
    ("job.c:34 # t=1600139", "job.c:34"),
    ("frame #3", "frame"),
    ("a\t#", "a"),
    ("a \u{c}\t # b # c #", "a"),
    ("Job#run:4", "Job#run:4"),
    ("my job#2.rb## #8", "my job#2.rb##"),
    ("a\u{c}#b", "a\u{c}#b"),
    ("reuse 2 # b", "reuse 2"),
  )

  expect parse("alloc 1 8 {rest}").lines == [line]
}

test "a note needn't be UTF-8, but the line before it has to be" {
  var parser = Parser()
  parser.add_row(concat(["alloc 1 8 a # ", [0xff]]))
  expect parser.finish().lines == ["a"]

  parser = Parser()
  expect parser.add_row(concat(["alloc 1 8 ", [0xff], " # b"])) fails BadRow {
    number: 1,
    mistake: :not_utf8,
  }
}

test "what comes before a note has to be a whole row" {
  row = each(
    "use",
    "use 1",
    "use 1,",
    "free 0",
    "alloc 2",
    "alloc 2 8",
    "realloc 1",
    "realloc 1 2 8",
  )
  note = each(" # hot", "\t#", "\u{c} #1 2 8 a", " # use 1 b")
  has_pointers = each(true, false)
  refusal = first_bad_row("alloc 1 8 a\n{row}", has_pointers)
  expect refusal?.number == 2
  expect first_bad_row("alloc 1 8 a\n{row}{note}", has_pointers) == refusal
}

test "notes change nothing that's read" (seed: u32) {
  rows = spelled_rows(seed)
  plain = parse(rows.join("\n"))
  noted = parse(with_notes(rows, seed).join("\n"))
  expect noted.lines == plain.lines
  expect text_of(noted, noted.events) == text_of(plain, plain.events)
}
