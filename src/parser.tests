// The events and blocks that are read from a whole trace, and which mistake it's refused at.
import random
import ./lookup { batch_size }
import ./testing/drawn
import ./testing/row { Row }
import ./testing/traces { first_bad_row, mistake_in, parse, text_of }
import ./trace { Block, Uses }

test "a block's life is read from its events" {
  trace = parse("""
    # An address can be used again once it's free.
    alloc 0x10 100 a.c:1
    use 16 a.c:2

    use   0x10\tmy file.c:3
    free 16 a.c:2
    alloc 16 0 a.c:1
    """)
  expect trace.lines == ["a.c:1", "a.c:2", "my file.c:3"]
  expect trace.events.map(event => event.line) == [0, 1, 2, 1, 0]
  expect trace.blocks == [
    Block { address: 16, size: 100, allocated: 0, uses: Uses { first: 1, last: 2 }, freed: 3 },
    Block { address: 16, size: 0, allocated: 4 },
  ]
}

test "a list of addresses is one event, and a use of each block" {
  trace = parse("alloc 1 8 a\nalloc 2 8 a\nuse 2,0x1,0x2 u\nuse 2,2 u")
  expect trace.blocks.map(block => block.uses)
    == [Uses { first: 2, last: 2 }, Uses { first: 2, last: 3 }]
  expect text_of(trace, trace.events[2..]) == "use 0x2,0x1 u\nuse 0x2 u\n"
}

test "a realloc is the last use of one block and the first of the next, even at address 0" {
  expect parse("alloc 0 8 a\nrealloc 0 0x1 16 r").blocks == [
    Block { address: 0, size: 8, allocated: 0, uses: Uses { first: 1, last: 1 }, freed: 1 },
    Block { address: 1, size: 16, allocated: 1, uses: Uses { first: 1, last: 1 } },
  ]
}

test "without pointers, a realloc to address 0 and 0 bytes is still a realloc" {
  trace = parse("alloc 1 8 a\nrealloc 1 0 0 r\nuse 0 u")
  expect text_of(trace, trace.events[1..]) == "realloc 0x1 0x0 0 r\nuse 0x0 u\n"
}

test "a realloc that can't be read, or can't have happened, is refused" {
  (row, mistake) = each(
    ("realloc 1 x 8 r", Mistake.bad_address),
    ("realloc 1,1 3 8 r", Mistake.bad_address),
    ("realloc 1 3 r", Mistake.bad_size),
    ("realloc 1 3 8", Mistake.no_line),
    ("realloc 0 3 8 r", Mistake.not_live),
    ("realloc 1 2 8 r", Mistake.already_live),
    ("realloc 1 3 8 r\nuse 1 u", Mistake.not_live),
    ("realloc 1 1 {(1 << 62) - 15} r", Mistake.too_many_bytes),
  )

  expect mistake_in("alloc 1 8 a\nalloc 2 8 a\n{row}") == mistake
}

test "an event that can't have happened is refused" {
  expect mistake_in("use 1 a") == :not_live
  expect mistake_in("alloc 1 8 a\nfree 1 b\nuse 1 c") == :not_live
  expect mistake_in("alloc 1 8 a\nfree 1 b\nfree 1 b") == :not_live
  expect mistake_in("alloc 1 8 a\nalloc 1 8 a") == :already_live
}

test "sizes can add up to 2^62, and no more" {
  expect parse("alloc 1 {1 << 62} a").blocks.size == 1
  expect mistake_in("alloc 1 {1 << 62} a\nalloc 2 1 a") == :too_many_bytes
}

test "the first mistake is the one that's reported, wherever a batch ends" {
  uses = each(0, batch_size - 3, batch_size - 2, batch_size - 1, 2 * batch_size)
  text = "alloc 1 8 a\n" + "use 1 u\n".repeat(uses) + "free 2 f\nnonsense"
  expect first_bad_row(text) == BadRow { number: uses + 2, mistake: :not_live }
}

data DamagedRow { row: Row, has_bad_verb: Bool = false }

fn DamagedRow.text(self) -> Text {
  text = @row.text()
  if @has_bad_verb { "junk" + text[text.find_or_end(' ')..] } else { text }
}

// Finds the first mistake by going through the rows with a plain list of live addresses.
fn plain_bad_row(rows: [DamagedRow]) -> BadRow? {
  var live = List<Int>()
  for at, damaged in rows {
    (number, row) = (at + 1, damaged.row)
    if damaged.has_bad_verb { return BadRow { number, mistake: :unknown_action } }
    if row.action is :use(blocks) and blocks.any(block => not live.has(block.address)) {
      return BadRow { number, mistake: :not_live }
    }

    if row.ended() is some(block) {
      if not live.has(block.address) { return BadRow { number, mistake: :not_live } }
      live.retain(address => address != block.address)
    }

    if row.started() is some(block) {
      if live.has(block.address) { return BadRow { number, mistake: :already_live } }
      live.push(block.address)
    }
  }

  none
}

test "a trace with rows lost, repeated or swapped is refused at its first mistake, or read whole" (
  seed: u32,
) {
  var rng = random.new(seed)
  var rows = drawn.random_rows(seed, each(12, 2 * batch_size + 50)).map(row => DamagedRow { row })
  for _ in 0..rng.below(4) {
    at = rng.below(rows.size)
    match rng.below(4) {
      0 => _ = rows.remove(at)
      1 => rows.insert(at, rows[rng.below(rows.size)])
      2 => rows.swap(at, rng.below(rows.size))
      else => rows[at].has_bad_verb = true
    }
  }

  text = rows.map(row => row.text()).join("")
  expect first_bad_row(text) == plain_bad_row(rows)
  if plain_bad_row(rows) is none {
    trace = parse(text)
    expect text_of(trace, trace.events) == text
  }
}

test "a mistake before rows that run together is still the one that's reported" {
  row = each("use 1 ause 1 b", "# a\rb")
  expect first_bad_row("alloc 1 8 a\nuse 2 a\n{row}") == BadRow { number: 2, mistake: :not_live }
}
