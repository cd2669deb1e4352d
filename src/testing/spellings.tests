// Drawn rows of text, spelled in all the ways that a trace allows, with notes or without.
import random
import ./drawn
import ./row { Row }

fn pick(edit rng: random.Rng, choices: [Text]) -> Text { choices[rng.below(choices.size)] }

fn spelled_address(number: Int, edit rng: random.Rng) -> Text {
  address = if number % 2 == 0 { u64(number) } else { u64.max_value() - u64(number) }
  pick(edit rng, ["{address}", "0x{address.hex(1)}"])
}

// Writes an event in any of the ways that a trace may, with a name that can look like part of one.
fn spelled(row: Row, edit rng: random.Rng) -> Text {
  (verb, blocks) = row.verb_and_blocks()
  addresses = blocks.map(block => spelled_address(block.address, edit rng))
  fields: List<Text> = match row.started() {
    some(block) => [verb, addresses.join(" \t"), "{block.size}"]
    none => [verb, addresses.join(",")]
  }

  margins: List<Text> = ["", "", "", " ", "\t", "\r", "\u{c}"]
  var text = pick(edit rng, margins)
  for field in fields { text.add(field + pick(edit rng, [" ", "\t", " \t "])) }
  text.add(pick(edit rng, [row.line, "my file.c:3", "é", "a#", "7", "0x", "free", "reuse 2"]))
  text + pick(edit rng, margins)
}

pub fn spelled_rows(seed: u32) -> List<Text> {
  var rng = random.new(seed)
  drawn.random_rows(seed, 12).map(row => spelled(row, edit rng))
}

// Gives most rows a note, of words that can look like part of an event.
pub fn with_notes(rows: [Text], seed: u32) -> List<Text> {
  var rng = random.new(seed)
  rows.map(row => {
    if rng.below(4) == 0 { return row }
    var text = row.trim_end() + pick(edit rng, [" #", "\t#", "\u{c} \t#"])
    for _ in 0..rng.below(4) {
      text.add(pick(edit rng, ["t=7", " é", "#", " #", "\t", " use", " re", " alloc 2 x"]))
    }

    text + pick(edit rng, ["", "", " ", "\r", " free 2", " alloc 2 8"])
  })
}
