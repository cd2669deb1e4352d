// Traces that are drawn from a seed, and always make sense.
import random
import ./row { Row }

// Few addresses, lines and sizes make for many ties, and lines that both allocate and free.
pub fn random_rows(seed: u32, count: Int) -> List<Row> {
  var rng = random.new(seed), rows = List<Row>(), live = Map<Int, Row>()
  addresses = 1 + rng.below(8)
  lines = 1 + rng.below(6)
  sizes = [2, 4, 100][rng.below(3)]
  has_lists = rng.below(2) == 0
  has_reallocs = rng.below(2) == 0
  for block in 0..count {
    address = rng.below(addresses)
    line = "l{rng.below(lines)}"
    var row = match live.get(address) {
      some(alloc) if has_reallocs and rng.below(4) == 0 => {
        other = rng.below(addresses)
        Row {
          action: "realloc",
          block,
          address: if live.has(other) { address } else { other },
          size: rng.below(sizes),
          line,
          ended: alloc.named()[0],
        }
      }
      some(alloc) => Row { ..alloc, action: if rng.below(3) == 0 { "free" } else { "use" }, line }
      none => Row { action: "alloc", block, address, size: rng.below(sizes), line }
    }

    if has_lists and row.action == "use" {
      row.others = live.values().flat_map(other => other.named())
      row.others.retain(other => other.address != address and rng.below(3) == 0)
      rng.shuffle(edit row.others)
    }

    if row.action == "free" or row.action == "realloc" { _ = live.swap_remove(address) }
    if row.has_size() { live[row.address] = Row { ..row, ended: none } }
    rows.push(row)
  }

  rows
}

// A job whose phases each allocate their buffers at the top, and free them at the bottom. Often no
// single change lowers its peak.
pub fn phased_rows(seed: u32) -> List<Row> {
  var rng = random.new(seed), rows = List<Row>()
  for _ in 0..1 + rng.below(3) {
    var buffers = List<Row>()
    for address in 0..2 + rng.below(2) {
      size = [0, 1, 10, 10, 30][rng.below(5)]
      buffers.push(Row { action: "alloc", block: rows.size + address, address, size, line: "" })
    }

    rows.extend(buffers)
    for action in ["use", "free"] {
      rng.shuffle(edit buffers)
      for buffer in buffers { rows.push(Row { ..buffer, action }) }
    }
  }

  for at in 0..rows.size { rows[at].line = "l{at}" }
  rows
}
