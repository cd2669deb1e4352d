// Traces that are drawn from a seed, and always make sense.
import random
import ./row { Action, Block, Row }

// A count of rows from 0 through `most`, so that a test's seeds try every length.
pub fn any_count(seed: u32, most: Int) -> Int { Int(seed) % (most + 1) }

// Few addresses, lines and sizes make for many ties, and lines that both allocate and free. Every
// size is multiplied by `scale`.
pub fn random_rows(seed: u32, count: Int, scale: Int = 1) -> List<Row> {
  var rng = random.new(seed), rows = List<Row>(), live = Map<Int, Block>()
  addresses = 1 + rng.below(8)
  lines = 1 + rng.below(6)
  sizes = [2, 4, 100][rng.below(3)]
  has_lists = rng.below(2) == 0
  has_reallocs = rng.below(2) == 0
  for id in 0..count {
    address = rng.below(addresses)
    line = "l{rng.below(lines)}"
    action: Action = match live.get(address) {
      none => :alloc(Block { id, address, size: rng.below(sizes) * scale })
      some(block) if has_reallocs and rng.below(4) == 0 => {
        other = rng.below(addresses)
        new_address = if live.has(other) { address } else { other }
        :realloc(block, Block { id, address: new_address, size: rng.below(sizes) * scale })
      }
      some(block) if rng.below(3) == 0 => :free(block)
      some(block) if has_lists => {
        var others = live.values()
        others.retain(other => other != block and rng.below(3) == 0)
        rng.shuffle(edit others)
        :use([block] + others)
      }
      some(block) => :use([block])
    }

    row = Row { action, line }
    if row.ended() is some(block) { _ = live.swap_remove(block.address) }
    if row.started() is some(block) { live[block.address] = block }
    rows.push(row)
  }

  rows
}

// A job whose phases each allocate their buffers at the top, and free them at the bottom. Often no
// single change lowers its peak.
pub fn phased_rows(seed: u32) -> List<Row> {
  var rng = random.new(seed), actions = List<Action>()
  for _ in 0..1 + rng.below(3) {
    var buffers = List<Block>()
    for address in 0..2 + rng.below(2) {
      size = [0, 1, 10, 10, 30][rng.below(5)]
      buffers.push(Block { id: actions.size + address, address, size })
    }

    for buffer in buffers { actions.push(:alloc(buffer)) }
    rng.shuffle(edit buffers)
    for buffer in buffers { actions.push(:use([buffer])) }
    rng.shuffle(edit buffers)
    for buffer in buffers { actions.push(:free(buffer)) }
  }

  List.filled_by(actions.size, at => Row { action: actions[at], line: "l{at}" })
}
