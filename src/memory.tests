import random

test "a block covers at least its start, and nothing beyond 64 bits" {
  top = u64.max_value()
  expect range_of(top, each(0, 1)) == Range { first: top, last: top }
  expect range_of(top - 7, 8) == Range { first: top - 7, last: top }
  expect range_of(top - 7, 9) is none
}

test "memory agrees with a table of every byte" (seed: u32) {
  base = each(u64(0), u64.max_value() - 63)
  var rng = random.new(seed), memory = Memory()
  var starts = List<u64?>.filled(64, none), was_ended = List.filled(64, false)
  for _ in 0..100 {
    from = rng.below(64)
    start = base + u64(from)
    if rng.below(4) == 0 {
      until = min(from + 1 + rng.below(20), 64)
      is_free = starts[from..until].all(owner => owner is none)
      expect memory.add(Range { first: start, last: base + u64(until - 1) }) == is_free
      if is_free { starts[from..until].fill(start) }
    } else {
      // Most addresses are no block's start, so this mostly names the start of the one that's
      // there.
      named = if rng.below(3) == 0 { start } else { starts[from] else start }
      expect memory.end(named) == starts.has(named)
      for at in 0..64 {
        if starts[at] == named { (starts[at], was_ended[at]) = (none, true) }
      }
    }

    for at in 0..64 {
      expect memory.start_of(base + u64(at)) == starts[at]
      expect memory.was_ended(base + u64(at)) == was_ended[at]
    }
  }
}
