// A simulated best-fit allocator, which shows how much room blocks take once holes are counted.
//
// A block goes at the start of the smallest hole that holds it, the lowest of those if they tie, or
// else on top of the heap. A freed block merges with the holes beside it, or lowers the top.
import sorted { SortedMap }

const alignment = 16

data Hole { size: Int, start: Int }

Hole is Ordered

pub type BestFit {
  holes: SortedMap<Hole, ()> = SortedMap.new(),

  // Each end of a hole leads to its other end. Holes never touch, so no two share an end.
  other_end: Map<Int, Int> = Map(),
  top: Int = 0,
  pub readonly highest_top: Int = 0,

  // The bytes that each live block asked for, by its start.
  live: ProofOnly<SpecMap<Int, Int>> = proof_only(SpecMap<Int, Int>()),
}
  claim @holes.is_valid() and 0 <= @top <= @highest_top
  claim every entry in @holes.entries() {
    entry.key.size > 0 and @other_end.get(entry.key.start) == entry.key.start + entry.key.size
  }
  claim every end, other in @other_end {
    0 <= end <= @top and end != other and @other_end.get(other) == end
  }

  // No hole overlaps another, and no live block overlaps a hole or another live block.
  claim every start, end in @other_end {
    every other, _ in @other_end { not start < other < end }
  }
  claim every start, end in @other_end { end < start or is_unused(@live, start, end) }
  claim every start: Int {
    if @live.get(start) is some(bytes) {
      0 <= start and start + room(bytes) <= @top and every other: Int {
        not (start < other < start + room(bytes) and @live.has(other))
      }
    }
  }

// Whether no live block has any room between these addresses.
spec fn is_unused(live: SpecMap<Int, Int>, from: Int, until: Int) -> Bool {
  every start: Int {
    if live.get(start) is some(bytes) { start + room(bytes) <= from or until <= start }
  }
}

// The size of the live block that starts at an address, if there's one.
pub spec fn BestFit.block_at(self, start: Int) -> Int? { @live.get(start) }

pub proof fn BestFit.blocks_never_overlap(self, start: Int, later: Int) {
  claim if @block_at(start) is some(bytes) {
    0 <= start
      and start + bytes <= @highest_top
      and if start < later and @block_at(later) is not none { start + bytes <= later }
  }
}

pub fn BestFit.new() -> BestFit {
  claim every start: Int { result.block_at(start) is none }

  BestFit {}
}

spec fn room(bytes: Int) -> Int {
  opaque

  claim result > 0 and result >= bytes

  max(bytes, 1).ceil_div(alignment) * alignment
}

// Even an empty block takes room, since it needs an address of its own.
fn room_for(bytes: Int) -> Int {
  claim result == room(bytes)

  max(bytes, 1).round_up(alignment)
}

// Returns where the block starts.
pub fn BestFit.allocate(edit self, bytes: Int) -> Int {
  claim (old self).block_at(result) is none and @block_at(result) == bytes
  claim every other: Int {
    other == result or @block_at(other) == (old self).block_at(other)
  }

  size = room_for(bytes)
  var large_enough = @holes.iter().at_least(Hole { size, start: 0 })
  if large_enough.next() is some(found) {
    hole = found.key
    @remove_hole(hole.start, hole.start + hole.size)
    if hole.size > size { @add_hole(hole.start + size, hole.start + hole.size) }
    @live = proof_only(@live.with_entry(hole.start, bytes))
    return hole.start
  }

  @top += size
  @highest_top = max(@highest_top, @top)
  @live = proof_only(@live.with_entry(@top - size, bytes))
  @top - size
}

pub fn BestFit.free(edit self, block_start: Int, bytes: Int) {
  proved require @block_at(block_start) == bytes
  claim @block_at(block_start) is none
  claim every other: Int {
    other == block_start or @block_at(other) == (old self).block_at(other)
  }

  @live = proof_only(@live.without(block_start))
  var start = block_start, end = block_start + room_for(bytes)
  prove every low, high in @other_end { high < low or high <= start or end <= low }
  if @other_end.get(start) is some(below) {
    @remove_hole(below, start)
    start = below
  }

  prove every low, high in @other_end { high < low or high < start or end <= low }
  prove is_unused(@live, start, end)
  if end == @top {
    @top = start
    return
  }

  if @other_end.get(end) is some(above) {
    @remove_hole(end, above)
    end = above
  }

  prove every low, high in @other_end { high < low or high < start or end < low }
  @add_hole(start, end)
}

fn BestFit.add_hole(edit self, start: Int, end: Int) {
  proved require 0 <= start < end <= @top and is_unused(@live, start, end)
  proved require every low, high in @other_end { high < low or high < start or end < low }

  _ = @holes.put(Hole { size: end - start, start }, ())
  @other_end[start] = end
  @other_end[end] = start
}

fn BestFit.remove_hole(edit self, start: Int, end: Int) {
  proved require start < end and @other_end.get(start) == end

  _ = @holes.remove(Hole { size: end - start, start })
  _ = @other_end.swap_remove(start)
  _ = @other_end.swap_remove(end)
}
