// A simulated best-fit allocator, which shows how much room blocks take once holes are counted.
//
// A block goes at the start of the smallest hole that holds it, the lowest of those if they tie, or
// else on top of the heap. A freed block merges with the holes beside it, or lowers the top.
import sorted { SortedSet }

const alignment = 16

data Hole { size: Int, start: Int }

Hole is Ordered

pub type BestFit {
  holes: SortedSet<Hole> = SortedSet.new(),

  // Each end of a hole leads to its other end. Holes never touch, so no two share an end.
  other_end: Map<Int, Int> = Map(),
  top: Int = 0,
  pub readonly highest_top: Int = 0,
}

pub fn BestFit.new() -> BestFit { BestFit {} }

// Even an empty block takes room, since it needs an address of its own.
fn room_for(bytes: Int) -> Int { max(bytes, 1).round_up(alignment) }

// Returns where the block starts.
pub fn BestFit.allocate(edit self, bytes: Int) -> Int {
  size = room_for(bytes)
  var large_enough = @holes.iter().at_least(Hole { size, start: 0 })
  if large_enough.next() is some(found) {
    hole = found
    @remove_hole(hole.start, hole.start + hole.size)
    if hole.size > size { @add_hole(hole.start + size, hole.start + hole.size) }
    return hole.start
  }

  @top += size
  @highest_top = max(@highest_top, @top)
  @top - size
}

// The block has to be live, and `bytes` what it was allocated with.
pub fn BestFit.free(edit self, block_start: Int, bytes: Int) {
  var start = block_start, end = block_start + room_for(bytes)
  if @other_end.get(start) is some(below) {
    @remove_hole(below, start)
    start = below
  }

  if end == @top {
    @top = start
    return
  }

  if @other_end.get(end) is some(above) {
    @remove_hole(end, above)
    end = above
  }

  @add_hole(start, end)
}

fn BestFit.add_hole(edit self, start: Int, end: Int) {
  _ = @holes.add(Hole { size: end - start, start })
  @other_end[start] = end
  @other_end[end] = start
}

fn BestFit.remove_hole(edit self, start: Int, end: Int) {
  _ = @holes.remove(Hole { size: end - start, start })
  _ = @other_end.swap_remove(start)
  _ = @other_end.swap_remove(end)
}
