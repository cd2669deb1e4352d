// Measures the stretches in which blocks sit idle, and groups them by the change that would end
// them.
//
// A block is held from the event that allocates it through the one that frees it, or through the
// trace's end. Its idle stretches lie on either side of its uses and never overlap, so what one
// change saves doesn't depend on which others are made.
import ./change { Change, all_changes, change_after, change_before }
import ./meaning { area_saved, bytes_saved, idle_length, longest_idle, size_saved }
import ./profile { Builder, Profile, Span, bytes_in }
import ./trace { Block, BlockId, Time, Trace, is_use_of }

pub data Totals {
  blocks: Int = 0,
  bytes: Int = 0,
  longest: Int = 0,  // in events
  area: i128 = 0,    // in bytes times events
}

pub data Group { change: Change, totals: Totals, savings: Profile }

// Whether these are the totals of the stretches that a change would end in these blocks.
pub spec fn are_totals_of(totals: Totals, trace: Trace, change: Change, blocks: [Block]) -> Bool {
  totals.area == area_saved(trace, change, blocks)
    and totals.blocks == blocks.count(block => idle_length(trace, change, block) > 0)
    and totals.bytes
      == blocks.sum(block => if idle_length(trace, change, block) > 0 { block.size } else { 0 })
    and totals.longest == longest_idle(trace, change, blocks)
}

// Whether a group's totals and savings are those of the trace's blocks.
pub spec fn is_group_of(group: Group, trace: Trace) -> Bool {
  are_totals_of(group.totals, trace, group.change, trace.blocks)
    and every time in 0..=trace.events.size {
      bytes_in(group.savings.runs, time) == bytes_saved(trace, group.change, trace.blocks, time)
    }
}

pub fn held(block: Block, end: Time) -> Span {
  Span { from: block.allocated, until: (block.freed else end) + 1 }
}

// Returns none if the allocation is already as late as it can be. A realloc always is, since it's
// its new block's first use.
pub fn stretch_before(block: Block, end: Time) -> Span? {
  uses = block.uses else return held(block, end)
  if uses.first <= block.allocated + 1 { return none }
  Span { from: block.allocated, until: uses.first }
}

// Returns none if the free is already as early as it can be. A realloc always is, since it's its
// old block's last use.
pub fn stretch_after(block: Block, end: Time) -> Span? {
  uses = try block.uses
  freed = block.freed else end
  if freed <= uses.last + 1 { return none }
  Span { from: uses.last + 1, until: freed + 1 }
}

// So neither function has to test for a realloc to leave it alone.
pub proof fn no_stretch_moves_a_realloc(trace: Trace, id: BlockId) {
  require id < trace.blocks.size

  spec block = trace.blocks[id]
  claim if trace.is_realloc_at(block.allocated) { stretch_before(block, trace.end()) is none }
  claim if block.freed is some(freed) and trace.is_realloc_at(freed) {
    stretch_after(block, trace.end()) is none
  }
}

pub proof fn no_block_is_idle_at_a_use(trace: Trace, time: Time, id: BlockId) {
  require time < trace.events.size
    and is_use_of(trace.lists, trace.reallocs, trace.events[time].action, id)

  spec block = trace.blocks[id]
  claim if stretch_before(block, trace.end()) is some(stretch) { stretch.until <= time }
  claim if stretch_after(block, trace.end()) is some(stretch) { time < stretch.from }
}

type Tally { change: Change, totals: Totals = Totals {}, savings: Builder = Builder() }

fn Tally.add(edit self, block: Block, stretch: Span) {
  proved require stretch.from <= stretch.until

  length = Int(stretch.until - stretch.from)
  @totals.blocks += 1
  @totals.bytes += block.size
  @totals.longest = max(@totals.longest, length)
  @totals.area += i128(block.size) * length
  @savings.add(stretch, block.size)
}

pub spec fn largest_first(groups: [Group]) -> Bool {
  every i in 0..groups.size {
    every j in i..groups.size { groups[i].totals.area >= groups[j].totals.area }
  }
}

pub spec fn have_different_changes(groups: [Group]) -> Bool {
  every i in 0..groups.size {
    every j in 0..groups.size { i == j or groups[i].change != groups[j].change }
  }
}

spec fn is_tally_of(tally: Tally, trace: Trace, blocks: [Block]) -> Bool {
  are_totals_of(tally.totals, trace, tally.change, blocks) and every time in 0..=trace.events.size {
    tally.savings.total_at(time) == bytes_saved(trace, tally.change, blocks, time)
  }
}

// Returns a tally for each of `all_changes`.
fn tally_stretches(trace: Trace) -> List<Tally> {
  claim every index, tally in result {
    tally.change.index() == index and is_tally_of(tally, trace, trace.blocks)
  }

  claim every change: Change {
    change.index() < result.size or area_saved(trace, change, trace.blocks) == 0
  }

  end = trace.end()
  var tallies = all_changes(trace).map(change => Tally { change })
  for id, block in trace.blocks {
    invariant every index, tally in tallies { tally.change.index() == index }
    invariant every tally in tallies { is_tally_of(tally, trace, trace.blocks[..id]) }
    invariant every change: Change {
      change.index() < tallies.size or area_saved(trace, change, trace.blocks[..id]) == 0
    }

    if stretch_before(block, end) is some(stretch) {
      tallies[change_before(trace, block).index()].add(block, stretch)
    }

    if stretch_after(block, end) is some(stretch) {
      tallies[change_after(trace, block).index()].add(block, stretch)
    }
  }

  tallies
}

// Returns a group for each change that would save something, with the largest area first. Equal
// areas are in the order of their changes' indexes.
pub fn find_groups(trace: Trace) -> List<Group> {
  claim every group in result { is_group_of(group, trace) and group.totals.area > 0 }
  claim every change: Change {
    area_saved(trace, change, trace.blocks) <= 0 or any group in result { group.change == change }
  }

  claim have_different_changes(result)
  claim largest_first(result)

  var groups = List<Group>()
  var tallies = tally_stretches(trace)
  spec all = tallies
  for at, tally in take tallies {
    invariant every group in groups {
      is_group_of(group, trace) and group.totals.area > 0 and group.change.index() < at
    }

    invariant every index in 0..at {
      all[index].totals.area <= 0 or any group in groups { group.change == all[index].change }
    }

    Tally { change, totals, savings, .. } = take tally
    if totals.area > 0 {
      groups.push(Group { change, totals, savings: savings.finish(trace.end() + 1) })
    }
  }

  prove every change: Change {
    if area_saved(trace, change, trace.blocks) > 0 {
      any group in groups { group.change == change }
    }
  } by {
    prove all[change.index()].change == change
  }

  groups.sort_with((a, b) => a.totals.area > b.totals.area)
  groups
}
