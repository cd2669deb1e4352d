// What lowpeak's answers mean, in the terms that the other modules' claims use.
//
// None of this runs. It's written apart from the code that it judges, and calls none of that code,
// so that one slip can't change both.
import ./change { Change, Kind }
import ./trace { Block, Event, LineId, Realloc, Trace, ends, starts }

pub type Stage = unallocated | live | freed

// Where a block stands once these events have happened.
pub spec fn stage(trace: Trace, events: [Event], block: Int) -> Stage {
  last = events.last() else return :unallocated
  if starts(trace.reallocs, last.action, block) { return :live }
  if ends(trace.reallocs, last.action, block) { return :freed }
  stage(trace, events[..events.size - 1], block)
}

// Whether no block is allocated twice, and each is used or freed only while it's live.
pub spec fn makes_sense(trace: Trace, events: [Event]) -> Bool {
  last = events.last() else return true
  earlier = events[..events.size - 1]
  makes_sense(trace, earlier) and match last.action {
    :alloc(block) => stage(trace, earlier, block) is :unallocated
    :use(block) | :free(block) => stage(trace, earlier, block) is :live
    :use_list(list) => list < trace.lists.size
      and every block in trace.lists[list] { stage(trace, earlier, block) is :live }
    :realloc(at) => trace.reallocs.get(at) is some(Realloc { ended, started })
      and stage(trace, earlier, ended) is :live
      and stage(trace, earlier, started) is :unallocated
  }
}

// The same rule from another side, as a count of each block's events.
pub proof fn nothing_happens_twice(trace: Trace, events: [Event], block: Int) {
  require makes_sense(trace, events)

  spec alloc_count = events.count(event => starts(trace.reallocs, event.action, block))
  spec free_count = events.count(event => ends(trace.reallocs, event.action, block))
  claim alloc_count == Int(stage(trace, events, block) is not :unallocated)
  claim free_count == Int(stage(trace, events, block) is :freed)
}

spec fn change_at(trace: Trace, time: Int, kind: Kind) -> Change {
  Change { line: trace.events.get(time)?.line else 0, kind }
}

// The change that would move a block's allocation.
pub spec fn alloc_change(trace: Trace, block: Block) -> Change {
  change_at(trace, block.allocated, :allocate_later)
}

// The change that would move a block's free, or add one.
pub spec fn free_change(trace: Trace, block: Block) -> Change {
  freed = block.freed else return change_at(trace, block.allocated, :add_free)
  change_at(trace, freed, :free_earlier)
}

pub spec fn size_of(trace: Trace, block: Int) -> Int { trace.blocks.get(block)?.size else 0 }

pub spec fn rise(trace: Trace, event: Event) -> Int {
  match event.action {
    :alloc(block) => size_of(trace, block)
    :use(_) | :use_list(_) => 0
    :realloc(at) => {
      Realloc { ended, started } = trace.reallocs.get(at) else return 0
      size_of(trace, started) - size_of(trace, ended)
    }
    :free(block) => -size_of(trace, block)
  }
}

// The bytes that are live once these events have happened.
pub spec fn live_bytes(trace: Trace, events: [Event]) -> Int {
  events.sum(event => rise(trace, event))
}

spec fn keeps_address(trace: Trace, realloc: Realloc) -> Bool {
  trace.blocks.get(realloc.ended)?.address == trace.blocks.get(realloc.started)?.address
}

// The bytes that count at an event, on top of those that are live after it. Both of a realloc's
// sizes count, or only the larger if it keeps its address.
pub spec fn passing_bytes(trace: Trace, event: Event) -> Int {
  claim result >= 0

  :realloc(at) = event.action else return 0
  realloc = trace.reallocs.get(at) else return 0
  old_size = size_of(trace, realloc.ended)
  new_size = size_of(trace, realloc.started)
  (if keeps_address(trace, realloc) { max(old_size, new_size) } else { old_size + new_size })
    - new_size
}

// The most bytes that are live at any point in these events.
pub spec fn peak_of(trace: Trace, events: [Event]) -> Int {
  claim result >= live_bytes(trace, events)

  last = events.last() else return 0
  earlier = events[..events.size - 1]
  max(peak_of(trace, earlier), live_bytes(trace, events) + passing_bytes(trace, last))
}

// Whether a block would be held at a time of the recorded trace, if these changes were made. An
// allocation or free that's already next to its use stays put.
pub spec fn is_held(trace: Trace, changes: [Change], block: Block, time: Int) -> Bool {
  is_later = changes.has(alloc_change(trace, block))
  is_earlier = changes.has(free_change(trace, block))
  freed: Int = block.freed else trace.events.size
  uses = block.uses else return not is_later and block.allocated <= time <= freed
  (if is_later and block.allocated + 1 < uses.first { uses.first } else { block.allocated }) <= time
    and time <= (if is_earlier and uses.last + 1 < freed { Int(uses.last) } else { freed })
}

// The bytes that a block hands on at a time, to the block that takes its place at the same address.
// They count once, as the new block's.
pub spec fn size_handed_on(trace: Trace, block: Block, time: Int) -> Int {
  claim 0 <= result <= block.size

  if not (block.freed is some(freed) and freed == time) { return 0 }
  some(:realloc(at)) = trace.events.get(time)?.action else return 0
  realloc = trace.reallocs.get(at) else return 0
  if keeps_address(trace, realloc) { min(block.size, size_of(trace, realloc.started)) } else { 0 }
}

pub spec fn size_held(trace: Trace, changes: [Change], block: Block, time: Int) -> Int {
  if is_held(trace, changes, block, time) {
    block.size - size_handed_on(trace, block, time)
  } else {
    0
  }
}

// The memory curve if these changes were made.
pub spec fn bytes_held(trace: Trace, changes: [Change], time: Int) -> Int {
  claim result >= 0

  trace.blocks.sum(block => size_held(trace, changes, block, time))
}

pub spec fn most_held_before(trace: Trace, changes: [Change], until: Int) -> Int {
  claim result >= 0
  claim every time in 0..until { bytes_held(trace, changes, time) <= result }
  claim until <= 0 or any time in 0..until { bytes_held(trace, changes, time) == result }

  if until <= 0 { return 0 }
  max(most_held_before(trace, changes, until - 1), bytes_held(trace, changes, until - 1))
}

// The peak if these changes were made. `rewrite.apply` proves that it's the peak of the rewritten
// events, and `plan.choose` that it's the one that is predicted.
pub spec fn peak_with(trace: Trace, changes: [Change]) -> Int {
  most_held_before(trace, changes, trace.events.size)
}

// The length of a stretch whose allocation or free moves past this many events.
spec fn length_past(events: Int) -> Int {
  if events > 0 { events + 1 } else { 0 }
}

// The length of the idle stretch that a change would end in a block, or 0 if there's none.
pub spec fn idle_length(trace: Trace, change: Change, block: Block) -> Int {
  freed: Int = block.freed else trace.events.size
  if change == alloc_change(trace, block) {
    uses = block.uses else return freed - block.allocated + 1
    return length_past(uses.first - block.allocated - 1)
  }

  if change == free_change(trace, block) and block.uses is some(uses) {
    return length_past(freed - uses.last - 1)
  }

  0
}

// Whether a change adds a free to a block's line, though the block has one.
pub spec fn is_already_freed(trace: Trace, change: Change, block: Block) -> Bool {
  block.freed is not none and change == change_at(trace, block.allocated, :add_free)
}

// A block's size if it's idle at a time and the change would end that, and otherwise 0.
pub spec fn size_saved(trace: Trace, change: Change, block: Block, time: Int) -> Int {
  if idle_length(trace, change, block) == 0 { return 0 }
  size_held(trace, [], block, time) - size_held(trace, [change], block, time)
}

pub spec fn bytes_saved(trace: Trace, change: Change, blocks: [Block], time: Int) -> Int {
  blocks.sum(block => size_saved(trace, change, block, time))
}

pub spec fn area_saved(trace: Trace, change: Change, blocks: [Block]) -> Int {
  blocks.sum(block => block.size * idle_length(trace, change, block))
}

pub spec fn longest_idle(trace: Trace, change: Change, blocks: [Block]) -> Int {
  claim result >= 0

  last = blocks.last() else return 0
  max(longest_idle(trace, change, blocks[..blocks.size - 1]), idle_length(trace, change, last))
}

spec fn is_realloc_at(trace: Trace, time: Int?) -> Bool {
  time is some(at) and trace.events.get(at)?.action is some(:realloc(_))
}

// Whether a block is one of a change's, idle or not. A realloc counts only for adding a free.
pub spec fn is_block_of(trace: Trace, change: Change, block: Block) -> Bool {
  (change == alloc_change(trace, block) and not is_realloc_at(trace, block.allocated))
    or (change == free_change(trace, block) and not is_realloc_at(trace, block.freed))
}

pub spec fn blocks_of(trace: Trace, change: Change) -> [Block] {
  trace.blocks.filter(block => is_block_of(trace, change, block))
}

// Whether these changes would leave a block out altogether, as `rewrite.apply` proves that they do.
pub spec fn is_dropped(trace: Trace, changes: [Change], block: Block) -> Bool {
  block.uses is none and changes.has(alloc_change(trace, block))
}

// The line of a block's first use for allocating later, and otherwise of its last.
pub spec fn place_for(trace: Trace, change: Change, block: Block) -> LineId? {
  uses = try block.uses
  trace.events.get(if change.kind is :allocate_later { uses.first } else { uses.last })?.line
}

// Blocks for which a change saves a byte at the peak come first, then larger ones, then older ones.
pub spec fn outranks(trace: Trace, change: Change, peak: Int, block: Block, other: Block) -> Bool {
  saves = size_saved(trace, change, block, peak) > 0
  if saves != (size_saved(trace, change, other, peak) > 0) { return saves }
  if block.size != other.size { block.size > other.size } else { block.allocated < other.allocated }
}

pub spec fn has_every_change(trace: Trace, changes: [Change]) -> Bool {
  every block in trace.blocks {
    changes.has(alloc_change(trace, block)) and changes.has(free_change(trace, block))
  }
}
