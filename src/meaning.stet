// What lowpeak's answers mean, in the terms that the other modules' claims use.
//
// None of this runs. It's written apart from the code that it judges, and calls none of that code,
// so that one slip can't change both.
import ./idle { Change, Kind }
import ./trace { Block, Event, Trace }

pub type Stage = unallocated | live | freed

// Where a block stands once these events have happened.
pub spec fn stage(events: [Event], block: Int) -> Stage {
  last = events.last() else return :unallocated
  if last.block == block and last.action is :alloc { return :live }
  if last.block == block and last.action is :free { return :freed }
  stage(events[..events.size - 1], block)
}

// Whether no block is allocated twice, and each is used or freed only while it's live.
pub spec fn makes_sense(events: [Event]) -> Bool {
  last = events.last() else return true
  earlier = events[..events.size - 1]
  makes_sense(earlier)
    and stage(earlier, last.block) == if last.action is :alloc { :unallocated } else { :live }
}

// The same rule from another side, as a count of each block's events.
pub proof fn nothing_happens_twice(events: [Event], block: Int) {
  require makes_sense(events)

  spec alloc_count = events.count(event => event.block == block and event.action is :alloc)
  spec free_count = events.count(event => event.block == block and event.action is :free)
  claim alloc_count == Int(stage(events, block) is not :unallocated)
  claim free_count == Int(stage(events, block) is :freed)
}

spec fn change_at(trace: Trace, time: Int, kind: Kind) -> Change {
  Change { line: trace.events.get(time)?.line else 0, kind }
}

// The change that would move a block's allocation.
pub spec fn alloc_change(trace: Trace, block: Block) -> Change {
  change_at(trace, block.allocated, :allocate_later)
}

// The change that would move a block's free, or add one.
pub spec fn free_change(trace: Trace, block: Block) -> Change {
  freed = block.freed else return change_at(trace, block.allocated, :add_free)
  change_at(trace, freed, :free_earlier)
}
