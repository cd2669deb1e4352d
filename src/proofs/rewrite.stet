// The terms and lemmas of the rewrite's proofs.
part of rewrite

// Where a block should stand once the recorded events before `time` have been rewritten.
spec fn stage_before(block: Block, moved: Moves, time: Int) -> Stage {
  if moved.alloc and not (block.uses is some(uses) and uses.first < time) { return :unallocated }
  if time <= block.allocated { return :unallocated }
  if moved.free and block.uses is some(uses) and uses.last < time { return :freed }
  if block.freed is some(freed) and freed < time { :freed } else { :live }
}

spec fn size_before(trace: Trace, changes: [Change], block: Block, time: Int) -> Int {
  if stage_before(block, moves_of(trace, changes, block), time) is :live { block.size } else { 0 }
}

// The bytes that should be live at that point.
spec fn bytes_before(trace: Trace, changes: [Change], time: Int) -> Int {
  trace.blocks.sum(block => size_before(trace, changes, block, time))
}

// Just before an event, at it and just after it, only its own block's share can differ.
proof fn only_one_block_changes(trace: Trace, changes: [Change], time: Int) {
  require 0 <= time < trace.events.size

  spec id = match trace.events[time].action {
    :alloc(block) | :use(block) | :free(block) => block
  }

  spec others = bytes_held(trace, changes, time) - size_held(trace, changes, trace.blocks[id], time)
  claim bytes_before(trace, changes, time)
    == others + size_before(trace, changes, trace.blocks[id], time)
  claim bytes_before(trace, changes, time + 1)
    == others + size_before(trace, changes, trace.blocks[id], time + 1)

  // Just before the event, only its own block can differ from what's held during it.
  sum_differs_at(
    trace.blocks,
    id,
    block => size_before(trace, changes, block, time),
    block => size_held(trace, changes, block, time),
  )

  // The same goes for the point just after the event.
  sum_differs_at(
    trace.blocks,
    id,
    block => size_before(trace, changes, block, time + 1),
    block => size_held(trace, changes, block, time),
  )
}
