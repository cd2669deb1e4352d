// The terms and lemmas of the rewrite's proofs.
part of rewrite

// Where a block should stand once the recorded events before `time` have been rewritten.
spec fn stage_before(block: Block, moved: Moves, time: Int) -> Stage {
  if moved.alloc and not (block.uses is some(uses) and uses.first < time) { return :unallocated }
  if time <= block.allocated { return :unallocated }
  if moved.free and block.uses is some(uses) and uses.last < time { return :freed }
  if block.freed is some(freed) and freed < time { :freed } else { :live }
}

spec fn size_before(trace: Trace, changes: [Change], block: Block, time: Int) -> Int {
  if stage_before(block, moves_of(trace, changes, block), time) is :live { block.size } else { 0 }
}

// The bytes that should be live at that point.
spec fn bytes_before(trace: Trace, changes: [Change], time: Int) -> Int {
  trace.blocks.sum(block => size_before(trace, changes, block, time))
}
