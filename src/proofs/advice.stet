// The terms and lemmas of the advice's proofs.
part of advice

// Whether this is the place of the best of these blocks, or none if there are none.
spec fn is_best_place(
  place: LineId?,
  trace: Trace,
  change: Change,
  peak: Int,
  blocks: [Block],
) -> Bool {
  if blocks.is_empty() { return place is none }
  any best in blocks {
    place == place_for(trace, change, best)
      and every other in blocks { not outranks(trace, change, peak, other, best) }
  }
}

spec fn has_right_places(advice: Advice, trace: Trace, change: Change, peak: Int) -> Bool {
  used = blocks_of(trace, change).filter(block => block.uses is not none)
  others = used.filter(block => place_for(trace, change, block) != advice.place)
  is_best_place(advice.place, trace, change, peak, used)
    and advice.elsewhere == others.size
    and is_best_place(advice.other_place, trace, change, peak, others)
}

spec fn block_at(trace: Trace, id: Int) -> Block {
  trace.blocks.get(id) else Block { address: 0, size: 0, allocated: 0 }
}

spec fn are_ids_of(ids: [BlockId], trace: Trace, blocks: [Block]) -> Bool {
  ids.size == blocks.size and every at, id in ids { trace.blocks.get(id) == blocks[at] }
}

proof fn filter_by_id(ids: [BlockId], trace: Trace, blocks: [Block], keep: fn(Block) -> Bool) {
  require are_ids_of(ids, trace, blocks)
  claim are_ids_of(ids.filter(id => keep(block_at(trace, id))), trace, blocks.filter(keep))

  if ids.size > 0 {
    filter_by_id(ids[..ids.size - 1], trace, blocks[..ids.size - 1], keep)
  }
}
