// The terms and lemmas of the advice's proofs.
part of advice

// Whether this is the place of the best of these blocks, or none if there are none.
spec fn is_best_place(
  place: LineId?,
  trace: Trace,
  change: Change,
  peak: Int,
  blocks: [Block],
) -> Bool {
  if blocks.is_empty() { return place is none }
  any best in blocks {
    place == place_for(trace, change, best)
      and every other in blocks { not outranks(trace, change, peak, other, best) }
  }
}

spec fn has_right_places(advice: Advice, trace: Trace, change: Change, peak: Int) -> Bool {
  used = blocks_of(trace, change).filter(block => block.uses is not none)
  others = used.filter(block => place_for(trace, change, block) != advice.place)
  is_best_place(advice.place, trace, change, peak, used)
    and (advice.elsewhere?.blocks else 0) == others.size
    and is_best_place(advice.elsewhere?.place, trace, change, peak, others)
}

spec fn is_still_freed(trace: Trace, made: [Change], block: Block) -> Bool {
  block.freed is not none and not is_dropped(trace, made, block)
}

proof fn dropped_or_freed(trace: Trace, made: [Change], blocks: [Block]) {
  require every block in blocks { block.freed is not none }
  claim blocks.count(block => is_still_freed(trace, made, block))
      + blocks.count(block => is_dropped(trace, made, block))
    == blocks.size
}

// Whether each of a step's unused blocks is in one count, which is true once these changes are
// made, and the blocks that are already freed are counted as they were recorded.
spec fn are_counts_of(counts: Counts, trace: Trace, change: Change, made: [Change]) -> Bool {
  unused = blocks_of(trace, change).filter(block => block.uses is none)
  gone = unused.count(block => is_dropped(trace, made, block))
  freed = unused.count(block => is_still_freed(trace, made, block))
  leaks = unused.count(block => block.freed is none)
  counts.dropped + counts.still_to_free + counts.dropped_by_another + counts.given_no_free
      == unused.size
    and counts.already_freed == trace.blocks.count(block => is_already_freed(trace, change, block))
    and match change.kind {
      :allocate_later => counts.dropped == gone
      :free_earlier => counts.still_to_free == freed and counts.dropped_by_another == gone
      :add_free => counts.given_no_free == leaks
    }
}

spec fn block_at(trace: Trace, id: Int) -> Block {
  trace.blocks.get(id) else Block { address: 0, size: 0, allocated: 0 }
}

spec fn are_ids_of(ids: [BlockId], trace: Trace, blocks: [Block]) -> Bool {
  ids.map(id => block_at(trace, id)) == blocks and every id in ids { id < trace.blocks.size }
}

spec fn are_found_in(found: LineBlocks, trace: Trace, change: Change, blocks: [Block]) -> Bool {
  are_ids_of(found.ids, trace, blocks.filter(block => is_block_of(trace, change, block)))
    and found.already_freed == blocks.count(block => is_already_freed(trace, change, block))
}

proof fn filter_by_id(ids: [BlockId], trace: Trace, blocks: [Block], keep: fn(Block) -> Bool) {
  require are_ids_of(ids, trace, blocks)
  claim are_ids_of(ids.filter(id => keep(block_at(trace, id))), trace, blocks.filter(keep))

  if ids.size > 0 {
    filter_by_id(ids[..ids.size - 1], trace, blocks[..ids.size - 1], keep)
  }
}
