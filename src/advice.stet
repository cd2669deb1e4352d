// What a plan's steps mean for the blocks of their lines.
//
// Whoever moves a line moves it for all its blocks, so this looks at those that aren't idle too.
part proofs/advice

import ./change { Change, Kind, are_marks_of, change_after, change_before, mark_changes }
import ./idle
import ./meaning {
  blocks_of, is_already_freed, is_block_of, is_dropped, outranks, place_for, size_saved,
}
import ./plan { Plan, changes_in }
import ./trace { Block, BlockId, LineId, Time, Trace }

// A block's place is the line of the use that its allocation or free would go next to.
pub data Advice {
  place: LineId?,  // that of the best block that's used
  elsewhere: Elsewhere?,
  counts: Counts,
}

// How many of a step's blocks have another place, and that of the best of them.
pub data Elsewhere { blocks: Size, place: LineId }

// The counts in a step's `Check:` and `Skip:` rows.
pub data Counts {
  // These are the step's blocks that are never used, each of which is in one count.
  dropped: Size = 0,
  still_to_free: Size = 0,
  dropped_by_another: Size = 0,
  given_no_free: Size = 0,  // whether or not another step drops them

  // An added free would free these twice, so they aren't the step's blocks at all.
  already_freed: Size = 0,  // whether or not another step drops them
}

// What a change finds at its line.
data LineBlocks {
  ids: List<BlockId> = [],  // the change's own blocks
  already_freed: Size = 0,
}

// Returns the advice for each of a plan's steps.
pub fn for_steps(trace: Trace, plan: Plan) -> List<Advice> {
  claim result.size == plan.steps.size
  claim every at, step in plan.steps {
    has_right_places(
      result[at],
      trace,
      step.change,
      (if at == 0 { plan.start } else { plan.steps[at - 1].peak }).time,
    )
  }

  claim every at, step in plan.steps {
    are_counts_of(result[at].counts, trace, step.change, changes_in(plan.steps))
  }

  is_made = mark_changes(trace, plan.steps.map(step => step.change))
  blocks = blocks_by_change(trace, is_made)
  List.filled_by(plan.steps.size, at => {
    change = plan.steps[at].change
    for_step(trace, is_made, change, blocks[change.index()], plan.peak_before(at).time)
  })
}

// With no other place to warn of, the one that's named is safe for every block that's used.
pub proof fn one_place_suits_all(
  advice: Advice,
  trace: Trace,
  change: Change,
  peak: Int,
  block: Block,
) {
  require has_right_places(advice, trace, change, peak) and advice.elsewhere is none
  require trace.blocks.has(block) and is_block_of(trace, change, block) and block.uses is not none
  claim advice.place is not none and place_for(trace, change, block) == advice.place
}

// Finds the blocks of each change that's made, at its index. One pass serves all of a plan's steps.
fn blocks_by_change(trace: Trace, is_made: [Bool]) -> List<LineBlocks> {
  claim result.size == is_made.size
  claim every change: Change {
    if is_made.get(change.index()) == true {
      are_found_in(result[change.index()], trace, change, trace.blocks)
    }
  }

  var found = List.filled(is_made.size, LineBlocks {})
  for id, block in trace.blocks {
    invariant found.size == is_made.size and every change: Change {
      if is_made.get(change.index()) == true {
        are_found_in(found[change.index()], trace, change, trace.blocks[..id])
      }
    }

    // A realloc never moves, though its new block may need a free. It has no idle stretch, but
    // blocks without one count here too, so it has to be left out by a test of its own.
    before = change_before(trace, block).index()
    if is_made[before] and not trace.is_realloc_at(block.allocated) {
      found[before].ids.push(BlockId(id))
    }

    after = change_after(trace, block).index()
    if is_made[after] and not (block.freed is some(freed) and trace.is_realloc_at(freed)) {
      found[after].ids.push(BlockId(id))
    }

    add_free = Change { line: trace.line_at(block.allocated), kind: :add_free }.index()
    if is_made[add_free] and block.freed is not none { found[add_free].already_freed += 1 }
  }

  found
}

fn for_step(
  trace: Trace,
  is_made: [Bool],
  change: Change,
  blocks: LineBlocks,
  peak: Time,
) -> Advice {
  proved require are_found_in(blocks, trace, change, trace.blocks)
  claim has_right_places(result, trace, change, peak)
  claim every made: List<Change> {
    if are_marks_of(is_made, trace, made) and made.has(change) {
      are_counts_of(result.counts, trace, change, made)
    }
  }

  used = blocks.ids.filter(id => trace.blocks[id].uses is not none)
  place = best_place(trace, change, used, peak)
  others = used.filter(id => place_of(trace, change.kind, trace.blocks[id]) != place)

  // Filtering the ids picks the same blocks as the claim's filters do.
  spec own = blocks_of(trace, change)
  spec own_used = own.filter(block => block.uses is not none)
  proof filter_by_id(blocks.ids, trace, own, block => block.uses is not none)
  prove are_ids_of(used, trace, own_used)
  proof filter_by_id(used, trace, own_used, block => place_for(trace, change, block) != place)
  prove are_ids_of(
    others,
    trace,
    own_used.filter(block => place_for(trace, change, block) != place),
  )

  other_place = best_place(trace, change, others, peak)
  Advice {
    place,
    elsewhere: other_place.map(line => Elsewhere { blocks: others.size, place: line }),
    counts: count_blocks(trace, is_made, change, blocks),
  }
}

fn count_blocks(trace: Trace, is_made: [Bool], change: Change, blocks: LineBlocks) -> Counts {
  proved require are_found_in(blocks, trace, change, trace.blocks)
  claim every made: List<Change> {
    if are_marks_of(is_made, trace, made) and made.has(change) {
      are_counts_of(result, trace, change, made)
    }
  }

  unused = blocks.ids.filter(id => trace.blocks[id].uses is none)
  spec own_unused = blocks_of(trace, change).filter(block => block.uses is none)
  proof filter_by_id(blocks.ids, trace, blocks_of(trace, change), block => block.uses is none)
  prove are_ids_of(unused, trace, own_unused)
  match change.kind {
    :allocate_later => Counts { dropped: unused.size }
    :free_earlier => {
      gone = unused.count(id => is_made[change_before(trace, trace.blocks[id]).index()])
      prove every made: List<Change> {
        own_unused.count(block => is_still_freed(trace, made, block))
          == own_unused.size - own_unused.count(block => is_dropped(trace, made, block))
      } by {
        dropped_or_freed(trace, made, own_unused)
      }

      Counts { still_to_free: unused.size - gone, dropped_by_another: gone }
    }
    :add_free => Counts { given_no_free: unused.size, already_freed: blocks.already_freed }
  }
}

// Blocks that save something at the peak come first, then larger ones, and then older ones.
fn best_place(trace: Trace, change: Change, blocks: [BlockId], peak: Time) -> LineId? {
  proved require every id in blocks {
    id < trace.blocks.size and is_block_of(trace, change, trace.blocks[id])
  }

  claim is_best_place(result, trace, change, peak, blocks.map(id => block_at(trace, id)))

  best = try blocks.min_by(id => {
    block = trace.blocks[id]
    (not saves_at(trace, change.kind, block, peak), -block.size, block.allocated)
  })

  place_of(trace, change.kind, trace.blocks[best])
}

fn saves_at(trace: Trace, kind: Kind, block: Block, time: Time) -> Bool {
  stretch = match kind {
    :allocate_later => idle.stretch_before(block, trace.end())
    :free_earlier | :add_free => idle.stretch_after(block, trace.end())
  }

  block.size > 0 and stretch is some(span) and span.from <= time < span.until
}

fn place_of(trace: Trace, kind: Kind, block: Block) -> LineId? {
  uses = try block.uses
  trace.line_at(if kind is :allocate_later { uses.first } else { uses.last })
}
