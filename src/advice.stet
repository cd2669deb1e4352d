// What a plan's steps mean for the blocks of their lines.
//
// Whoever moves a line moves it for all its blocks, so this looks at those that aren't idle too.
import ./idle { Change, Kind }
import ./plan { Plan }
import ./trace { Block, BlockId, LineId, Time, Trace }

// A block's place is the line of the use that its allocation or free would go next to.
pub data Advice {
  place: LineId?,        // that of the best block that's used
  elsewhere: Int,        // how many blocks have another place
  other_place: LineId?,  // that of the best of those
  unused: Unused,
}

// How many of a step's blocks are never used, by what becomes of them.
pub data Unused {
  dropped: Int = 0,
  still_to_free: Int = 0,
  dropped_by_another: Int = 0,
  given_no_free: Int = 0,  // whether or not another step drops them
}

// Returns the advice for each of a plan's steps.
pub fn for_steps(trace: Trace, plan: Plan) -> List<Advice> {
  is_made = idle.mark_changes(trace, plan.steps.map(step => step.change))
  blocks = blocks_by_change(trace, is_made)
  List.filled_by(plan.steps.size, at => {
    change = plan.steps[at].change
    for_step(trace, is_made, change.kind, blocks[change.index()], plan.peak_before(at).time)
  })
}

// Lists the blocks of each change that's made, at its index. One pass serves all of a plan's steps.
fn blocks_by_change(trace: Trace, is_made: [Bool]) -> List<List<BlockId>> {
  var lists = List.filled(is_made.size, List<BlockId>())
  for id, block in trace.blocks {
    // A realloc never moves, though its new block may need a free.
    before = idle.change_before(trace, block).index()
    if is_made[before] and not trace.is_realloc_at(block.allocated) {
      lists[before].push(BlockId(id))
    }

    after = idle.change_after(trace, block).index()
    if is_made[after] and not (block.freed is some(freed) and trace.is_realloc_at(freed)) {
      lists[after].push(BlockId(id))
    }
  }

  lists
}

fn for_step(trace: Trace, is_made: [Bool], kind: Kind, blocks: [BlockId], peak: Time) -> Advice {
  used = blocks.filter(id => trace.blocks[id].uses is not none)
  place = best_place(trace, kind, used, peak)
  others = used.filter(id => place_of(trace, kind, trace.blocks[id]) != place)
  Advice {
    place,
    elsewhere: others.size,
    other_place: best_place(trace, kind, others, peak),
    unused: count_unused(trace, is_made, kind, blocks),
  }
}

fn count_unused(trace: Trace, is_made: [Bool], kind: Kind, blocks: [BlockId]) -> Unused {
  unused = blocks.filter(id => trace.blocks[id].uses is none)
  match kind {
    :allocate_later => Unused { dropped: unused.size }
    :free_earlier => {
      gone = unused.count(id => is_made[idle.change_before(trace, trace.blocks[id]).index()])
      Unused { still_to_free: unused.size - gone, dropped_by_another: gone }
    }
    :add_free => Unused { given_no_free: unused.size }
  }
}

// Blocks that save something at the peak come first, then larger ones, and then older ones.
fn best_place(trace: Trace, kind: Kind, blocks: [BlockId], peak: Time) -> LineId? {
  best = try blocks.min_by(id => {
    block = trace.blocks[id]
    (not saves_at(trace, kind, block, peak), -block.size, block.allocated)
  })

  place_of(trace, kind, trace.blocks[best])
}

fn saves_at(trace: Trace, kind: Kind, block: Block, time: Time) -> Bool {
  stretch = match kind {
    :allocate_later => idle.stretch_before(block, trace.end())
    :free_earlier | :add_free => idle.stretch_after(block, trace.end())
  }

  block.size > 0 and stretch is some(span) and span.from <= time < span.until
}

fn place_of(trace: Trace, kind: Kind, block: Block) -> LineId? {
  uses = try block.uses
  trace.line_at(if kind is :allocate_later { uses.first } else { uses.last })
}
