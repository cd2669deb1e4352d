// What a plan's steps mean for the blocks of their lines.
//
// Whoever moves a line moves it for all its blocks, so this looks at those that aren't idle too.
import ./idle { Change, Kind }
import ./plan { Plan }
import ./profile { Span }
import ./trace { Block, BlockId, LineId, Time, Trace }

// A block's place is the line of the use that its allocation or free would go next to.
pub data Advice {
  place: LineId?,        // that of the best block that's used
  elsewhere: Int,        // how many blocks have another place
  other_place: LineId?,  // that of the best of those
}

// Returns the advice for each of a plan's steps.
pub fn for_steps(trace: Trace, plan: Plan) -> List<Advice> {
  is_made = idle.mark_changes(trace, plan.steps.map(step => step.change))
  blocks = blocks_by_change(trace, is_made)
  plan.steps.map(step => for_step(trace, step.change.kind, blocks[step.change.index()]))
}

// Lists the blocks of each change that's made, at its index. One pass serves all of a plan's steps.
fn blocks_by_change(trace: Trace, is_made: [Bool]) -> List<List<BlockId>> {
  var lists = List.filled(is_made.size, List<BlockId>())
  for id, block in trace.blocks {
    // A realloc never moves, though its new block may need a free.
    before = idle.change_before(trace, block).index()
    if is_made[before] and not trace.is_realloc_at(block.allocated) {
      lists[before].push(BlockId(id))
    }

    after = idle.change_after(trace, block).index()
    if is_made[after] and not (block.freed is some(freed) and trace.is_realloc_at(freed)) {
      lists[after].push(BlockId(id))
    }
  }

  lists
}

fn for_step(trace: Trace, kind: Kind, blocks: [BlockId]) -> Advice {
  used = blocks.filter(id => trace.blocks[id].uses is not none)
  place = best_place(trace, kind, used)
  others = used.filter(id => place_of(trace, kind, trace.blocks[id]) != place)
  Advice { place, elsewhere: others.size, other_place: best_place(trace, kind, others) }
}

// The best block is the one with the largest idle area, and then the one allocated first.
fn best_place(trace: Trace, kind: Kind, blocks: [BlockId]) -> LineId? {
  best = try blocks.min_by(id => -idle_area(trace.blocks[id], kind, trace.end()))
  place_of(trace, kind, trace.blocks[best])
}

fn idle_area(block: Block, kind: Kind, end: Time) -> i128 {
  stretch = stretch_ended_by(kind, block, end) else return 0
  i128(block.size) * Int(stretch.until - stretch.from)
}

fn stretch_ended_by(kind: Kind, block: Block, end: Time) -> Span? {
  if kind is :allocate_later {
    idle.stretch_before(block, end)
  } else {
    idle.stretch_after(block, end)
  }
}

fn place_of(trace: Trace, kind: Kind, block: Block) -> LineId? {
  uses = try block.uses
  trace.line_at(if kind is :allocate_later { uses.first } else { uses.last })
}
