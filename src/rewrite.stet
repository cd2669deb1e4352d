// The events that the traced program would have if some changes were made.
//
// This moves events and knows nothing of stretches or the curve, so that replaying what it returns
// is a separate check on a plan.
part proofs/rewrite

import ./idle { Change }
import ./meaning {
  Stage, alloc_change, free_change, makes_sense, stage, live_bytes, most_held_before, peak_of,
  peak_with,
}
import ./trace { Block, BlockId, Event, Realloc, Time, Trace }

pub spec fn uses_in(events: [Event]) -> [Event] {
  events.filter(event => event.action is not :alloc(_) | :free(_))
}

// Whether a block's allocation and its free leave their places. A free that's added counts too.
data Moves { alloc: Bool, free: Bool }

fn moves_if(block: Block, is_later: Bool, is_earlier: Bool) -> Moves {
  // A block that's allocated on first use, and never used, isn't allocated or freed.
  uses = block.uses else return Moves { alloc: is_later, free: is_later }

  // An event that's already next to its use stays put, and a realloc is that use itself.
  Moves {
    alloc: is_later and Int(uses.first) - block.allocated > 1,
    free: is_earlier and not (block.freed is some(freed) and Int(freed) - uses.last <= 1),
  }
}

spec fn moves_of(trace: Trace, changes: [Change], block: Block) -> Moves {
  moves_if(block, changes.has(alloc_change(trace, block)), changes.has(free_change(trace, block)))
}

fn find_moves(trace: Trace, changes: [Change]) -> List<Moves> {
  claim result.size == trace.blocks.size
  claim every id, block in trace.blocks { result[id] == moves_of(trace, changes, block) }

  var is_made = List.filled(idle.all_changes(trace).size, false)
  for at, change in changes {
    invariant every other: Change {
      if other.index() < is_made.size { is_made[other.index()] == changes[..at].has(other) }
    }

    is_made[change.index()] = true
  }

  trace.blocks.map(
    block => moves_if(
      block,
      is_later: is_made[idle.change_before(trace, block).index()],
      is_earlier: is_made[idle.change_after(trace, block).index()],
    )
  )
}

pub fn apply(trace: Trace, changes: [Change]) -> List<Event> {
  // Whichever changes are made, each recorded use still happens, and finds its block live. A block
  // is allocated at most once, and freed only while it's live.
  claim uses_in(result) == uses_in(trace.events)
  claim makes_sense(trace, result)

  claim peak_of(trace, result) == peak_with(trace, changes)
  claim if changes.is_empty() { result == trace.events }

  // No block is leaked that wasn't before, and only a block that's never used can be dropped.
  claim every id, block in trace.blocks {
    (block.freed is none or stage(trace, result, id) is not :live)
      and (block.uses is none or stage(trace, result, id) is not :unallocated)
  }

  moves = find_moves(trace, changes)
  var events = List<Event>()
  for time, event in trace.events {
    invariant uses_in(events) == uses_in(trace.events[..time])
    invariant makes_sense(trace, events)
    invariant if changes.is_empty() { events == trace.events[..time] }
    invariant every id, each_block in trace.blocks {
      stage(trace, events, id) == stage_before(each_block, moves[id], time)
    }

    invariant live_bytes(trace, events) == bytes_before(trace, changes, time)
    invariant peak_of(trace, events) == most_held_before(trace, changes, time)

    match event.action {
      :alloc(id) => if not moves[id].alloc { events.push(event) }
      :free(id) => if not moves[id].free { events.push(event) }
      :use(id) => add_use(edit events, trace, moves, Time(time), [id])
      :use_list(list) => add_use(edit events, trace, moves, Time(time), trace.lists[list])
      :realloc(at) => {
        Realloc { ended, started } = trace.reallocs[at]
        add_use(edit events, trace, moves, Time(time), [ended, started])
      }
    }
  }

  events
}

// Adds the recorded event that uses these blocks, between the allocations and the frees that move
// to it.
inline fn add_use(
  edit events: List<Event>,
  trace: Trace,
  moves: [Moves],
  time: Time,
  used: [BlockId],
) {
  for id in used {
    if moves[id].alloc and trace.blocks[id].uses?.first == time {
      events.push(Event { action: :alloc(id), line: trace.line_at(trace.blocks[id].allocated) })
    }
  }

  events.push(trace.events[time])
  for id in used {
    if moves[id].free and trace.blocks[id].uses?.last == time {
      events.push(Event {
        action: :free(id),
        line: trace.line_at(trace.blocks[id].freed else time),
      })
    }
  }
}
