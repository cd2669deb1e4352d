// The events that the traced program would have if some changes were made.
//
// This moves events and knows nothing of stretches or the curve, so that replaying what it returns
// is a separate check on a plan.
part proofs/rewrite

import ./change { Change, change_after, change_before, mark_changes }
import ./meaning {
  Stage, alloc_change, free_change, makes_sense, stage, live_bytes, most_held_before, peak_of,
  peak_with, bytes_held, is_dropped, is_held, size_held, rise, passing_bytes, size_of,
}
import ./trace { Block, BlockId, Event, Realloc, Time, Trace, has_no_repeats }

pub spec fn uses_in(events: [Event]) -> [Event] {
  events.filter(event => event.action is not :alloc(_) | :free(_))
}

// Whether a block's allocation and its free leave their places. A free that's added counts too.
data Moves { alloc: Bool, free: Bool }

fn moves_if(block: Block, is_later: Bool, is_earlier: Bool) -> Moves {
  // A block that's allocated on first use, and never used, isn't allocated or freed.
  uses = block.uses else return Moves { alloc: is_later, free: is_later }

  // An event that's already next to its use stays put, and a realloc is that use itself.
  Moves {
    alloc: is_later and Int(uses.first) - block.allocated > 1,
    free: is_earlier and not (block.freed is some(freed) and Int(freed) - uses.last <= 1),
  }
}

spec fn moves_of(trace: Trace, changes: [Change], block: Block) -> Moves {
  moves_if(block, changes.has(alloc_change(trace, block)), changes.has(free_change(trace, block)))
}

spec fn are_moves_of(moves: [Moves], trace: Trace, changes: [Change]) -> Bool {
  moves.size == trace.blocks.size
    and every id, block in trace.blocks { moves[id] == moves_of(trace, changes, block) }
}

fn find_moves(trace: Trace, changes: [Change]) -> List<Moves> {
  claim are_moves_of(result, trace, changes)

  is_made = mark_changes(trace, changes)
  trace.blocks.map(
    block => moves_if(
      block,
      is_later: is_made[change_before(trace, block).index()],
      is_earlier: is_made[change_after(trace, block).index()],
    )
  )
}

pub fn apply(trace: Trace, changes: [Change]) -> List<Event> {
  // Whichever changes are made, each recorded use still happens, and finds its block live. A block
  // is allocated at most once, and freed only while it's live.
  claim uses_in(result) == uses_in(trace.events)
  claim makes_sense(trace, result)

  claim peak_of(trace, result) == peak_with(trace, changes)
  claim if changes.is_empty() { result == trace.events }

  // No block is leaked that wasn't before, and only a block that's never used can be dropped.
  claim every id, block in trace.blocks {
    (block.freed is none or stage(trace, result, id) is not :live)
      and (block.uses is none or stage(trace, result, id) is not :unallocated)
  }

  // A block that's never used is dropped with its free, or else keeps just the events that it had.
  claim every id, block in trace.blocks {
    if block.uses is none {
      stage(trace, result, id)
        == if is_dropped(trace, changes, block) {
          :unallocated
        } else if block.freed is none {
          :live
        } else {
          :freed
        }
    }
  }

  moves = find_moves(trace, changes)
  var events = List<Event>()
  for time, event in trace.events {
    // Only allocations and frees move, so the uses so far are the recorded ones.
    invariant uses_in(events) == uses_in(trace.events[..time])
    invariant makes_sense(trace, events)
    invariant if changes.is_empty() { events == trace.events[..time] }
    invariant peak_of(trace, events) == most_held_before(trace, changes, time)

    // Each block stands where its moves say it should, which settles the live bytes too.
    invariant is_rewritten_until(trace, moves, events, time)

    proof held_at_alloc_or_free(trace, changes, moves, events, time)
    match event.action {
      :alloc(id) => if not moves[id].alloc { events.push(event) }
      :free(id) => if not moves[id].free { events.push(event) }
      :use(id) => add_use(edit events, trace, changes, moves, Time(time), [id])
      :use_list(list) => add_use(edit events, trace, changes, moves, Time(time), trace.lists[list])
      :realloc(at) => {
        Realloc { ended, started } = trace.reallocs[at]
        add_use(edit events, trace, changes, moves, Time(time), [ended, started])
      }
    }
  }

  events
}

// Adds the recorded event that uses these blocks, between the allocations and the frees that move
// to it. Only the claims need `changes`.
inline fn add_use(
  edit events: List<Event>,
  trace: Trace,
  changes: [Change],
  moves: [Moves],
  time: Time,
  used: [BlockId],
) {
  proved require are_moves_of(moves, trace, changes) and are_used_at(trace, time, used)
  proved require makes_sense(trace, events) and is_rewritten_until(trace, moves, events, time)
  claim makes_sense(trace, events) and is_rewritten_until(trace, moves, events, time + 1)
  claim uses_in(events) == uses_in(old events) + [trace.events[time]]
  claim peak_of(trace, events) == max(peak_of(trace, old events), bytes_held(trace, changes, time))
  claim if changes.is_empty() { events == old events + [trace.events[time]] }

  add_allocs(edit events, trace, moves, time, used)
  prove is_rewritten_at(trace, moves, events, time)
  proof held_at_event(trace, changes, moves, events, time)
  events.push(trace.events[time])
  add_frees(edit events, trace, moves, time, used)
}

fn allocates_at(block: Block, moved: Moves, time: Time) -> Bool {
  moved.alloc and block.uses?.first == time
}

fn frees_at(block: Block, moved: Moves, time: Time) -> Bool {
  moved.free and block.uses?.last == time
}

inline fn add_allocs(
  edit events: List<Event>,
  trace: Trace,
  moves: [Moves],
  time: Time,
  used: [BlockId],
) {
  proved require moves.size == trace.blocks.size
    and has_no_repeats(used)
    and makes_sense(trace, events)
  proved require every id in used {
    id < moves.size
      and if allocates_at(trace.blocks[id], moves[id], time) {
        stage(trace, events, id) is :unallocated
      }
  }

  claim makes_sense(trace, events) and uses_in(events) == uses_in(old events)
  claim peak_of(trace, events) == max(peak_of(trace, old events), live_bytes(trace, events))
  claim if every moved in moves { not moved.alloc } { events == old events }
  claim every id, block in trace.blocks {
    stage(trace, events, id)
      == if names(used, id) and allocates_at(block, moves[id], time) {
        :live
      } else {
        stage(trace, old events, id)
      }
  }

  for at, id in used {
    invariant every other, block in trace.blocks {
      stage(trace, events, other)
        == if names(used[..at], other) and allocates_at(block, moves[other], time) {
          :live
        } else {
          stage(trace, old events, other)
        }
    }

    if allocates_at(trace.blocks[id], moves[id], time) {
      events.push(Event { action: :alloc(id), line: trace.line_at(trace.blocks[id].allocated) })
    }
  }
}

inline fn add_frees(
  edit events: List<Event>,
  trace: Trace,
  moves: [Moves],
  time: Time,
  used: [BlockId],
) {
  proved require moves.size == trace.blocks.size
    and has_no_repeats(used)
    and makes_sense(trace, events)
  proved require every id in used {
    id < moves.size
      and if frees_at(trace.blocks[id], moves[id], time) { stage(trace, events, id) is :live }
  }

  claim makes_sense(trace, events) and uses_in(events) == uses_in(old events)
  claim peak_of(trace, events) == peak_of(trace, old events)
  claim if every moved in moves { not moved.free } { events == old events }
  claim every id, block in trace.blocks {
    stage(trace, events, id)
      == if names(used, id) and frees_at(block, moves[id], time) {
        :freed
      } else {
        stage(trace, old events, id)
      }
  }

  for at, id in used {
    invariant makes_sense(trace, events) and uses_in(events) == uses_in(old events)
    invariant peak_of(trace, events) == peak_of(trace, old events)
    invariant if every moved in moves { not moved.free } { events == old events }
    invariant every other, block in trace.blocks {
      stage(trace, events, other)
        == if names(used[..at], other) and frees_at(block, moves[other], time) {
          :freed
        } else {
          stage(trace, old events, other)
        }
    }

    if frees_at(trace.blocks[id], moves[id], time) {
      events.push(Event {
        action: :free(id),
        line: trace.line_at(trace.blocks[id].freed else time),
      })
    }
  }
}
