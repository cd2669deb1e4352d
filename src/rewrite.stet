// The events that the traced program would have if some changes were made.
//
// This moves events and knows nothing of stretches or the curve, so that replaying what it returns
// is a separate check on a plan.
import ./idle { Change }
import ./trace { Block, Event, Trace }

// Whether the block has been allocated, and not freed since, once these events have happened.
pub spec fn is_live(events: [Event], block: Int) -> Bool {
  last = events.last() else return false
  if last.block == block and last.action is not :use { return last.action is :alloc }
  is_live(events[..events.size - 1], block)
}

pub spec fn every_use_is_live(events: [Event]) -> Bool {
  last = events.last() else return true
  earlier = events[..events.size - 1]
  every_use_is_live(earlier) and if last.action is :use { is_live(earlier, last.block) }
}

pub spec fn uses_in(events: [Event]) -> [Event] { events.filter(event => event.action is :use) }

pub fn apply(trace: Trace, changes: [Change]) -> List<Event> {
  // Whichever changes are made, each recorded use still happens, and finds its block live.
  claim uses_in(result) == uses_in(trace.events)
  claim every_use_is_live(result)

  var is_made = List.filled(idle.all_changes(trace).size, false)
  for change in changes { is_made[change.index()] = true }

  moves = trace.blocks.map(block => Moves {
    alloc: is_made[idle.change_before(trace, block).index()],
    free: is_made[idle.change_after(trace, block).index()],
  })

  move_events(trace, moves)
}

// Which of a block's events are made by a line that changes.
data Moves { alloc: Bool, free: Bool }

// Whether the block should have been allocated before `time`, and has a use still to come.
spec fn is_needed(block: Block, moved: Moves, time: Int) -> Bool {
  block.uses is some(uses)
    and (if moved.alloc { uses.first } else { block.allocated }) < time <= uses.last
}

fn move_events(trace: Trace, moves: [Moves]) -> List<Event> {
  require moves.size == trace.blocks.size
  claim uses_in(result) == uses_in(trace.events)
  claim every_use_is_live(result)

  var events = List<Event>()
  for time, event in trace.events {
    invariant uses_in(events) == uses_in(trace.events[..time])
    invariant every_use_is_live(events)
    invariant every id, each_block in trace.blocks {
      if is_needed(each_block, moves[id], time) { is_live(events, id) }
    }

    moved = moves[event.block]
    if not moved.alloc and not moved.free {
      events.push(event)
      continue
    }

    block = trace.blocks[event.block]
    uses = block.uses else {
      // A block that's allocated on first use, and never used, isn't allocated or freed.
      if not moved.alloc { events.push(event) }
      continue
    }

    match event.action {
      :alloc => if not moved.alloc { events.push(event) }
      :free => if not moved.free { events.push(event) }
      :use => {
        if moved.alloc and time == uses.first {
          events.push(Event { ..event, action: :alloc, line: trace.line_at(block.allocated) })
        }

        events.push(event)
        if moved.free and time == uses.last {
          line = trace.line_at(block.freed else uses.last)
          events.push(Event { ..event, action: :free, line })
        }
      }
    }
  }

  events
}
