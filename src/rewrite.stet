// The events that the traced program would have if some changes were made.
//
// This moves events and knows nothing of stretches or the curve, so that replaying what it returns
// is a separate check on a plan.
import ./idle { Change }
import ./trace { Event, Trace }

pub fn apply(trace: Trace, changes: [Change]) -> List<Event> {
  var is_made = List.filled(idle.all_changes(trace).size, false)
  for change in changes { is_made[change.index()] = true }

  moves = trace.blocks.map(block => Moves {
    alloc: is_made[idle.change_before(trace, block).index()],
    free: is_made[idle.change_after(trace, block).index()],
  })

  move_events(trace, moves)
}

// Which of a block's events are made by a line that changes.
data Moves { alloc: Bool, free: Bool }

fn move_events(trace: Trace, moves: [Moves]) -> List<Event> {
  var events = List<Event>()
  for time, event in trace.events {
    moved = moves[event.block]
    if not moved.alloc and not moved.free {
      events.push(event)
      continue
    }

    block = trace.blocks[event.block]
    uses = block.uses else {
      // A block that's allocated on first use, and never used, isn't allocated or freed.
      if not moved.alloc { events.push(event) }
      continue
    }

    match event.action {
      :alloc => if not moved.alloc { events.push(event) }
      :free => if not moved.free { events.push(event) }
      :use => {
        if moved.alloc and time == uses.first {
          events.push(Event { ..event, action: :alloc, line: trace.line_at(block.allocated) })
        }

        events.push(event)
        if moved.free and time == uses.last {
          line = trace.line_at(block.freed else uses.last)
          events.push(Event { ..event, action: :free, line })
        }
      }
    }
  }

  events
}
