// The terms and lemmas of the rewrite's proofs.
part of rewrite

// Where a block should stand once the recorded events before `time` have been rewritten.
spec fn stage_before(block: Block, moved: Moves, time: Int) -> Stage {
  if moved.alloc and not (block.uses is some(uses) and uses.first < time) { return :unallocated }
  if time <= block.allocated { return :unallocated }
  if moved.free and block.uses is some(uses) and uses.last < time { return :freed }
  if block.freed is some(freed) and freed < time { :freed } else { :live }
}

// The same, once the allocations that move to that time have been made too.
spec fn stage_at(block: Block, moved: Moves, time: Int) -> Stage {
  if moved.alloc and block.uses is some(uses) and uses.first == time { return :live }
  stage_before(block, moved, time)
}

spec fn is_rewritten_until(trace: Trace, moves: [Moves], events: [Event], time: Int) -> Bool {
  moves.size == trace.blocks.size and every id, block in trace.blocks {
    stage(trace, events, id) == stage_before(block, moves[id], time)
  }
}

spec fn is_rewritten_at(trace: Trace, moves: [Moves], events: [Event], time: Int) -> Bool {
  moves.size == trace.blocks.size and every id, block in trace.blocks {
    stage(trace, events, id) == stage_at(block, moves[id], time)
  }
}

spec fn names(list: [BlockId], block: Int) -> Bool {
  any id in list { id == block }
}

// Whether the event at a time is a use of just these blocks.
spec fn are_used_at(trace: Trace, time: Int, used: [BlockId]) -> Bool {
  0 <= time < trace.events.size and match trace.events[time].action {
    :alloc(_) | :free(_) => false
    :use(id) => used == [id]
    :use_list(list) => used == trace.lists[list]
    :realloc(at) => used == [trace.reallocs[at].ended, trace.reallocs[at].started]
  }
}

// The live bytes of the blocks whose ids are below a count.
spec fn live_bytes_below(trace: Trace, events: [Event], count: Int) -> Int {
  if count <= 0 { return 0 }
  live_bytes_below(trace, events, count - 1)
    + if stage(trace, events, count - 1) is :live { size_of(trace, count - 1) } else { 0 }
}

proof fn nothing_is_live_at_first(trace: Trace, events: [Event], count: Int) {
  require events.is_empty()
  claim live_bytes_below(trace, events, count) == 0
}

proof fn one_more_event(trace: Trace, events: [Event], count: Int) {
  require events.size > 0 and makes_sense(trace, events)
  require count >= 0

  spec before = live_bytes_below(trace, events[..events.size - 1], count)
  claim live_bytes_below(trace, events, count)
    == before + match events[events.size - 1].action {
      :alloc(id) => size_below(trace, id, count)
      :use(_) | :use_list(_) => 0
      :realloc(at) => size_below(trace, trace.reallocs[at].started, count)
        - size_below(trace, trace.reallocs[at].ended, count)
      :free(id) => -size_below(trace, id, count)
    }

  if count > 0 { one_more_event(trace, events, count - 1) }
}

spec fn size_below(trace: Trace, id: Int, count: Int) -> Int {
  if id < count { size_of(trace, id) } else { 0 }
}

proof fn live_bytes_are_those_of_live_blocks(trace: Trace, events: [Event]) {
  require makes_sense(trace, events)
  claim live_bytes(trace, events) == live_bytes_below(trace, events, trace.blocks.size)

  if events.is_empty() {
    nothing_is_live_at_first(trace, events, trace.blocks.size)
  } else {
    live_bytes_are_those_of_live_blocks(trace, events[..events.size - 1])
    one_more_event(trace, events, trace.blocks.size)
  }
}

spec fn size_at(trace: Trace, changes: [Change], block: Block, time: Int) -> Int {
  if stage_at(block, moves_of(trace, changes, block), time) is :live { block.size } else { 0 }
}

proof fn live_bytes_at(
  trace: Trace,
  changes: [Change],
  moves: [Moves],
  events: [Event],
  time: Int,
  count: Int,
) {
  require are_moves_of(moves, trace, changes) and is_rewritten_at(trace, moves, events, time)
  require 0 <= count <= trace.blocks.size
  claim live_bytes_below(trace, events, count)
    == trace.blocks[..count].sum(block => size_at(trace, changes, block, time))

  if count > 0 {
    live_bytes_at(trace, changes, moves, events, time, count - 1)
  }
}

// What's held at an event is what's live just before it, apart from the blocks that it starts or
// ends.
proof fn held_at_event(
  trace: Trace,
  changes: [Change],
  moves: [Moves],
  events: [Event],
  time: Int,
) {
  require 0 <= time < trace.events.size and are_moves_of(moves, trace, changes)
  require makes_sense(trace, events) and is_rewritten_at(trace, moves, events, time)

  spec event = trace.events[time]
  claim bytes_held(trace, changes, time)
    == live_bytes(trace, events) + match event.action {
      :alloc(id) => if moves[id].alloc { 0 } else { size_of(trace, id) }
      :realloc(_) => rise(trace, event) + passing_bytes(trace, event)
      else => 0
    }

  live_bytes_are_those_of_live_blocks(trace, events)
  live_bytes_at(trace, changes, moves, events, time, trace.blocks.size)
  match event.action {
    :alloc(id) => sum_differs_at(
      trace.blocks,
      id,
      block => size_at(trace, changes, block, time),
      block => size_held(trace, changes, block, time),
    )
    :realloc(at) => {
      sum_differs_at(
        trace.blocks,
        trace.reallocs[at].started,
        block => size_at(trace, changes, block, time),
        block => if is_held(trace, changes, block, time) { block.size } else { 0 },
      )
      sum_differs_at(
        trace.blocks,
        trace.reallocs[at].ended,
        block => if is_held(trace, changes, block, time) { block.size } else { 0 },
        block => size_held(trace, changes, block, time),
      )
    }
    else => sum_same(
      trace.blocks,
      block => size_at(trace, changes, block, time),
      block => size_held(trace, changes, block, time),
    )
  }
}

// No allocation moves to an event that isn't a use.
proof fn held_at_alloc_or_free(
  trace: Trace,
  changes: [Change],
  moves: [Moves],
  events: [Event],
  time: Int,
) {
  require 0 <= time < trace.events.size and are_moves_of(moves, trace, changes)
  require makes_sense(trace, events) and is_rewritten_until(trace, moves, events, time)
  claim match trace.events[time].action {
    :alloc(id) => bytes_held(trace, changes, time)
      == live_bytes(trace, events) + if moves[id].alloc { 0 } else { size_of(trace, id) }
    :free(_) => bytes_held(trace, changes, time) == live_bytes(trace, events)
    else => true
  }

  if trace.events[time].action is :alloc(_) | :free(_) {
    held_at_event(trace, changes, moves, events, time)
  }
}
