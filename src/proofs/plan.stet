// The terms and lemmas of the plan's proofs.
part of plan

spec fn size_during(trace: Trace, life: Life, block: Block, time: Int) -> Int {
  match life {
    :held => size_held(trace, [], block, time)
    :in_use => if block.uses is some(uses) and uses.first <= time <= uses.last {
      block.size
    } else {
      0
    }
  }
}

spec fn bytes_during(trace: Trace, life: Life, blocks: [Block], time: Int) -> Int {
  blocks.sum(block => size_during(trace, life, block, time))
}

// Whether this is the memory curve once these changes are made.
spec fn is_curve_with(curve: Curve, trace: Trace, changes: [Change]) -> Bool {
  curve.size() == trace.events.size + 1
    and every time in 0..curve.size() { curve.level(time) == level(trace, changes, time) }
}

proof fn one_more_change(trace: Trace, made: [Change], change: Change, time: Int) {
  claim level(trace, made + [change], time)
    == level(trace, made, time)
      - if made.has(change) { 0 } else { bytes_saved(trace, change, trace.blocks, time) }
}

// The curve is never below what's held, and where it's above, that much is held at the next event
// or was at the one before.
proof fn curve_follows_held(trace: Trace, changes: [Change], time: Int) {
  require 0 <= time <= trace.events.size
  claim bytes_held(trace, changes, time) <= level(trace, changes, time)
  claim level(trace, changes, time) <= peak_with(trace, changes)

  sum_le(
    trace.blocks,
    block => size_held(trace, changes, block, time),
    block => size_on_curve(trace, changes, block, time),
  )
  if trace.events.size == 0 { return }
  near = if time == trace.events.size {
    time - 1
  } else if trace.events[time].action is :free {
    time - 1
  } else if trace.events[time].action is :alloc
      and time + 1 < trace.events.size
      and trace.blocks[trace.events[time].block].uses is some(uses)
      and uses.first == time + 1 {
    time + 1
  } else {
    time
  }

  sum_le(
    trace.blocks,
    block => size_on_curve(trace, changes, block, time),
    block => size_held(trace, changes, block, near),
  )
}

proof fn top_is_the_peak(curve: Curve, trace: Trace, changes: [Change]) {
  require is_curve_with(curve, trace, changes)
  claim curve.top == peak_with(trace, changes)

  curve.top_is_a_level()
  prove every time in 0..curve.size() {
    bytes_held(trace, changes, time) <= curve.level(time) <= peak_with(trace, changes)
  } by {
    curve_follows_held(trace, changes, time)
  }
}

proof fn curve_starts_as_recorded(trace: Trace) {
  claim every time in 0..=trace.events.size {
    level(trace, [], time) == bytes_during(trace, :held, trace.blocks, time)
  }
}

// Whether these are the groups of changes that haven't been made.
spec fn are_groups_left(groups: [Group], trace: Trace, made: [Change]) -> Bool {
  idle.have_different_changes(groups) and every group in groups {
    idle.is_group_of(group, trace) and not made.has(group.change)
  }
}
