// The terms and lemmas of the plan's proofs.
part of plan

// A block is needed while even its own two changes would leave it held.
spec fn size_during(trace: Trace, life: Life, block: Block, time: Int) -> Int {
  match life {
    :held => size_held(trace, [], block, time)
    :needed => {
      changes = [meaning.alloc_change(trace, block), meaning.free_change(trace, block)]
      size_held(trace, changes, block, time)
    }
  }
}

spec fn bytes_during(trace: Trace, life: Life, blocks: [Block], time: Int) -> Int {
  blocks.sum(block => size_during(trace, life, block, time))
}

// Whether this is the memory curve once these changes are made.
spec fn is_curve_with(curve: Curve, trace: Trace, changes: [Change]) -> Bool {
  curve.size() == trace.events.size + 1
    and every time in 0..curve.size() { curve.level(time) == bytes_held(trace, changes, time) }
}

proof fn one_more_change(trace: Trace, made: [Change], change: Change, time: Int) {
  claim bytes_held(trace, made + [change], time)
    == bytes_held(trace, made, time)
      - if made.has(change) { 0 } else { bytes_saved(trace, change, trace.blocks, time) }
}

// The curve goes on for one time after the last event, where it can't rise.
proof fn curve_is_within_peak(trace: Trace, changes: [Change], time: Int) {
  require 0 <= time <= trace.events.size
  claim bytes_held(trace, changes, time) <= peak_with(trace, changes)

  // No block holds more then than it did at the last event.
  if time == trace.events.size {
    sum_le(
      trace.blocks,
      block => size_held(trace, changes, block, time),
      block => size_held(trace, changes, block, time - 1),
    )
  }
}

proof fn top_is_the_peak(curve: Curve, trace: Trace, changes: [Change]) {
  require is_curve_with(curve, trace, changes)
  claim curve.top == peak_with(trace, changes)

  curve.top_is_a_level()
  prove every time in 0..curve.size() { curve.level(time) <= peak_with(trace, changes) } by {
    curve_is_within_peak(trace, changes, time)
  }
}

// Whether these are the groups of changes that haven't been made.
spec fn are_groups_left(groups: [Group], trace: Trace, made: [Change]) -> Bool {
  idle.have_different_changes(groups) and every group in groups {
    idle.is_group_of(group, trace) and group.totals.area > 0 and not made.has(group.change)
  }
}

spec fn has_every_group(groups: [Group], trace: Trace, made: [Change]) -> Bool {
  every change: Change {
    made.has(change)
      or area_saved(trace, change, trace.blocks) <= 0
      or any group in groups { group.change == change }
  }
}

proof fn other_groups_are_left(groups: [Group], trace: Trace, made: [Change], at: Int) {
  require 0 <= at < groups.size and are_groups_left(groups, trace, made)
  claim are_groups_left(groups.without(at), trace, made + [groups[at].change])
}

proof fn no_area_no_savings(trace: Trace, change: Change, blocks: [Block], time: Int) {
  require every block in blocks { idle_length(trace, change, block) >= 0 }
  claim area_saved(trace, change, blocks) >= 0
  claim if area_saved(trace, change, blocks) == 0 { bytes_saved(trace, change, blocks, time) == 0 }

  if blocks.size > 0 {
    no_area_no_savings(trace, change, blocks[..blocks.size - 1], time)
  }
}

// A change that's been made, or saves no area, doesn't lower the peak.
proof fn no_group_no_gain(trace: Trace, made: [Change], change: Change) {
  require made.has(change) or area_saved(trace, change, trace.blocks) <= 0
  claim peak_with(trace, made + [change]) >= peak_with(trace, made)

  prove every time in 0..=trace.events.size {
    bytes_held(trace, made + [change], time) >= bytes_held(trace, made, time)
  } by {
    no_area_no_savings(trace, change, trace.blocks, time)
  }
}

proof fn more_changes_never_raise_the_peak(trace: Trace, made: [Change], change: Change) {
  claim peak_with(trace, made + [change]) <= peak_with(trace, made)

  prove every time in 0..trace.events.size {
    bytes_held(trace, made + [change], time) <= bytes_held(trace, made, time)
  }
}

proof fn top_left_is_the_next_peak(curve: Curve, trace: Trace, made: [Change], group: Group) {
  require is_curve_with(curve, trace, made)
  require idle.is_group_of(group, trace) and not made.has(group.change)
  claim top_left_by(group, curve) == peak_with(trace, made + [group.change])

  changes = made + [group.change]
  prove every time in 0..curve.size() {
    bytes_held(trace, changes, time)
      == curve.level(time) - bytes_in(group.savings.runs, time)
      <= peak_with(trace, changes)
  } by {
    one_more_change(trace, made, group.change, time)
    curve_is_within_peak(trace, changes, time)
  }
}

proof fn nothing_idle_nothing_saved(trace: Trace, made: [Change], more: [Change], time: Int) {
  require every change: Change {
    made.has(change) or bytes_saved(trace, change, trace.blocks, time) <= 0
  }

  claim bytes_held(trace, made + more, time) >= bytes_held(trace, made, time)

  last = more.last() else return
  earlier = more[..more.size - 1]
  nothing_idle_nothing_saved(trace, made, earlier, time)
  one_more_change(trace, made + earlier, last, time)
}

proof fn idle_changes_have_groups(trace: Trace, made: [Change], groups: [Group], time: Int) {
  require 0 <= time <= trace.events.size
  require are_groups_left(groups, trace, made) and has_every_group(groups, trace, made)
  claim every change: Change {
    made.has(change)
      or bytes_saved(trace, change, trace.blocks, time) <= 0
      or any group in groups { group.change == change and is_idle_at(group, time) }
  }
}

// Making every change would lower a level that's above the lowest peak, so one of those that are
// left has idle bytes there.
proof fn some_group_is_idle(lowest: Int, trace: Trace, made: [Change], groups: [Group], time: Int) {
  require is_most_needed(lowest, trace)
  require 0 <= time <= trace.events.size and bytes_held(trace, made, time) > lowest
  require are_groups_left(groups, trace, made) and has_every_group(groups, trace, made)
  claim any group in groups { is_idle_at(group, time) }

  more = trace.blocks.map(block => meaning.alloc_change(trace, block))
    + trace.blocks.map(block => meaning.free_change(trace, block))
  most_needed_is_lowest(lowest, trace, made + more)
  curve_is_within_peak(trace, made + more, time)
  idle_changes_have_groups(trace, made, groups, time)
  if every group in groups { not is_idle_at(group, time) } {
    nothing_idle_nothing_saved(trace, made, more, time)
  }
}

// The best of the groups is the best of all changes, since those that have no group gain nothing.
proof fn best_group_is_best_change(
  curve: Curve,
  trace: Trace,
  made: [Change],
  groups: [Group],
  peak: Peak,
  best: Int,
) {
  require is_curve_with(curve, trace, made) and is_peak_with(peak, trace, made)
  require are_groups_left(groups, trace, made) and has_every_group(groups, trace, made)
  require 0 <= best < groups.size and is_best_of(groups[best], groups, curve, peak.time)
  claim is_best_change(groups[best].change, trace, made)

  chosen = groups[best].change
  idle_changes_have_groups(trace, made, groups, peak.time)
  more_changes_never_raise_the_peak(trace, made, chosen)
  prove every group in groups {
    top_left_by(group, curve) == peak_with(trace, made + [group.change])
  } by {
    top_left_is_the_next_peak(curve, trace, made, group)
  }

  prove every other: Change {
    if made.has(other) or area_saved(trace, other, trace.blocks) <= 0 {
      peak_with(trace, made + [other]) >= peak_with(trace, made)
    }
  } by {
    no_group_no_gain(trace, made, other)
  }
}

spec fn is_most_needed(bytes: Int, trace: Trace) -> Bool {
  (every time in 0..=trace.events.size {
    bytes_during(trace, :needed, trace.blocks, time) <= bytes
  })
    and any time in 0..=trace.events.size {
      bytes_during(trace, :needed, trace.blocks, time) == bytes
    }
}

// A block is always held while it's needed, and only then once every change is made.
proof fn most_needed_is_lowest(bytes: Int, trace: Trace, changes: [Change]) {
  require is_most_needed(bytes, trace)
  claim bytes <= peak_with(trace, changes)
  claim if has_every_change(trace, changes) { bytes == peak_with(trace, changes) }

  prove every time in 0..=trace.events.size {
    bytes_during(trace, :needed, trace.blocks, time)
      <= bytes_held(trace, changes, time)
      <= peak_with(trace, changes)
  } by {
    curve_is_within_peak(trace, changes, time)
  }

  if not has_every_change(trace, changes) { return }

  // With every change made, only the blocks that are needed are held.
  prove every time in 0..=trace.events.size {
    bytes_during(trace, :needed, trace.blocks, time) == bytes_held(trace, changes, time)
  }
}

proof fn nothing_gains_at_the_lowest(bytes: Int, trace: Trace, made: [Change]) {
  require is_most_needed(bytes, trace) and peak_with(trace, made) <= bytes
  claim no_change_gains(trace, made)

  prove every other: Change { bytes <= peak_with(trace, made + [other]) } by {
    most_needed_is_lowest(bytes, trace, made + [other])
  }
}
