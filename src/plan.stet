// Chooses changes greedily, one step at a time.
part proofs/plan

import ./change { Change }
import ./curve { Curve, Peak }
import ./idle { Group, Totals }
import ./meaning {
  area_saved, bytes_held, bytes_saved, has_every_change, idle_length, peak_with, size_held,
}
import ./profile { Span, bytes_in }
import ./trace { Block, Time, Trace }

// A change, and the peak that takes over once it and all earlier ones are made.
pub data Step { change: Change, totals: Totals, peak: Peak }

pub data Plan {
  start: Peak,
  steps: List<Step>,
  lowest: Int,  // the peak if every possible change were made
}

pub fn Plan.final_peak(self) -> Peak { @steps.last()?.peak else @start }

pub fn Plan.peak_before(self, step: Int) -> Peak {
  if step == 0 { @start } else { @steps[step - 1].peak }
}

pub spec fn changes_in(steps: [Step]) -> [Change] { steps.map(step => step.change) }

// Whether this is the peak with these changes, at the first time that the curve reaches it.
pub spec fn is_peak_with(peak: Peak, trace: Trace, changes: [Change]) -> Bool {
  peak.bytes == peak_with(trace, changes)
    and bytes_held(trace, changes, peak.time) == peak.bytes
    and every time in 0..peak.time { bytes_held(trace, changes, time) < peak.bytes }
}

// Whether a step is a change that hasn't been made yet, with its true totals and peak.
pub spec fn is_step_after(step: Step, trace: Trace, made: [Change]) -> Bool {
  not made.has(step.change)
    and idle.are_totals_of(step.totals, trace, step.change, trace.blocks)
    and is_peak_with(step.peak, trace, made + [step.change])
}

// Whether no other change would leave a lower peak. If this one lowers the peak, it has the largest
// area of those that tie. Otherwise it has the largest of those that are idle at the peak's place.
pub spec fn is_best_change(change: Change, trace: Trace, made: [Change]) -> Bool {
  left = peak_with(trace, made + [change])
  if left >= peak_with(trace, made) {
    return no_change_gains(trace, made) and every peak: Peak {
      if is_peak_with(peak, trace, made) { is_largest_idle_at(peak.time, change, trace, made) }
    }
  }

  every other: Change {
    left <= peak_with(trace, made + [other])
      and if left == peak_with(trace, made + [other]) and not made.has(other) {
        area_saved(trace, change, trace.blocks) >= area_saved(trace, other, trace.blocks)
      }
  }
}

// Whether a change has idle bytes at a time, and the largest area of those left that do.
pub spec fn is_largest_idle_at(time: Int, change: Change, trace: Trace, made: [Change]) -> Bool {
  bytes_saved(trace, change, trace.blocks, time) > 0 and every other: Change {
    if bytes_saved(trace, other, trace.blocks, time) > 0 and not made.has(other) {
      area_saved(trace, change, trace.blocks) >= area_saved(trace, other, trace.blocks)
    }
  }
}

pub spec fn no_change_gains(trace: Trace, made: [Change]) -> Bool {
  every other: Change { peak_with(trace, made + [other]) >= peak_with(trace, made) }
}

pub spec fn last_change_gains(trace: Trace, made: [Change]) -> Bool {
  made.is_empty() or peak_with(trace, made) < peak_with(trace, made[..made.size - 1])
}

// Whether this is the peak once every change is made, which no other changes could beat.
pub spec fn is_lowest_peak(bytes: Int, trace: Trace) -> Bool {
  every changes: List<Change> {
    bytes <= peak_with(trace, changes)
      and if has_every_change(trace, changes) { bytes == peak_with(trace, changes) }
  }
}

pub fn choose(trace: Trace, max_changes: Size) -> Plan {
  claim result.steps.size <= max_changes
  claim every later in 0..result.steps.size {
    every earlier in 0..later { result.steps[earlier].change != result.steps[later].change }
  }

  claim is_peak_with(result.start, trace, [])
  claim every at, step in result.steps {
    is_step_after(step, trace, changes_in(result.steps[..at]))
  }

  claim every at, step in result.steps {
    is_best_change(step.change, trace, changes_in(result.steps[..at]))
  }

  // A plan ends with a gain, and is only short of its limit if one more change wouldn't help.
  claim last_change_gains(trace, changes_in(result.steps))
  claim result.steps.size == max_changes or no_change_gains(trace, changes_in(result.steps))
  claim is_lowest_peak(result.lowest, trace)

  lowest = lowest_peak(trace)
  var curve = Curve(levels(trace, :held))
  var groups = idle.find_groups(trace)
  start = curve.peak()
  proof top_is_the_peak(curve, trace, [])

  // A step that gains nothing may clear the way for one that does, as when two moments tie for the
  // peak. So the search goes on past it, and it's dropped only if no later step gains.
  var steps = List<Step>(), useful_steps: Size = 0
  while steps.size < max_changes and curve.top > lowest {
    invariant is_curve_with(curve, trace, changes_in(steps))

    // A change that's been made has no group left, so it can't be chosen again.
    invariant are_groups_left(groups, trace, changes_in(steps))
    invariant every at, step in steps { is_step_after(step, trace, changes_in(steps[..at])) }
    invariant has_every_group(groups, trace, changes_in(steps))
    invariant every at, step in steps {
      is_best_change(step.change, trace, changes_in(steps[..at]))
    }

    // The useful steps end with a gain.
    invariant last_change_gains(trace, changes_in(steps[..useful_steps]))

    // The step after them was the best change, and it gained nothing.
    invariant useful_steps == steps.size
      or no_change_gains(trace, changes_in(steps[..useful_steps]))

    spec made = changes_in(steps)
    peak = curve.peak()
    proof some_group_is_idle(lowest, trace, made, groups, peak.time)
    best = best_group(curve, groups, peak)
    proof best_group_is_best_change(curve, trace, made, groups, peak, best)

    // Without this step, the proof is a long search.
    proof other_groups_are_left(groups, trace, made, best)
    group = groups.remove(best)
    curve.lower(group.savings)
    prove every time in 0..curve.size() {
      curve.level(time) == bytes_held(trace, made + [group.change], time)
    } by {
      one_more_change(trace, made, group.change, time)
    }

    proof top_is_the_peak(curve, trace, made + [group.change])
    steps.push(Step { change: group.change, totals: group.totals, peak: curve.peak() })
    if curve.top < peak.bytes { useful_steps = steps.size }
  }

  prove if curve.top <= lowest { no_change_gains(trace, changes_in(steps)) } by {
    nothing_gains_at_the_lowest(lowest, trace, changes_in(steps))
  }

  steps.truncate(useful_steps)
  Plan { start, steps, lowest }
}

fn lowest_peak(trace: Trace) -> Int {
  claim is_most_needed(result, trace) and is_lowest_peak(result, trace)

  curve = Curve(levels(trace, :needed))
  proof curve.top_is_a_level()
  prove every changes: List<Change> {
    curve.top <= peak_with(trace, changes)
      and if has_every_change(trace, changes) { curve.top == peak_with(trace, changes) }
  } by {
    most_needed_is_lowest(curve.top, trace, changes)
  }

  curve.top
}

spec fn top_left_by(group: Group, curve: Curve) -> Int {
  curve.top_without(group.savings, curve.size())
}

spec fn is_idle_at(group: Group, time: Int) -> Bool { bytes_in(group.savings.runs, time) > 0 }

// Whether a group is idle at the peak's place, no other would leave a lower top, and none that's
// idle there would leave an equal one and save more area.
spec fn is_best_of(best: Group, groups: [Group], curve: Curve, place: Int) -> Bool {
  is_idle_at(best, place) and every other in groups {
    top_left_by(best, curve) <= top_left_by(other, curve)
      and if top_left_by(best, curve) == top_left_by(other, curve) and is_idle_at(other, place) {
        best.totals.area >= other.totals.area
      }
  }
}

// Returns the position of the first group that leaves the lowest top, of those with idle bytes at
// the peak's place. No other group could lower the top.
fn best_group(curve: Curve, groups: [Group], peak: Peak) -> Int {
  proved require peak.time < curve.size() and peak.bytes == curve.level(peak.time) == curve.top
  proved require any group in groups { is_idle_at(group, peak.time) }
  proved require idle.largest_first(groups)
  claim 0 <= result < groups.size and is_best_of(groups[result], groups, curve, peak.time)

  // Starting above the peak lets a group win even if it gains nothing.
  var best = 0, best_top = peak.bytes + 1
  for at, group in groups {
    invariant if best_top > peak.bytes {
      every i in 0..at { not is_idle_at(groups[i], peak.time) }
    } else {
      best < at
        and top_left_by(groups[best], curve) == best_top
        and is_best_of(groups[best], groups[..at], curve, peak.time)
    }

    // A change can't gain more than it saves at the peak, which rules most out with no tree walk.
    idle_bytes = group.savings.bytes_at(peak.time)
    if idle_bytes == 0 or peak.bytes - idle_bytes >= best_top { continue }

    top = curve.top_after(group.savings)
    if top < best_top { (best, best_top) = (at, top) }
  }

  best
}

// A block's life as it was recorded, or without its idle stretches.
type Life = held | needed

fn Life.span(self, block: Block, end: Time) -> Span? {
  held = idle.held(block, end)
  if self is :held { return held }
  if block.uses is none { return none }
  Span {
    from: idle.stretch_before(block, end)?.until else held.from,
    until: idle.stretch_after(block, end)?.from else held.until,
  }
}

// Returns the live bytes at each time through the trace's end, if blocks had this life.
fn levels(trace: Trace, life: Life) -> List<Int> {
  claim result.size == trace.events.size + 1
  claim every time, bytes in result { bytes == bytes_during(trace, life, trace.blocks, time) }

  var result = List.filled(trace.events.size + 2, 0)
  for id, block in trace.blocks {
    invariant every time in 0..=trace.events.size {
      result[..time + 1].sum() == bytes_during(trace, life, trace.blocks[..id], time)
    }

    span = life.span(block, trace.end()) else continue
    result[span.from] += block.size
    result[span.until] -= block.size

    // The bytes that a realloc keeps in place count once, as its new block's.
    if trace.replacement_in_place(block) is some(replacement) {
      kept = min(block.size, replacement.size)
      result[replacement.allocated] -= kept
      result[replacement.allocated + 1] += kept
    }
  }

  spec rises = result
  _ = result.pop()
  for time in 1..result.size {
    invariant every i, bytes in result {
      bytes == if i < time { rises[..i + 1].sum() } else { rises[i] }
    }

    result[time] += result[time - 1]
  }

  result
}
