// Chooses changes greedily, one step at a time.
import ./curve { Curve, Peak }
import ./idle { Change, Group, Totals }
import ./profile { Span }
import ./trace { Block, Trace }

// A change, and the peak that takes over once it and all earlier ones are made.
pub data Step { change: Change, totals: Totals, peak: Peak }

pub data Plan {
  start: Peak,
  steps: List<Step>,
  lowest: Int,  // the peak if every possible change were made
}

pub fn Plan.final_peak(self) -> Peak { @steps.last()?.peak else @start }

pub fn choose(trace: Trace, max_changes: Size) -> Plan {
  claim result.steps.size <= max_changes

  lowest = Curve(levels(trace, in_use)).top
  var curve = Curve(levels(trace, block => idle.held(block, trace.end())))
  var groups = idle.find_groups(trace)
  start = curve.peak()

  // A step that gains nothing may clear the way for one that does, as when two moments tie for the
  // peak. So the search goes on past it, and it's dropped only if no later step gains.
  var steps = List<Step>(), useful_steps: Size = 0
  while steps.size < max_changes and curve.top > lowest {
    top = curve.top
    group = groups.remove(best_group(curve, groups))
    curve.lower(group.savings)
    steps.push(Step { change: group.change, totals: group.totals, peak: curve.peak() })
    if curve.top < top { useful_steps = steps.size }
  }

  steps.truncate(useful_steps)
  Plan { start, steps, lowest }
}

spec fn top_left_by(group: Group, curve: Curve) -> Int {
  curve.top_without(group.savings, curve.size())
}

// Returns the position of the first group that leaves the lowest top.
fn best_group(curve: Curve, groups: [Group]) -> Int {
  require groups.size > 0
  proved require idle.largest_first(groups)
  claim 0 <= result < groups.size

  // No other group would leave a lower top, or an equal one and save more area.
  claim every other in groups {
    top_left_by(groups[result], curve) <= top_left_by(other, curve)
      and if top_left_by(groups[result], curve) == top_left_by(other, curve) {
        groups[result].totals.area >= other.totals.area
      }
  }

  peak = curve.peak()
  var best = 0, best_top = peak.bytes
  for at, group in groups {
    invariant top_left_by(groups[best], curve) <= best_top
    invariant every i in 0..at { top_left_by(groups[i], curve) >= best_top }

    // A change can't gain more than it saves at the peak, which rules most out with no tree walk.
    if peak.bytes - group.savings.bytes_at(peak.time) >= best_top { continue }

    top = curve.top_after(group.savings)
    if top < best_top { (best, best_top) = (at, top) }
  }

  best
}

fn in_use(block: Block) -> Span? {
  uses = try block.uses
  Span { from: uses.first, until: uses.last + 1 }
}

// Returns the live bytes at each time through the trace's end, if blocks lived for these spans.
fn levels(trace: Trace, life: fn(Block) -> Span?) -> List<Int> {
  var result = List.filled(trace.events.size + 2, 0)
  for block in trace.blocks {
    span = life(block) else continue
    result[span.from] += block.size
    result[span.until] -= block.size
  }

  _ = result.pop()
  for time in 1..result.size { result[time] += result[time - 1] }
  result
}
