// The live bytes at each time, in a range tree that finds the peak and subtracts whole profiles.
//
// Each node covers a range of times, and splits it in the middle. It stores only its *tilt*: the
// top of its right half minus the top of its left half. A walk down from the root works out each
// node's top from its parent's. So lowering all of a node's range changes nothing inside it, and
// there are no pending updates to push down. No two nodes split at the same time, which makes that
// time the node's index, and the whole tree is no larger than the plain list of levels.
import ./profile { Profile, Run }
import ./trace { Time }

pub data Peak { bytes: Int, time: Time }

pub type Curve { tilts: List<Int>, pub readonly top: Int }

pub fn Curve.new(levels: [Int]) -> Curve {
  require levels.size > 0

  var tilts = List.filled(levels.size, 0)
  top = build(edit tilts, levels, 0, levels.size)
  Curve { tilts, top }
}

// Returns the top, and the first time at which it's reached.
pub fn Curve.peak(self) -> Peak {
  var from = 0, until = @tilts.size
  while until - from > 1 {
    middle = middle_of(from, until)
    if @tilts[middle] > 0 { from = middle } else { until = middle }
  }

  Peak { bytes: @top, time: Time(from) }
}

// Subtracts the savings, which have to cover the same times as the curve.
pub fn Curve.lower(edit self, savings: Profile) {
  @top = lower_node(edit @tilts, 0, @tilts.size, @top, savings.runs)
}

// Returns what the top would be after `lower`. The savings can't be negative.
pub fn Curve.top_after(self, savings: Profile) -> Int {
  top_after_node(@tilts, 0, @tilts.size, @top, savings.runs, Int.min_value())
}

fn middle_of(from: Int, until: Int) -> Int { from + (until - from) / 2 }

fn left_top(top: Int, tilt: Int) -> Int { top - max(tilt, 0) }

fn right_top(top: Int, tilt: Int) -> Int { top + min(tilt, 0) }

// Returns the runs that have times before `middle`, and those that have times from `middle` on.
// One run may be in both.
fn split_runs(runs: [Run], middle: Int) -> ([Run], [Run]) {
  at = runs.partition_point(run => run.until <= middle)
  (runs[..at + Int(runs[at].from < middle)], runs[at..])
}

// Sets the tilts within a node, and returns its top.
fn build(edit tilts: [Int], levels: [Int], from: Int, until: Int) -> Int {
  if until - from == 1 { return levels[from] }

  middle = middle_of(from, until)
  left = build(edit tilts, levels, from, middle)
  right = build(edit tilts, levels, middle, until)
  tilts[middle] = right - left
  max(left, right)
}

// Subtracts the runs that overlap a node, and returns its new top. Taking them all down the tree
// together visits each node at most once, however many runs there are.
fn lower_node(edit tilts: [Int], from: Int, until: Int, top: Int, runs: [Run]) -> Int {
  if runs.size == 1 { return top - runs[0].bytes }

  middle = middle_of(from, until)
  tilt = tilts[middle]
  (left_runs, right_runs) = split_runs(runs, middle)
  left = lower_node(edit tilts, from, middle, left_top(top, tilt), left_runs)
  right = lower_node(edit tilts, middle, until, right_top(top, tilt), right_runs)
  tilts[middle] = right - left
  max(left, right)
}

// Returns what `lower_node` would, or `found` if that's higher. It looks at the higher half first,
// since the other can then often be skipped.
fn top_after_node(tilts: [Int], from: Int, until: Int, top: Int, runs: [Run], found: Int) -> Int {
  if top <= found { return found }
  if runs.size == 1 { return max(found, top - runs[0].bytes) }

  middle = middle_of(from, until)
  tilt = tilts[middle]
  (left_runs, right_runs) = split_runs(runs, middle)
  if tilt > 0 {
    right = top_after_node(tilts, middle, until, top, right_runs, found)
    top_after_node(tilts, from, middle, left_top(top, tilt), left_runs, right)
  } else {
    left = top_after_node(tilts, from, middle, top, left_runs, found)
    top_after_node(tilts, middle, until, right_top(top, tilt), right_runs, left)
  }
}
