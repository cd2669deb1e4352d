// The live bytes at each time, in a range tree that finds the peak and subtracts whole profiles.
//
// Each node covers a range of times, and splits it in the middle. It stores only its *tilt*: the
// top of its right half minus the top of its left half. A walk down from the root works out each
// node's top from its parent's. So lowering all of a node's range changes nothing inside it, and
// there are no pending updates to push down. No two nodes split at the same time, which makes that
// time the node's index, and the whole tree is no larger than the plain list of levels.
part proofs/curve

import ./profile { Profile, Run, bytes_in, covers }
import ./trace { Time }

pub data Peak { bytes: Int, time: Time }

pub type Curve { tilts: List<Int>, pub readonly top: Int }
  claim @tilts.size > 0

pub spec fn Curve.size(self) -> Int { @tilts.size }

// The live bytes at a time.
pub spec fn Curve.level(self, time: Int) -> Int {
  claim result <= @top

  @top - depth(@tilts, 0, @tilts.size, time)
}

pub proof fn Curve.top_is_a_level(self) {
  claim any time in 0..@size() { @level(time) == @top }

  top_is_reached(@tilts, 0, @tilts.size)
}

// The highest level before `until`, if the savings were subtracted from every level.
pub spec fn Curve.top_without(self, savings: Profile, until: Int) -> Int {
  require until > 0
  claim every time in 0..until { @level(time) - bytes_in(savings.runs, time) <= result }
  claim any time in 0..until { @level(time) - bytes_in(savings.runs, time) == result }

  last = @level(until - 1) - bytes_in(savings.runs, until - 1)
  if until == 1 { last } else { max(last, @top_without(savings, until - 1)) }
}

pub fn Curve.new(levels: [Int]) -> Curve {
  require levels.size > 0
  claim result.size() == levels.size
  claim every time, level in levels { result.level(time) == level }

  var tilts = List.filled(levels.size, 0)
  top = build(edit tilts, levels, 0, levels.size)
  Curve { tilts, top }
}

// Returns the top, and the first time at which it's reached.
pub fn Curve.peak(self) -> Peak {
  claim result.bytes == @top and result.time < @size() and @level(result.time) == @top
  claim every time in 0..result.time { @level(time) < @top }

  var from = 0, until = @tilts.size
  while until - from > 1 {
    invariant 0 <= from < until <= @tilts.size
    invariant every time in 0..from { depth(@tilts, 0, @tilts.size, time) > 0 }
    invariant every time in from..until {
      depth(@tilts, 0, @tilts.size, time) == depth(@tilts, from, until, time)
    }

    middle = middle_of(from, until)
    if @tilts[middle] > 0 { from = middle } else { until = middle }
  }

  Peak { bytes: @top, time: Time(from) }
}

pub fn Curve.lower(edit self, savings: Profile) {
  require savings.until == @tilts.size
  claim @size() == (old self).size()
  claim every time in 0..@size() {
    @level(time) == (old self).level(time) - bytes_in(savings.runs, time)
  }

  @top = lower_node(edit @tilts, 0, @tilts.size, @top, savings.runs)
}

// Returns what the top would be after `lower`.
pub fn Curve.top_after(self, savings: Profile) -> Int {
  require savings.until == @tilts.size
  claim result == @top_without(savings, @size())

  // The top can't be below what's left at the old peak.
  time = @peak().time
  top_after_node(@tilts, 0, @tilts.size, @top, savings.runs, @top - savings.bytes_at(time))
}

fn middle_of(from: Int, until: Int) -> Int { from + (until - from) / 2 }

fn left_top(top: Int, tilt: Int) -> Int { top - max(tilt, 0) }

fn right_top(top: Int, tilt: Int) -> Int { top + min(tilt, 0) }

// Returns the runs that have times before `middle`, and those that have times from `middle` on.
// One run may be in both.
fn split_runs(runs: [Run], from: Int, middle: Int, until: Int) -> ([Run], [Run]) {
  proved require from < middle < until and covers(runs, from, until)
  claim covers(result.0, from, middle) and covers(result.1, middle, until)
  claim every time in from..middle { bytes_in(result.0, time) == bytes_in(runs, time) }
  claim every time in middle..until { bytes_in(result.1, time) == bytes_in(runs, time) }

  at = runs.partition_point(run => run.until <= middle)
  left_size = at + Int(runs[at].from < middle)
  prove every time in from..middle {
    bytes_in(runs[..left_size], time) == bytes_in(runs, time)
  } by {
    later_runs_dont_matter(runs, left_size, time)
  }

  (runs[..left_size], runs[at..])
}

// Sets the tilts within a node, and returns its top.
fn build(edit tilts: [Int], levels: [Int], from: Int, until: Int) -> Int {
  proved require 0 <= from < until <= tilts.size and levels.size == tilts.size
  claim same_outside(tilts, old tilts, from, until)
  claim every time in from..until { result - depth(tilts, from, until, time) == levels[time] }

  if until - from == 1 { return levels[from] }

  middle = middle_of(from, until)
  left = build(edit tilts, levels, from, middle)
  spec after_left = tilts
  right = build(edit tilts, levels, middle, until)
  spec after_right = tilts
  tilts[middle] = right - left
  proof same_depths(tilts, after_left, from, middle)
  proof same_depths(tilts, after_right, middle, until)
  max(left, right)
}

// Subtracts the runs that overlap a node, and returns its new top. Taking them all down the tree
// together visits each node at most once, however many runs there are.
fn lower_node(edit tilts: [Int], from: Int, until: Int, top: Int, runs: [Run]) -> Int {
  proved require 0 <= from < until <= tilts.size and covers(runs, from, until)
  claim same_outside(tilts, old tilts, from, until)
  claim every time in from..until {
    result - depth(tilts, from, until, time) == level_left(old tilts, from, until, top, runs, time)
  }

  if runs.size == 1 { return top - runs[0].bytes }

  middle = middle_of(from, until)
  tilt = tilts[middle]
  (left_runs, right_runs) = split_runs(runs, from, middle, until)
  left = lower_node(edit tilts, from, middle, left_top(top, tilt), left_runs)
  spec after_left = tilts
  right = lower_node(edit tilts, middle, until, right_top(top, tilt), right_runs)
  spec after_right = tilts
  tilts[middle] = right - left
  proof same_depths(after_left, old tilts, middle, until)
  proof same_depths(tilts, after_left, from, middle)
  proof same_depths(tilts, after_right, middle, until)
  max(left, right)
}

// Returns what `lower_node` would, or `found` if that's higher. It looks at the higher half first,
// since the other can then often be skipped.
fn top_after_node(tilts: [Int], from: Int, until: Int, top: Int, runs: [Run], found: Int) -> Int {
  proved require 0 <= from < until <= tilts.size and covers(runs, from, until)
  claim result >= found
  claim every time in from..until { level_left(tilts, from, until, top, runs, time) <= result }
  claim result == found
    or any time in from..until { level_left(tilts, from, until, top, runs, time) == result }

  proof top_is_reached(tilts, from, until)
  if top <= found { return found }
  if runs.size == 1 { return max(found, top - runs[0].bytes) }

  middle = middle_of(from, until)
  tilt = tilts[middle]
  (left_runs, right_runs) = split_runs(runs, from, middle, until)
  if tilt > 0 {
    right = top_after_node(tilts, middle, until, top, right_runs, found)
    top_after_node(tilts, from, middle, left_top(top, tilt), left_runs, right)
  } else {
    left = top_after_node(tilts, from, middle, top, left_runs, found)
    top_after_node(tilts, middle, until, right_top(top, tilt), right_runs, left)
  }
}
