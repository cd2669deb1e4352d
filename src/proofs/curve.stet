// The terms and lemmas of the range tree's proofs.
part of curve

// How far the level at a time is below the top of a node that covers it.
spec fn depth(tilts: [Int], from: Int, until: Int, time: Int) -> Int {
  decreases until - from
  claim result >= 0

  if from < 0 or until > tilts.size or until - from <= 1 { return 0 }
  middle = from + (until - from) / 2
  if time < middle {
    max(tilts[middle], 0) + depth(tilts, from, middle, time)
  } else {
    max(-tilts[middle], 0) + depth(tilts, middle, until, time)
  }
}

// The level at a time in a node, once the runs are subtracted.
spec fn level_left(tilts: [Int], from: Int, until: Int, top: Int, runs: [Run], time: Int) -> Int {
  top - depth(tilts, from, until, time) - bytes_in(runs, time)
}

// A node and those below it own the tilts strictly between its ends.
spec fn same_outside(a: [Int], b: [Int], from: Int, until: Int) -> Bool {
  a.size == b.size and every i in 0..a.size { from < i < until or a[i] == b[i] }
}

proof fn same_depths(a: [Int], b: [Int], from: Int, until: Int) {
  require 0 <= from < until <= a.size and a.size == b.size
  require every i in from + 1..until { a[i] == b[i] }
  decreases until - from
  claim every time in from..until { depth(a, from, until, time) == depth(b, from, until, time) }

  if until - from > 1 {
    middle = from + (until - from) / 2
    same_depths(a, b, from, middle)
    same_depths(a, b, middle, until)
  }
}

proof fn top_is_reached(tilts: [Int], from: Int, until: Int) {
  require 0 <= from < until <= tilts.size
  decreases until - from
  claim any time in from..until { depth(tilts, from, until, time) == 0 }

  if until - from > 1 {
    middle = from + (until - from) / 2
    top_is_reached(tilts, from, middle)
    top_is_reached(tilts, middle, until)
  }
}

proof fn later_runs_dont_matter(runs: [Run], count: Int, time: Int) {
  require 0 < count <= runs.size and time < runs[count - 1].until
  claim bytes_in(runs[..count], time) == bytes_in(runs, time)

  if count > 1 { later_runs_dont_matter(runs[1..], count - 1, time) }
}
