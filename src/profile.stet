// A number of bytes that changes over time, stored as the runs in which it stays the same.
import ./trace { ByteCount, Time }

// The times from `from` up to `until`, which isn't included.
pub data Span { from: Time, until: Time }

pub data Run { from: Time, until: Time, bytes: ByteCount }

pub type Profile { pub readonly runs: List<Run>, pub readonly until: Time }
  claim covers(@runs, 0, @until)

// Whether the runs are in order with no gaps, and are just those that overlap these times.
pub spec fn covers(runs: [Run], from: Int, until: Int) -> Bool {
  runs.size > 0
    and runs[0].from <= from < runs[0].until
    and runs[runs.size - 1].from < until <= runs[runs.size - 1].until
    and is_chain(runs)
}

pub spec fn is_chain(runs: [Run]) -> Bool {
  (every run in runs { run.from < run.until })
    and (every i in 1..runs.size { runs[i - 1].until == runs[i].from })
    and every i in 0..runs.size {
      every j in i + 1..runs.size { runs[i].until <= runs[j].from }
    }
}

pub spec fn bytes_in(runs: [Run], time: Int) -> Int {
  claim result >= 0

  first = runs.first() else return 0
  if time < first.until { first.bytes } else { bytes_in(runs[1..], time) }
}

pub proof fn bytes_of_run(runs: [Run], at: Int, time: Int) {
  require 0 <= at < runs.size and time < runs[at].until
  require every i in 0..at { runs[i].until <= time }
  claim bytes_in(runs, time) == runs[at].bytes

  if at > 0 { bytes_of_run(runs[1..], at - 1, time) }
}

pub fn Profile.bytes_at(self, time: Time) -> Int {
  claim result == bytes_in(@runs, time)

  at = @runs.partition_point(run => run.until <= time)
  bytes = @runs[at].bytes
  proof bytes_of_run(@runs, at, time)
  bytes
}

data Edge { time: Time, rise: Int }

// Adds up spans of bytes, which may overlap and come in any order.
pub type Builder { edges: List<Edge> = [] }

spec fn rise_by(edges: [Edge], time: Int) -> Int {
  edges.sum(edge => if edge.time <= time { edge.rise } else { 0 })
}

// The bytes of all the spans so far that take in a time.
pub spec fn Builder.total_at(self, time: Int) -> Int { rise_by(@edges, time) }

pub fn Builder.new() -> Builder {
  claim every time: Time { result.total_at(time) == 0 }

  Builder {}
}

pub fn Builder.add(edit self, span: Span, bytes: Int) {
  proved require span.from <= span.until
  claim every time: Time {
    @total_at(time)
      == (old self).total_at(time) + if span.from <= time < span.until { bytes } else { 0 }
  }

  @edges.push(Edge { time: span.from, rise: bytes })
  @edges.push(Edge { time: span.until, rise: -bytes })
}

// Returns the profile of the times before `until`. No span may go beyond that.
pub fn Builder.finish(take self, until: Time) -> Profile {
  require until > 0
  claim result.until == until
  claim every time in 0..until { bytes_in(result.runs, time) == (old self).total_at(time) }

  @edges.sort_by_int(edge => edge.time)

  var runs = List<Run>(), from = Time(0), bytes = 0
  for at, edge in @edges {
    invariant if runs.size == 0 {
      from == 0
    } else {
      covers(runs, 0, from) and runs[runs.size - 1].until == from
    }

    // Sorting puts all the edges up to a time first, so a running sum gives that time's bytes.
    invariant bytes == @edges[..at].sum(earlier => earlier.rise)
    invariant every earlier in @edges[..at] { earlier.time <= from }
    invariant every run in runs {
      every time in run.from..run.until { run.bytes == rise_by(@edges, time) }
    }

    if edge.time > until { panic("a span goes beyond its profile") }
    if edge.time > from {
      prove every time in from..edge.time { rise_by(@edges, time) == bytes } by {
        only_earlier_edges_count(@edges, at, time)
      }

      runs.push(Run { from, until: edge.time, bytes })
      from = edge.time
    }

    bytes += edge.rise
  }

  prove every time in from..until { rise_by(@edges, time) == bytes }

  if from < until { runs.push(Run { from, until, bytes }) }
  prove every time in 0..until { bytes_in(runs, time) == rise_by(@edges, time) } by {
    some_run_has(runs, time)
  }

  Profile { runs, until }
}

proof fn only_earlier_edges_count(edges: [Edge], count: Int, time: Int) {
  require 0 <= count <= edges.size
  require every i, edge in edges { (edge.time <= time) == (i < count) }
  claim rise_by(edges, time) == edges[..count].sum(edge => edge.rise)
}

proof fn some_run_has(runs: [Run], time: Int) {
  require runs.size > 0 and is_chain(runs) and runs[0].from <= time < runs[runs.size - 1].until
  claim any run in runs {
    run.from <= time < run.until and run.bytes == bytes_in(runs, time)
  }

  if time >= runs[0].until { some_run_has(runs[1..], time) }
}

test "a profile is the sum of its spans" (spans: List<(u8, u8, u8)>) {
  var builder = Builder(), expected = [0; 16]
  for (a, b, bytes) in spans {
    span = Span { from: min(a % 17, b % 17), until: max(a % 17, b % 17) }
    builder.add(span, bytes)
    for time in span.from..span.until { expected[time] += bytes }
  }

  profile = builder.finish(16)
  for time in 0..16 { expect profile.bytes_at(Time(time)) == expected[time] }
}
