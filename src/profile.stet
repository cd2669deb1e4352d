// A number of bytes that changes over time, stored as the runs in which it stays the same.
import ./trace { ByteCount, Time }

// The times from `from` up to `until`, which isn't included.
pub data Span { from: Time, until: Time }

pub data Run { from: Time, until: Time, bytes: ByteCount }

pub type Profile { pub readonly runs: List<Run>, pub readonly until: Time }
  claim covers(@runs, 0, @until)

// Whether the runs are in order with no gaps, and are just those that overlap these times.
pub spec fn covers(runs: [Run], from: Int, until: Int) -> Bool {
  runs.size > 0
    and runs[0].from <= from < runs[0].until
    and runs[runs.size - 1].from < until <= runs[runs.size - 1].until
    and is_chain(runs)
}

pub spec fn is_chain(runs: [Run]) -> Bool {
  (every run in runs { run.from < run.until })
    and (every i in 1..runs.size { runs[i - 1].until == runs[i].from })
    and every i in 0..runs.size {
      every j in i + 1..runs.size { runs[i].until <= runs[j].from }
    }
}

pub spec fn bytes_in(runs: [Run], time: Int) -> Int {
  claim result >= 0

  first = runs.first() else return 0
  if time < first.until { first.bytes } else { bytes_in(runs[1..], time) }
}

pub proof fn bytes_of_run(runs: [Run], at: Int, time: Int) {
  require 0 <= at < runs.size and time < runs[at].until
  require every i in 0..at { runs[i].until <= time }
  claim bytes_in(runs, time) == runs[at].bytes

  if at > 0 { bytes_of_run(runs[1..], at - 1, time) }
}

pub fn Profile.bytes_at(self, time: Time) -> Int {
  claim result == bytes_in(@runs, time)

  at = @runs.partition_point(run => run.until <= time)
  bytes = @runs[at].bytes
  proof bytes_of_run(@runs, at, time)
  bytes
}

data Edge { time: Time, rise: Int }

// Adds up spans of bytes, which may overlap and come in any order.
pub type Builder { edges: List<Edge> = [] }

pub fn Builder.new() -> Builder { Builder {} }

pub fn Builder.add(edit self, span: Span, bytes: Int) {
  @edges.push(Edge { time: span.from, rise: bytes })
  @edges.push(Edge { time: span.until, rise: -bytes })
}

// Returns the profile of the times before `until`. No span may go beyond that.
pub fn Builder.finish(take self, until: Time) -> Profile {
  require until > 0
  claim result.until == until

  @edges.sort_by_int(edge => edge.time)

  var runs = List<Run>(), from = Time(0), bytes = 0
  for edge in @edges {
    invariant if runs.size == 0 {
      from == 0
    } else {
      covers(runs, 0, from) and runs[runs.size - 1].until == from
    }

    if edge.time > until { panic("a span goes beyond its profile") }
    if edge.time > from {
      runs.push(Run { from, until: edge.time, bytes })
      from = edge.time
    }

    bytes += edge.rise
  }

  if from < until { runs.push(Run { from, until, bytes }) }
  Profile { runs, until }
}

test "a profile is the sum of its spans" (spans: List<(u8, u8, u8)>) {
  var builder = Builder(), expected = [0; 16]
  for (a, b, bytes) in spans {
    span = Span { from: min(a % 17, b % 17), until: max(a % 17, b % 17) }
    builder.add(span, bytes)
    for time in span.from..span.until { expected[time] += bytes }
  }

  profile = builder.finish(16)
  for time in 0..16 { expect profile.bytes_at(Time(time)) == expected[time] }
}
