// A number of bytes that changes over time, stored as the runs in which it stays the same.
import ./trace { Time }

// The times from `from` up to `until`, which isn't included.
pub data Span { from: Time, until: Time }

pub data Run { from: Time, until: Time, bytes: Int }

// The runs are in order, and cover all the times from 0 with no gaps.
pub type Profile { pub readonly runs: List<Run> }

pub fn Profile.bytes_at(self, time: Time) -> Int {
  @runs[@runs.partition_point(run => run.until <= time)].bytes
}

data Edge { time: Time, rise: Int }

// Adds up spans of bytes, which may overlap and come in any order.
pub type Builder { edges: List<Edge> = [] }

pub fn Builder.new() -> Builder { Builder {} }

pub fn Builder.add(edit self, span: Span, bytes: Int) {
  @edges.push(Edge { time: span.from, rise: bytes })
  @edges.push(Edge { time: span.until, rise: -bytes })
}

// Returns the profile of the times before `until`. No span may go beyond that.
pub fn Builder.finish(take self, until: Time) -> Profile {
  @edges.sort_by_int(edge => edge.time)

  var runs = List<Run>(), from = Time(0), bytes = 0
  for edge in @edges {
    if edge.time > from {
      runs.push(Run { from, until: edge.time, bytes })
      from = edge.time
    }

    bytes += edge.rise
  }

  if from < until { runs.push(Run { from, until, bytes }) }
  Profile { runs }
}

test "a profile is the sum of its spans" (spans: List<(u8, u8, u8)>) {
  var builder = Builder(), expected = [0; 16]
  for (a, b, bytes) in spans {
    span = Span { from: min(a % 17, b % 17), until: max(a % 17, b % 17) }
    builder.add(span, bytes)
    for time in span.from..span.until { expected[time] += bytes }
  }

  profile = builder.finish(16)
  for time in 0..16 { expect profile.bytes_at(Time(time)) == expected[time] }
}
