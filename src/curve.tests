import random
import ./profile { Builder, Span }

fn plain_peak(levels: [Int]) -> Peak {
  var peak = Peak { bytes: levels[0], time: 0 }
  for time, bytes in levels {
    if bytes > peak.bytes { peak = Peak { bytes, time: Time(time) } }
  }

  peak
}

test "the first of equal peaks is the one that's found" {
  expect Curve([7]).peak() == Peak { bytes: 7, time: 0 }
  expect Curve([1, 9, 2, 9, 9]).peak() == Peak { bytes: 9, time: 1 }
}

// The numbers are small, so that there are many ties.
test "a curve agrees with a plain list of levels" (seed: u32, extra_times: u8) {
  var rng = random.new(seed)
  size = Int(extra_times) + 1
  var levels = List.filled_by(size, _ => 100 + rng.below(8))
  var curve = Curve(levels)
  expect curve.peak() == plain_peak(levels)

  for _ in 0..8 {
    var builder = Builder()
    for _ in 0..rng.below(12) {
      from = rng.below(size)
      until = from + 1 + rng.below(size - from)
      bytes = rng.below(4)
      builder.add(Span { from: Time(from), until: Time(until) }, bytes)
      for time in from..until { levels[time] -= bytes }
    }

    savings = builder.finish(Time(size))
    expect curve.top_after(savings) == plain_peak(levels).bytes
    curve.lower(savings)
    expect curve.peak() == plain_peak(levels)
  }
}
