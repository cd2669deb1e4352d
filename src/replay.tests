import sim
import tasks
import ./testing/drawn
import ./testing/model
import ./testing/plain_heap
import ./testing/row { text_of_rows }
import ./testing/traces { parse }

test "a hole that's too small makes the heap larger than the live bytes" {
  trace = parse("alloc 1 30 a\nalloc 2 10 a\nuse 1 u\nfree 1 f\nalloc 3 40 a")
  expect run(trace, trace.events) == Replay { peak: 50, heap_size: 96, uses: 1 }
}

test "a realloc places its new block first, unless it keeps its address" {
  (address, peak) = each((1, 48), (2, 80))
  trace = parse("alloc 1 32 a\nrealloc 1 {address} 48 r")
  expect run(trace, trace.events) == Replay { peak, heap_size: peak, uses: 1 }
}

test "a replay agrees with the model" (seed: u32) {
  rows = drawn.random_rows(seed, 200, scale: each(1, 13, (1 << 47) + 1))
  trace = parse(text_of_rows(rows))
  expect run(trace, trace.events) == Replay {
    peak: model.peak_of(rows),
    heap_size: plain_heap.heap_size_of(rows),
    uses: rows.count(row => row.action is :use(_) | :realloc(_, _)),
  }
}

test "events in an impossible order stop the replay" {
  trace = parse("alloc 1 8 a\nuse {each("1", "1,1")} u\nfree 1 f")
  order: List<Int> = each([1, 0, 2], [0, 2, 1], [0, 0, 1], [0, 2, 2])
  events = order.map(at => trace.events[at])
  sim.allow_panics(1)
  expect tasks.isolated(() => run(trace, events)) fails tasks.StopReport { .. }
}
