import random
import ./testing/plain_heap { Placed, plain_start }

test "the smallest hole is reused, and neighbors merge" {
  var heap = BestFit()
  var starts = List<Int>()
  for bytes in [48, 0, 17, 16, 1] { starts.push(heap.allocate(bytes)) }
  expect starts == [0, 48, 64, 96, 112]

  heap.free(0, 48)
  heap.free(64, 17)
  expect heap.allocate(20) == 64

  heap.free(64, 20)
  heap.free(48, 0)
  expect heap.allocate(96) == 0
  expect heap.highest_top == 128
}

test "the largest block that a trace can have leaves a hole that's split and merged" {
  var heap = BestFit()
  huge = (1 << 62) - 1
  expect heap.allocate(huge) == 0
  expect heap.allocate(1) == 1 << 62

  heap.free(0, huge)
  expect heap.allocate(0) == 0
  expect heap.allocate(0) == 16

  heap.free(1 << 62, 1)
  expect heap.allocate(0) == 32
  expect heap.highest_top == (1 << 62) + 16
}

test "blocks never overlap, and go where a plain best fit puts them" (seed: u32) {
  var rng = random.new(seed), heap = BestFit(), live = List<Placed>(), highest = 0

  // Small sizes make for ties and exact fits. The largest stay within a trace's 2^62 bytes in all.
  unit = each(1, 1 << 12, 1 << 32, 1 << 47)
  for _ in 0..200 {
    if live.size > 0 and rng.below(9) < 4 {
      block = live.swap_remove(rng.below(live.size))
      heap.free(block.start, block.bytes)
      continue
    }

    bytes = rng.below(100) * if rng.below(4) == 0 { 1 } else { unit }
    room = max((bytes + 15) / 16, 1) * 16
    start = heap.allocate(bytes)
    expect live.all(other => other.end <= start or start + room <= other.start)
    expect start == plain_start(live, room)
    live.push(Placed { start, end: start + room, bytes })
    highest = max(highest, start + room)
  }

  expect heap.highest_top == highest
}
