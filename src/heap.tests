import random

test "the smallest hole is reused, and neighbors merge" {
  var heap = BestFit()
  var starts = List<Int>()
  for bytes in [48, 0, 17, 16, 1] { starts.push(heap.allocate(bytes)) }
  expect starts == [0, 48, 64, 96, 112]

  heap.free(0, 48)
  heap.free(64, 17)
  expect heap.allocate(20) == 64

  heap.free(64, 20)
  heap.free(48, 0)
  expect heap.allocate(96) == 0
  expect heap.highest_top == 128
}

data Placed { start: Int, end: Int, bytes: Int }

// Finds the best gap by looking between all the live blocks.
fn plain_start(live: [Placed], room: Int) -> Int {
  var gaps = List<(Int, Int)>(), end = 0
  for block in live.sorted_by(block => block.start) {
    if block.start - end >= room { gaps.push((block.start - end, end)) }
    end = block.end
  }

  (_, start) = gaps.min() else return end
  start
}

test "blocks never overlap, and go where a plain best fit puts them" (seed: u32) {
  var rng = random.new(seed), heap = BestFit(), live = List<Placed>(), highest = 0
  for _ in 0..200 {
    if live.size > 0 and rng.below(9) < 4 {
      block = live.swap_remove(rng.below(live.size))
      heap.free(block.start, block.bytes)
      continue
    }

    bytes = rng.below(100)
    room = max((bytes + 15) / 16, 1) * 16
    start = heap.allocate(bytes)
    expect live.all(other => other.end <= start or start + room <= other.start)
    expect start == plain_start(live, room)
    live.push(Placed { start, end: start + room, bytes })
    highest = max(highest, start + room)
  }

  expect heap.highest_top == highest
}
