// A slow, plain best-fit heap, which calls nothing in the program.
import ./row { Row }

pub data Placed { start: Int, end: Int, bytes: Int }

// Finds the best gap by looking between all the live blocks.
pub fn plain_start(live: [Placed], room: Int) -> Int {
  var gaps = List<(Int, Int)>(), end = 0
  for block in live.sorted_by(block => block.start) {
    if block.start - end >= room { gaps.push((block.start - end, end)) }
    end = block.end
  }

  (_, start) = gaps.min() else return end
  start
}

pub fn heap_size_of(rows: [Row]) -> Int {
  var live = Map<Int, Placed>(), highest = 0
  for row in rows {
    if row.started() is some(block) {
      if row.ended() is some(ended) and ended.address == block.address {
        _ = live.swap_remove(ended.id)
      }

      room = max((block.size + 15) / 16, 1) * 16
      start = plain_start(live.values(), room)
      live[block.id] = Placed { start, end: start + room, bytes: block.size }
      highest = max(highest, start + room)
    }

    if row.ended() is some(ended) { _ = live.swap_remove(ended.id) }
  }

  highest
}
