// Runs events on a simulated heap, to see what they really need.
import ./heap { BestFit }
import ./meaning { live_bytes, peak_of, stage }
import ./trace { Event, Realloc, Trace }

const prefetch_distance = 16

pub data Replay {
  peak: Int,       // the most bytes that were live at once
  heap_size: Int,  // the most that the heap spanned, with padding and holes
  uses: Int,       // the events that use a block, including reallocs
}

// Whether the blocks that are live after these events each have a start, and share no bytes.
spec fn are_apart(trace: Trace, events: [Event], starts: [Int?]) -> Bool {
  every id, start in starts {
    (start is not none) == (stage(trace, events, id) is :live)
      and every other_id, other_start in starts {
        if id != other_id and start is some(a) and other_start is some(b) {
          a + trace.blocks[id].size <= b or b + trace.blocks[other_id].size <= a
        }
      }
  }
}

// Panics if a block is used or freed while it isn't live, or allocated while it is. The parser
// refuses such a trace, so only a faulty rewrite could do that.
pub fn run(trace: Trace, events: [Event]) -> Replay {
  claim result.peak == peak_of(trace, events)

  blocks = trace.blocks
  var heap = BestFit(), starts = List<Int?>.filled(blocks.size, none)
  var live = 0, peak = 0, uses = 0
  for at, event in events {
    invariant live == live_bytes(trace, events[..at]) and peak == peak_of(trace, events[..at])
    invariant every id, start in starts {
      if start is some(address) { heap.block_at(address) == blocks[id].size }
    }

    invariant every id, start in starts {
      every other in 0..id { start is none or starts[other] != start }
    }

    // This is a rule of its own, which no claim needs: no two live blocks ever share bytes.
    invariant are_apart(trace, events[..at], starts)

    if events.get(at + prefetch_distance) is some(later) { prefetch(trace, starts, later) }

    match event.action {
      :alloc(id) => {
        if starts[id] is not none { panic("a live block is allocated again") }
        size = blocks[id].size
        starts[id] = heap.allocate(size)
        live += size
        peak = max(peak, live)
      }
      :use(id) => {
        if starts[id] is none { panic("a block is used outside its life") }
        uses += 1
      }
      :use_list(list) => {
        if trace.lists[list].any(id => starts[id] is none) {
          panic("a block is used outside its life")
        }

        uses += 1
      }
      :realloc(which) => {
        Realloc { ended, started } = trace.reallocs[which]
        if starts[started] is not none { panic("a live block is allocated again") }
        old_start = starts[ended].take() else panic("a block is reallocated outside its life")
        (old_size, new_size) = (blocks[ended].size, blocks[started].size)
        if trace.is_in_place(trace.reallocs[which]) {
          heap.free(old_start, old_size)
          starts[started] = heap.allocate(new_size)
          peak = max(peak, live - old_size + new_size)
        } else {
          starts[started] = heap.allocate(new_size)
          heap.free(old_start, old_size)
          peak = max(peak, live + new_size)
        }

        live += new_size - old_size
        uses += 1
      }
      :free(id) => {
        size = blocks[id].size
        heap.free(starts[id].take() else panic("a block is freed outside its life"), size)
        live -= size
      }
    }
  }

  Replay { peak, heap_size: heap.highest_top, uses }
}

inline fn prefetch(trace: Trace, starts: [Int?], event: Event) {
  if event.action is :alloc(id) | :use(id) | :free(id) { starts.prefetch(id) }
  if event.action is :free(id) { trace.blocks.prefetch(id) }
  if event.action is :use_list(list) {
    for id in trace.lists[list] { starts.prefetch(id) }
  }
}
