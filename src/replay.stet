// Runs events on a simulated heap, to see what they really need.
import ./heap { BestFit }
import ./meaning { live_bytes, peak_of }
import ./trace { Block, Event }

const prefetch_distance = 16

pub data Replay {
  peak: Int,       // the most bytes that were live at once
  heap_size: Int,  // the most that the heap spanned, with padding and holes
  uses: Int,
}

// Panics if a block is used or freed while it isn't live, or allocated while it is. The parser
// refuses such a trace, so only a faulty rewrite could do that.
pub fn run(blocks: [Block], events: [Event]) -> Replay {
  claim result.peak == peak_of(blocks, events)

  var heap = BestFit(), starts = List<Int?>.filled(blocks.size, none)
  var live = 0, peak = 0, uses = 0
  for at, event in events {
    invariant live == live_bytes(blocks, events[..at]) and peak == peak_of(blocks, events[..at])

    if events.get(at + prefetch_distance) is some(later) {
      starts.prefetch(later.block)
      if later.action is :free { blocks.prefetch(later.block) }
    }

    edit start = starts[event.block]
    match event.action {
      :alloc => {
        if start is not none { panic("a live block is allocated again") }
        size = blocks[event.block].size
        start = heap.allocate(size)
        live += size
        peak = max(peak, live)
      }
      :use => {
        if start is none { panic("a block is used outside its life") }
        uses += 1
      }
      :free => {
        size = blocks[event.block].size
        heap.free(start.take() else panic("a block is freed outside its life"), size)
        live -= size
      }
    }
  }

  Replay { peak, heap_size: heap.highest_top, uses }
}
