// Finds the live blocks that rows name by their addresses, and adds the rows' events to a trace.
//
// Addresses are looked up a batch at a time. In a loop that does nothing else, the processor can
// wait for several cache misses at once.
import ./mistake { BadRow, Mistake }
import ./row_form { Request }
import ./trace { BlockId, LineId, Trace }

pub const batch_size = 1024

// A row that's been read, but whose addresses haven't been looked up yet.
pub data Row { number: Int, request: Request, line: LineId }

pub type Lookup { live: Map<u64, BlockId> = Map(), batch: List<Row> = [] }

pub fn Lookup.new() -> Lookup { Lookup {} }

// The row's event may not be in the trace, nor its mistake be found, until `flush` is called.
pub inline fn Lookup.add(edit self, edit trace: Trace, take row: Row) fails BadRow {
  @batch.push(row)
  if @batch.size == batch_size { @flush(edit trace) }
}

// Adds the events of the rows that are waiting, and fails at the first that can't have happened.
pub fn Lookup.flush(edit self, edit trace: Trace) fails BadRow {
  for row in @batch {
    match row.request {
      :alloc(address, _) | :use(address) | :realloc(address, _, _) | :free(address) =>
        @prefetch(trace, address)
      :use_list(addresses) => for address in addresses { @prefetch(trace, address) }
    }
  }

  for row in @batch {
    add_event(edit trace, edit @live, row) catch mistake {
      fail BadRow { number: row.number, mistake }
    }
  }

  @batch.clear()
}

inline fn Lookup.prefetch(self, trace: Trace, address: u64) {
  if @live.get(address) is some(block) { trace.blocks.prefetch(block) }
}

inline fn add_event(edit trace: Trace, edit live: Map<u64, BlockId>, row: Row) {
  line = row.line
  match row.request {
    :alloc(address, size) => {
      if live.has(address) { fail Mistake.already_live }
      live[address] = trace.add_alloc(address, size, line)
    }
    :use(address) => trace.add_use(live.get(address) else fail Mistake.not_live, line)
    :use_list(addresses) => {
      trace.add_uses(addresses.map(address => live.get(address) else fail Mistake.not_live), line)
    }
    :realloc(from, to, size) => {
      ended = live.swap_remove(from) else fail Mistake.not_live
      if live.has(to) { fail Mistake.already_live }
      live[to] = trace.add_realloc(ended, to, size, line)
    }
    :free(address) => trace.add_free(live.swap_remove(address) else fail Mistake.not_live, line)
  }
}
