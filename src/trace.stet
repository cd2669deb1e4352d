// What a program did with its memory: its events in order, and the life of each block.
import ./mistake { Mistake }

// The position of an event in its trace. A trace's `end` is one more time, after the last event.
pub type Time = u32

pub type BlockId = u32
pub type LineId = u32
pub type ListId = u32
pub type ReallocId = u32

// Indexes have 32 bits, which keeps an event to 12 bytes.
const max_events = 4_000_000_000

// With this limit on all the allocations together, no sum of sizes can overflow an Int.
const max_total_bytes = 1 << 62

pub type ByteCount = Int where 0 <= it <= max_total_bytes

// An action that's about several blocks names them through one of the trace's tables.
pub type Action =
  | alloc(BlockId)
  | use(BlockId)
  | use_list(ListId)
  | realloc(ReallocId)
  | free(BlockId)

pub data Event { action: Action, line: LineId }

// A realloc is the last use and the free of one block, and the allocation and first use of another.
pub data Realloc { ended: BlockId, started: BlockId }

pub data Uses { first: Time, last: Time }

pub data Block {
  address: u64,
  size: ByteCount,
  allocated: Time,
  uses: Uses? = none,
  freed: Time? = none,
}

pub type Trace {
  pub readonly events: List<Event> = [],
  pub readonly blocks: List<Block> = [],
  pub readonly lines: List<Text> = [],  // The names of source lines, in order of first appearance.
  pub readonly lists: List<List<BlockId>> = [],  // Each is in the order that its row names them.
  pub readonly reallocs: List<Realloc> = [],
  pub addresses_left_out: Int = 0,  // Used addresses that were no block's, such as the stack's.
  total_bytes: ByteCount = 0,
}
  claim @events.size <= max_events
  claim every list in @lists { has_no_repeats(list) }

  // Each block's times agree with the events, so its `uses` take in every recorded use.
  claim every time, event in @events { is_allowed(@blocks, @lists, @reallocs, event.action, time) }
  claim every id, block in @blocks {
    block.allocated < @events.size
      and starts(@reallocs, @events[block.allocated].action, id)
      and if block.uses is some(uses) {
        block.allocated <= uses.first <= uses.last < @events.size
          and is_use_of(@lists, @reallocs, @events[uses.first].action, id)
          and is_use_of(@lists, @reallocs, @events[uses.last].action, id)
      }
      and if block.freed is some(freed) {
        block.allocated < freed < @events.size
          and ends(@reallocs, @events[freed].action, id)
          and if block.uses is some(uses) { uses.last <= freed }
      }
  }

pub spec fn has_no_repeats(list: [BlockId]) -> Bool {
  every later in 0..list.size {
    every earlier in 0..later { list[earlier] != list[later] }
  }
}

spec fn is_allowed(
  blocks: [Block],
  lists: [List<BlockId>],
  reallocs: [Realloc],
  action: Action,
  time: Int,
) -> Bool {
  match action {
    :alloc(id) => is_allocated_at(blocks, id, time)
    :use(id) => is_in_use(blocks, id, time)
    :use_list(list) => list < lists.size and every id in lists[list] { is_in_use(blocks, id, time) }
    :realloc(at) => reallocs.get(at) is some(Realloc { ended, started })
      and is_in_use(blocks, ended, time)
      and is_freed_at(blocks, ended, time)
      and is_allocated_at(blocks, started, time)
      and is_in_use(blocks, started, time)
    :free(id) => is_freed_at(blocks, id, time)
  }
}

spec fn is_allocated_at(blocks: [Block], id: BlockId, time: Int) -> Bool {
  id < blocks.size and blocks[id].allocated == time
}

spec fn is_in_use(blocks: [Block], id: BlockId, time: Int) -> Bool {
  id < blocks.size and blocks[id].uses is some(uses) and uses.first <= time <= uses.last
}

spec fn is_freed_at(blocks: [Block], id: BlockId, time: Int) -> Bool {
  id < blocks.size and blocks[id].freed is some(freed) and freed == time
}

pub spec fn starts(reallocs: [Realloc], action: Action, block: Int) -> Bool {
  match action {
    :alloc(id) => id == block
    :realloc(at) => at < reallocs.size and reallocs[at].started == block
    :use(_) | :use_list(_) | :free(_) => false
  }
}

pub spec fn ends(reallocs: [Realloc], action: Action, block: Int) -> Bool {
  match action {
    :free(id) => id == block
    :realloc(at) => at < reallocs.size and reallocs[at].ended == block
    :alloc(_) | :use(_) | :use_list(_) => false
  }
}

pub spec fn is_use_of(
  lists: [List<BlockId>],
  reallocs: [Realloc],
  action: Action,
  block: Int,
) -> Bool {
  match action {
    :use(id) => id == block
    :use_list(list) => list < lists.size and any id in lists[list] { id == block }
    :realloc(_) => ends(reallocs, action, block) or starts(reallocs, action, block)
    :alloc(_) | :free(_) => false
  }
}

pub fn Trace.new() -> Trace { Trace {} }

pub fn Trace.end(self) -> Time { Time(@events.size) }

pub fn Trace.line_at(self, time: Time) -> LineId { @events[time].line }

pub fn Trace.is_realloc_at(self, time: Time) -> Bool { @events[time].action is :realloc(_) }

// Whether a realloc keeps its address, so that only the larger of its blocks counts at that event.
pub fn Trace.is_in_place(self, realloc: Realloc) -> Bool {
  @blocks[realloc.ended].address == @blocks[realloc.started].address
}

// The block that a realloc puts in this one's place, at the same address.
pub fn Trace.replacement_in_place(self, block: Block) -> Block? {
  if @reallocs.is_empty() { return none }

  // Only a realloc frees a block at its last use, so other blocks need no look at the events.
  freed = try block.freed
  if block.uses?.last != freed { return none }

  :realloc(at) = @events[freed].action else return none
  if @is_in_place(@reallocs[at]) { @blocks[@reallocs[at].started] } else { none }
}

pub fn Trace.add_line(edit self, take name: Text) -> LineId {
  @lines.push(name)
  LineId(@lines.size - 1)
}

pub fn Trace.add_alloc(edit self, address: u64, size: Int, line: LineId) -> BlockId {
  require size >= 0

  now = @next_time()
  @total_bytes = @total_with(size)
  block = BlockId(@blocks.size)
  @blocks.push(Block { address, size, allocated: now })
  @events.push(Event { action: :alloc(block), line })
  block
}

pub fn Trace.add_use(edit self, block: BlockId, line: LineId) {
  require block < @blocks.size and @blocks[block].freed is none

  now = @next_time()
  @blocks[block].mark_used(now)
  @events.push(Event { action: :use(block), line })
}

// Adds one event that uses all these blocks. A block that's named twice counts once.
pub fn Trace.add_uses(edit self, named: [BlockId], line: LineId) {
  require named.size > 0
  require every block in named { block < @blocks.size and @blocks[block].freed is none }

  now = @next_time()
  var list = List<BlockId>()
  for block in named {
    invariant every id in list {
      is_in_use(@blocks, id, now) and @blocks[id].uses?.last == now
    }

    if @blocks[block].uses?.last == now { continue }
    @blocks[block].mark_used(now)
    list.push(block)
  }

  @events.push(Event { action: :use_list(ListId(@lists.size)), line })
  @lists.push(list)
}

// Returns the new block.
pub fn Trace.add_realloc(
  edit self,
  ended: BlockId,
  address: u64,
  size: Int,
  line: LineId,
) -> BlockId {
  require ended < @blocks.size and @blocks[ended].freed is none and size >= 0

  now = @next_time()
  @total_bytes = @total_with(size)
  started = BlockId(@blocks.size)
  @blocks[ended].mark_used(now)
  @blocks[ended].freed = now
  @blocks.push(Block { address, size, allocated: now, uses: Uses { first: now, last: now } })
  @events.push(Event { action: :realloc(ReallocId(@reallocs.size)), line })
  @reallocs.push(Realloc { ended, started })
  started
}

pub fn Trace.add_free(edit self, block: BlockId, line: LineId) {
  require block < @blocks.size and @blocks[block].freed is none

  @blocks[block].freed = @next_time()
  @events.push(Event { action: :free(block), line })
}

fn Trace.next_time(self) -> Time {
  if @events.size >= max_events { fail Mistake.too_many_events }
  @end()
}

fn Trace.total_with(self, size: Int) -> ByteCount {
  if size > max_total_bytes - @total_bytes { fail Mistake.too_many_bytes }
  @total_bytes + size
}

fn Block.mark_used(edit self, now: Time) {
  @uses = Uses { first: @uses?.first else now, last: now }
}
