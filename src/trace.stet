// What a program did with its memory: its events in order, and the life of each block.

// The position of an event in its trace. A trace's `end` is one more time, after the last event.
pub type Time = u32

pub type BlockId = u32
pub type LineId = u32
pub type ListId = u32

// Indexes have 32 bits, which keeps an event to 12 bytes.
const max_events = 4_000_000_000

// With this limit on all the allocations together, no sum of sizes can overflow an Int.
const max_total_bytes = 1 << 62

pub type ByteCount = Int where 0 <= it <= max_total_bytes

// An action that's about several blocks names them through one of the trace's tables.
pub type Action = alloc(BlockId) | use(BlockId) | use_list(ListId) | free(BlockId)

pub data Event { action: Action, line: LineId }

pub data Uses { first: Time, last: Time }

pub data Block {
  address: u64,
  size: ByteCount,
  allocated: Time,
  uses: Uses? = none,
  freed: Time? = none,
}

pub type Overflow = too_many_events | too_many_bytes

pub type Trace {
  pub readonly events: List<Event> = [],
  pub readonly blocks: List<Block> = [],
  pub readonly lines: List<Text> = [],  // The names of source lines, in order of first appearance.
  pub readonly lists: List<List<BlockId>> = [],  // Each is in the order that its row names them.
  total_bytes: ByteCount = 0,
}
  claim @events.size <= max_events
  claim every list in @lists { has_no_repeats(list) }

  // Each block's times agree with the events, so its `uses` take in every recorded use.
  claim every time, event in @events { is_allowed(@blocks, @lists, event.action, time) }
  claim every id, block in @blocks {
    block.allocated < @events.size
      and starts(@events[block.allocated].action, id)
      and if block.uses is some(uses) {
        block.allocated < uses.first <= uses.last < @events.size
          and is_use_of(@lists, @events[uses.first].action, id)
          and is_use_of(@lists, @events[uses.last].action, id)
      }
      and if block.freed is some(freed) {
        block.allocated < freed < @events.size
          and ends(@events[freed].action, id)
          and if block.uses is some(uses) { uses.last < freed }
      }
  }

spec fn has_no_repeats(list: [BlockId]) -> Bool {
  every later in 0..list.size {
    every earlier in 0..later { list[earlier] != list[later] }
  }
}

spec fn is_allowed(blocks: [Block], lists: [List<BlockId>], action: Action, time: Int) -> Bool {
  match action {
    :alloc(id) => id < blocks.size and blocks[id].allocated == time
    :use(id) => is_in_use(blocks, id, time)
    :use_list(list) => list < lists.size and every id in lists[list] { is_in_use(blocks, id, time) }
    :free(id) => id < blocks.size and blocks[id].freed is some(freed) and freed == time
  }
}

spec fn is_in_use(blocks: [Block], id: BlockId, time: Int) -> Bool {
  id < blocks.size and blocks[id].uses is some(uses) and uses.first <= time <= uses.last
}

pub spec fn starts(action: Action, block: Int) -> Bool { action is :alloc(id) and id == block }

pub spec fn is_use_of(lists: [List<BlockId>], action: Action, block: Int) -> Bool {
  match action {
    :alloc(_) | :free(_) => false
    :use(id) => id == block
    :use_list(list) => list < lists.size and any id in lists[list] { id == block }
  }
}

pub spec fn ends(action: Action, block: Int) -> Bool { action is :free(id) and id == block }

pub fn Trace.new() -> Trace { Trace {} }

pub fn Trace.end(self) -> Time { Time(@events.size) }

pub fn Trace.line_at(self, time: Time) -> LineId { @events[time].line }

pub fn Trace.add_line(edit self, take name: Text) -> LineId {
  @lines.push(name)
  LineId(@lines.size - 1)
}

pub fn Trace.add_alloc(edit self, address: u64, size: Int, line: LineId) -> BlockId {
  require size >= 0

  now = @next_time()
  if size > max_total_bytes - @total_bytes { fail Overflow.too_many_bytes }
  block = BlockId(@blocks.size)
  @total_bytes += size
  @blocks.push(Block { address, size, allocated: now })
  @events.push(Event { action: :alloc(block), line })
  block
}

pub fn Trace.add_use(edit self, block: BlockId, line: LineId) {
  require block < @blocks.size and @blocks[block].freed is none

  now = @next_time()
  @blocks[block].mark_used(now)
  @events.push(Event { action: :use(block), line })
}

// Adds one event that uses all these blocks. A block that's named twice counts once.
pub fn Trace.add_uses(edit self, named: [BlockId], line: LineId) {
  require named.size > 0
  require every block in named { block < @blocks.size and @blocks[block].freed is none }

  now = @next_time()
  var list = List<BlockId>()
  for block in named {
    if @blocks[block].uses?.last == now { continue }
    @blocks[block].mark_used(now)
    list.push(block)
  }

  @events.push(Event { action: :use_list(ListId(@lists.size)), line })
  @lists.push(list)
}

pub fn Trace.add_free(edit self, block: BlockId, line: LineId) {
  require block < @blocks.size and @blocks[block].freed is none

  @blocks[block].freed = @next_time()
  @events.push(Event { action: :free(block), line })
}

fn Trace.next_time(self) -> Time {
  if @events.size >= max_events { fail Overflow.too_many_events }
  @end()
}

fn Block.mark_used(edit self, now: Time) {
  @uses = Uses { first: @uses?.first else now, last: now }
}
