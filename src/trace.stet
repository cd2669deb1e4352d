// What a program did with its memory: its events in order, and the life of each block.

// The position of an event in its trace. A trace's `end` is one more time, after the last event.
pub type Time = u32

pub type BlockId = u32
pub type LineId = u32

// Indexes have 32 bits, which keeps an event to 12 bytes.
const max_events = 4_000_000_000

// With this limit on all the allocations together, no sum of sizes can overflow an Int.
const max_total_bytes = 1 << 62

pub type ByteCount = Int where 0 <= it <= max_total_bytes

pub type Action = alloc | use | free

pub data Event { action: Action, block: BlockId, line: LineId }

pub data Uses { first: Time, last: Time }

pub data Block {
  address: u64,
  size: ByteCount,
  allocated: Time,
  uses: Uses? = none,
  freed: Time? = none,
}

pub type Overflow = too_many_events | too_many_bytes

pub type Trace {
  pub readonly events: List<Event> = [],
  pub readonly blocks: List<Block> = [],
  pub readonly lines: List<Text> = [],  // The names of source lines, in order of first appearance.
  total_bytes: ByteCount = 0,
}
  claim @events.size <= max_events

  // Each block's times agree with the events, so its `uses` take in every recorded use.
  claim every time, event in @events {
    event.block < @blocks.size and allows(@blocks[event.block], event.action, time)
  }
  claim every id, block in @blocks {
    has_event(@events, block.allocated, :alloc, id)
      and if block.uses is some(uses) {
        has_event(@events, uses.first, :use, id) and has_event(@events, uses.last, :use, id)
      }
      and if block.freed is some(freed) { has_event(@events, freed, :free, id) }
  }

spec fn allows(block: Block, action: Action, time: Int) -> Bool {
  match action {
    :alloc => time == block.allocated
    :use => block.uses is some(uses) and block.allocated < uses.first <= time <= uses.last
    :free => block.freed is some(freed)
      and block.allocated < freed == time
      and if block.uses is some(uses) { uses.last < time }
  }
}

spec fn has_event(events: [Event], time: Int, action: Action, block: Int) -> Bool {
  0 <= time < events.size and events[time].action == action and events[time].block == block
}

pub fn Trace.new() -> Trace { Trace {} }

pub fn Trace.end(self) -> Time { Time(@events.size) }

pub fn Trace.line_at(self, time: Time) -> LineId { @events[time].line }

pub fn Trace.add_line(edit self, take name: Text) -> LineId {
  @lines.push(name)
  LineId(@lines.size - 1)
}

pub fn Trace.add_alloc(edit self, address: u64, size: Int, line: LineId) -> BlockId {
  require size >= 0

  now = @next_time()
  if size > max_total_bytes - @total_bytes { fail Overflow.too_many_bytes }
  block = BlockId(@blocks.size)
  @total_bytes += size
  @blocks.push(Block { address, size, allocated: now })
  @events.push(Event { action: :alloc, block, line })
  block
}

pub fn Trace.add_use(edit self, block: BlockId, line: LineId) {
  require block < @blocks.size and @blocks[block].freed is none

  now = @next_time()
  first = @blocks[block].uses?.first else now
  @blocks[block].uses = Uses { first, last: now }
  @events.push(Event { action: :use, block, line })
}

pub fn Trace.add_free(edit self, block: BlockId, line: LineId) {
  require block < @blocks.size and @blocks[block].freed is none

  @blocks[block].freed = @next_time()
  @events.push(Event { action: :free, block, line })
}

fn Trace.next_time(self) -> Time {
  if @events.size >= max_events { fail Overflow.too_many_events }
  @end()
}
