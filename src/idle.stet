// Measures the stretches in which blocks sit idle, and groups them by the change that would end
// them.
//
// A block is held from the event that allocates it through the one that frees it, or through the
// trace's end. Its idle stretches lie on either side of its uses and never overlap, so what one
// change saves doesn't depend on which others are made.
import ./profile { Builder, Profile, Span }
import ./trace { Block, LineId, Time, Trace }

pub type Kind =
  | allocate_later  // Allocate the line's blocks just before their first use.
  | free_earlier    // Free the blocks that the line frees just after their last use.
  | add_free        // Free the blocks that the line allocates and leaks, just after their last use.

pub data Change { line: LineId, kind: Kind }

pub data Totals {
  blocks: Int = 0,
  unused_blocks: Int = 0,
  bytes: Int = 0,
  longest: Int = 0,  // in events
  area: i128 = 0,    // in bytes times events

  // The use that borders the stretch with the largest area, which shows where the line should go.
  main_use: Time? = none,
}

pub data Group { change: Change, totals: Totals, savings: Profile }

pub fn held(block: Block, end: Time) -> Span {
  Span { from: block.allocated, until: (block.freed else end) + 1 }
}

// Returns none if the allocation is already as late as it can be.
pub fn stretch_before(block: Block, end: Time) -> Span? {
  uses = block.uses else return held(block, end)
  if uses.first == block.allocated + 1 { return none }
  Span { from: block.allocated, until: uses.first }
}

// Returns none if the free is already as early as it can be.
pub fn stretch_after(block: Block, end: Time) -> Span? {
  uses = try block.uses
  freed = block.freed else end
  if freed == uses.last + 1 { return none }
  Span { from: uses.last + 1, until: freed + 1 }
}

pub proof fn no_block_is_idle_at_a_use(trace: Trace, time: Time) {
  require time < trace.events.size and trace.events[time].action is :use

  spec block = trace.blocks[trace.events[time].block]
  claim if stretch_before(block, trace.end()) is some(stretch) { stretch.until <= time }
  claim if stretch_after(block, trace.end()) is some(stretch) { time < stretch.from }
}

pub fn change_before(trace: Trace, block: Block) -> Change {
  Change { line: trace.line_at(block.allocated), kind: :allocate_later }
}

pub fn change_after(trace: Trace, block: Block) -> Change {
  match block.freed {
    some(freed) => Change { line: trace.line_at(freed), kind: :free_earlier }
    none => Change { line: trace.line_at(block.allocated), kind: :add_free }
  }
}

// Numbers the changes from 0, by line and then by kind.
pub fn Change.index(self) -> Int { Int(@line) * Kind.all.size + Int(@kind) }

// Lists every change that can be named in a trace, at its index.
pub fn all_changes(trace: Trace) -> List<Change> {
  kinds = Kind.all.size
  List.filled_by(trace.lines.size * kinds, index => Change {
    line: LineId(index / kinds),
    kind: Kind.all[index % kinds],
  })
}

type Tally {
  change: Change,
  totals: Totals = Totals {},
  savings: Builder = Builder(),
  main_area: i128 = 0,
}

fn Tally.add(edit self, block: Block, stretch: Span) {
  length = Int(stretch.until - stretch.from)
  @totals.blocks += 1
  @totals.unused_blocks += Int(block.uses is none)
  @totals.bytes += block.size
  @totals.longest = max(@totals.longest, length)
  area = i128(block.size) * length
  @totals.area += area
  @savings.add(stretch, block.size)
  if area > @main_area and block.uses is some(uses) {
    @main_area = area
    @totals.main_use = if @change.kind is :allocate_later { uses.first } else { uses.last }
  }
}

pub spec fn largest_first(groups: [Group]) -> Bool {
  every i in 0..groups.size {
    every j in i..groups.size { groups[i].totals.area >= groups[j].totals.area }
  }
}

// Returns a group for each change that would save something, with the largest area first. Equal
// areas are in the order of their changes' indexes.
pub fn find_groups(trace: Trace) -> List<Group> {
  claim largest_first(result)

  end = trace.end()
  var tallies = all_changes(trace).map(change => Tally { change })
  for block in trace.blocks {
    if stretch_before(block, end) is some(stretch) {
      tallies[change_before(trace, block).index()].add(block, stretch)
    }

    if stretch_after(block, end) is some(stretch) {
      tallies[change_after(trace, block).index()].add(block, stretch)
    }
  }

  var groups = List<Group>()
  for tally in take tallies {
    Tally { change, totals, savings, .. } = take tally
    if totals.area > 0 {
      groups.push(Group { change, totals, savings: savings.finish(end + 1) })
    }
  }

  groups.sort_with((a, b) => a.totals.area > b.totals.area)
  groups
}
