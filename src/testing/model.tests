// A slow, plain version of the spec, which calls nothing in the program. It tries each change by
// moving events in a list, and adding up the live bytes again.
import ./row { Block, Row }

pub type Kind = allocate_later | free_earlier | add_free

// A change, as the model names it.
pub data Edit { line: Text, kind: Kind }

pub data Choice { change: Edit, area: Int, peak: Int, place: Int }

pub fn peak_of(rows: [Row]) -> Int {
  var live = 0, peak = 0
  for row in rows {
    match row.action {
      :alloc(block) => live += block.size
      :use(_) => {}
      :realloc(ended, started) => {
        live -= ended.size
        counted = if ended.address == started.address {
          max(ended.size, started.size)
        } else {
          ended.size + started.size
        }

        peak = max(peak, live + counted)
        live += started.size
      }
      :free(block) => live -= block.size
    }

    peak = max(peak, live)
  }

  peak
}

fn start_of(rows: [Row], block: Block) -> Int {
  rows.find_where(row => row.started() == block) else panic("every block is allocated")
}

fn end_of(rows: [Row], block: Block) -> Int? { rows.find_where(row => row.ended() == block) }

fn first_use(rows: [Row], block: Block) -> Int? {
  rows.find_where(row => row.rank_of(block) is not none)
}

fn last_use(rows: [Row], block: Block) -> Int? {
  rows.find_last_where(row => row.rank_of(block) is not none)
}

// The position in `recorded` of the first event to reach the peak of `rewritten`, which has these
// changes. An allocation that has moved is placed at its first use.
pub fn place_of_peak(recorded: [Row], rewritten: [Row], changes: [Edit]) -> Int {
  peak = peak_of(rewritten)
  if peak == 0 { return 0 }

  var count = 1
  while peak_of(rewritten[..count]) < peak { count += 1 }
  row = rewritten[count - 1]
  allocated = recorded.find(row) else panic("only an allocation or a realloc raises the peak")
  :alloc(block) = row.action else return allocated
  if not changes.has(Edit { line: row.line, kind: :allocate_later }) { return allocated }

  first = first_use(recorded, block) else panic("an unused block would be dropped")
  if first == allocated + 1 { allocated } else { first }
}

// The blocks that a change's line allocates or frees. A realloc never moves, but its new block may
// need a free.
fn blocks_at_line(rows: [Row], change: Edit) -> List<Block> {
  rows.filter_map(row => {
    if row.line != change.line { return none }
    match change.kind {
      :allocate_later => if row.action is :alloc(block) { block } else { none }
      :free_earlier => if row.action is :free(block) { block } else { none }
      :add_free => row.started()
    }
  })
}

// A row's place in the rewritten trace: the recorded event that it's at, whether it's before that
// (-1) or after it (1), and where that event names its block.
fn beside(rows: [Row], at: Int, side: Int, block: Block) -> (Int, Int, Int) {
  (at, side, rows[at].rank_of(block) else panic("that event is a use of the block"))
}

pub fn apply(rows: [Row], changes: [Edit]) -> List<Row> {
  var places = List.filled_by(rows.size, at => (at, 0, 0)), all = copy rows, dropped = List<Block>()
  for change in changes {
    for block in blocks_at_line(rows, change) {
      match change.kind {
        :allocate_later => {
          at = start_of(rows, block)
          match first_use(rows, block) {
            some(first) => if first != at + 1 { places[at] = beside(rows, first, -1, block) }
            none => dropped.push(block)
          }
        }
        :free_earlier => {
          at = end_of(rows, block) else panic("this line frees the block")
          last = last_use(rows, block) else continue
          if last != at - 1 { places[at] = beside(rows, last, 1, block) }
        }
        :add_free => {
          last = last_use(rows, block) else continue
          if end_of(rows, block) is none {
            all.push(Row { action: :free(block), line: rows[last].line })
            places.push(beside(rows, last, 1, block))
          }
        }
      }
    }
  }

  order = List.filled_by(all.size, at => at).sorted_by(at => places[at])
  order
    .map(at => all[at])
    .filter(row => not (row.action is :alloc(block) | :free(block) and dropped.has(block)))
}

// A block's size times the length of its stretch, in the trace as it was recorded. That counts the
// event that moves and those that it passes. An event that's next to its use doesn't move.
fn block_area(rows: [Row], change: Edit, block: Block) -> Int {
  allocated = start_of(rows, block)
  freed = end_of(rows, block)
  end = freed else rows.size
  gap = match (change.kind, first_use(rows, block), last_use(rows, block)) {
    (:allocate_later, some(first), _) => first - allocated
    (:allocate_later, none, _) => end - allocated + 1
    (:free_earlier, _, some(last)) => end - last
    (:add_free, _, some(last)) if freed is none => end - last
    (:free_earlier, _, none) | (:add_free, _, _) => 0
  }

  if gap > 1 { block.size * gap } else { 0 }
}

fn area_of(rows: [Row], change: Edit) -> Int {
  blocks_at_line(rows, change).sum(block => block_area(rows, change, block))
}

// Whether a change would end a stretch of this block that has at least one byte idle at this
// recorded event.
fn saves_at(rows: [Row], change: Edit, block: Block, place: Int) -> Bool {
  allocated = start_of(rows, block)
  end = end_of(rows, block) else rows.size
  side = if change.kind is :allocate_later { rows[..place + 1] } else { rows[place..] }
  block_area(rows, change, block) > 0
    and allocated <= place <= end
    and first_use(side, block) is none
}

fn is_idle_at(rows: [Row], change: Edit, place: Int) -> Bool {
  blocks_at_line(rows, change).any(block => saves_at(rows, change, block, place))
}

// A step's blocks, idle or not.
fn blocks_of(rows: [Row], change: Edit) -> List<Block> {
  blocks_at_line(rows, change)
    .filter(block => change.kind is not :add_free or end_of(rows, block) is none)
}

// The line of the use that a change would put a block's allocation or free next to.
fn place_of(rows: [Row], change: Edit, block: Block) -> Text? {
  at = if change.kind is :allocate_later { first_use(rows, block) } else { last_use(rows, block) }
  rows[try at].line
}

// The place of each of a step's blocks that's used, with the best block's first, if the peak before
// the step is at this event.
pub fn ranked_places(rows: [Row], change: Edit, peak: Int) -> List<Text> {
  blocks_of(rows, change)
    .sorted_by(
      block => (not saves_at(rows, change, block, peak), -block.size, start_of(rows, block))
    )
    .filter_map(block => place_of(rows, change, block))
}

// How many blocks would be freed twice, if a change's heading were followed for all of its line's.
pub fn count_freed_twice(rows: [Row], change: Edit) -> Int {
  if change.kind is not :add_free { return 0 }
  blocks_at_line(rows, change).count(block => end_of(rows, block) is not none)
}

pub type Fate = never_allocated | freed | leaked

// What becomes of each of a step's unused blocks in the saved trace.
pub fn fates_of_unused(rows: [Row], change: Edit, saved: [Row]) -> List<Fate> {
  blocks_of(rows, change).filter(block => last_use(rows, block) is none).map(block => {
    if not saved.any(row => row.started() == block) { return Fate.never_allocated }
    if end_of(saved, block) is none { Fate.leaked } else { Fate.freed }
  })
}

pub fn all_edits(rows: [Row]) -> List<Edit> {
  var edits = List<Edit>()
  for row in rows {
    for kind in Kind.all { edits.push_unique(Edit { line: row.line, kind }) }
  }

  edits
}

// `greedy` rewrites the whole trace for each change at each step, so the tests that run it on
// thousands of drawn traces keep to this many rows.
pub const max_greedy_rows = 46

pub fn greedy(recorded: [Row], limit: Int) -> List<Choice> {
  var rows = copy recorded, choices = List<Choice>()
  var edits = all_edits(recorded).filter(change => area_of(recorded, change) > 0)
  for _ in 0..limit {
    tried = edits.map(change => {
      changes = choices.map(choice => choice.change) + [change]
      rewritten = apply(recorded, changes)
      Choice {
        change,
        area: area_of(recorded, change),
        peak: peak_of(rewritten),
        place: place_of_peak(recorded, rewritten, changes),
      }
    })

    place = choices.last()?.place else place_of_peak(recorded, recorded, [])
    gaining = tried.filter(choice => choice.peak < peak_of(rows))
    at_peak = tried.filter(choice => is_idle_at(recorded, choice.change, place))
    best = gaining.min_by(choice => (choice.peak, -choice.area))
      else at_peak.min_by(choice => -choice.area)
      else break
    edits.retain(change => change != best.change)
    choices.push(best)
    rows = apply(recorded, choices.map(choice => choice.change))
  }

  // Keep the fewest steps that reach the final peak.
  if peak_of(rows) == peak_of(recorded) { return [] }
  choices.truncate(choices.count(choice => choice.peak > peak_of(rows)) + 1)
  choices
}
