// A slow, plain version of the spec, which calls nothing in the program. It tries each change by
// moving events in a list, and adding up the live bytes again.
import ./row { Row }

pub type Kind = allocate_later | free_earlier | add_free

// A change, as the model names it.
pub data Edit { line: Text, kind: Kind }

pub data Choice { change: Edit, area: Int, peak: Int, place: Int }

pub fn peak_of(rows: [Row]) -> Int {
  var live = 0, peak = 0
  for row in rows {
    if row.action == "alloc" { live += row.size }
    if row.action == "free" { live -= row.size }
    if row.ended is some(ended) {
      live -= ended.size
      counted = if ended.address == row.address {
        max(ended.size, row.size)
      } else {
        ended.size + row.size
      }

      peak = max(peak, live + counted)
      live += row.size
    }

    peak = max(peak, live)
  }

  peak
}

fn start_of(rows: [Row], block: Int) -> Int {
  rows.find_where(row => row.has_size() and row.block == block)
    else panic("every block is allocated")
}

fn end_of(rows: [Row], block: Int) -> Int? {
  rows.find_where(row => (row.action == "free" and row.block == block) or row.ended?.block == block)
}

fn first_use(rows: [Row], block: Int) -> Int? {
  rows.find_where(row => row.rank_of(block) is not none)
}

fn last_use(rows: [Row], block: Int) -> Int? {
  rows.find_last_where(row => row.rank_of(block) is not none)
}

// The position in `recorded` of the first event to reach the peak of `rewritten`, which has these
// changes. An allocation that has moved is placed at its first use.
pub fn place_of_peak(recorded: [Row], rewritten: [Row], changes: [Edit]) -> Int {
  peak = peak_of(rewritten)
  if peak == 0 { return 0 }

  var count = 1
  while peak_of(rewritten[..count]) < peak { count += 1 }
  row = rewritten[count - 1]
  allocated = recorded.find(row) else panic("only an allocation or a realloc raises the peak")
  if row.action == "realloc" { return allocated }
  if not changes.has(Edit { line: row.line, kind: :allocate_later }) { return allocated }

  first = first_use(recorded, row.block) else panic("an unused block would be dropped")
  if first == allocated + 1 { allocated } else { first }
}

// The rows of the allocations or frees that a change is about. A realloc never moves, but its new
// block may need a free.
fn rows_of(rows: [Row], change: Edit) -> List<Row> {
  rows.filter(
    row => row.line == change.line and match change.kind {
      :allocate_later => row.action == "alloc"
      :free_earlier => row.action == "free"
      :add_free => row.has_size()
    }
  )
}

// A row's place in the rewritten trace: the recorded event that it's at, whether it's before that
// (-1) or after it (1), and where that event names its block.
fn beside(rows: [Row], at: Int, side: Int, block: Int) -> (Int, Int, Int) {
  (at, side, rows[at].rank_of(block) else panic("that event is a use of the block"))
}

pub fn apply(rows: [Row], changes: [Edit]) -> List<Row> {
  var places = List.filled_by(rows.size, at => (at, 0, 0)), all = copy rows, dropped = List<Int>()
  for change in changes {
    for row in rows_of(rows, change) {
      at = rows.find(row) else panic("the row came from this list")
      match (change.kind, first_use(rows, row.block), last_use(rows, row.block)) {
        (:allocate_later, some(first), _) if first != at + 1 => {
          places[at] = beside(rows, first, -1, row.block)
        }
        (:allocate_later, none, _) => dropped.push(row.block)
        (:free_earlier, _, some(last)) if last != at - 1 => {
          places[at] = beside(rows, last, 1, row.block)
        }
        (:add_free, _, some(last)) if end_of(rows, row.block) is none => {
          all.push(Row { ..row, action: "free", line: rows[last].line, ended: none })
          places.push(beside(rows, last, 1, row.block))
        }
        (:allocate_later, some(_), _) | (:free_earlier, _, _) | (:add_free, _, _) => {}
      }
    }
  }

  order = List.filled_by(all.size, at => at).sorted_by(at => places[at])
  order.map(at => all[at]).filter(row => not dropped.has(row.block))
}

// How many blocks would be freed twice, or leak, if a change's heading were followed for every
// block of its line. One that the saved trace never allocates can't leak.
pub fn blocks_harmed_by(rows: [Row], change: Edit, saved: [Row]) -> Int {
  rows_of(rows, change).count(row => {
    recorded_frees = Int(end_of(rows, row.block) is not none)
    frees = match change.kind {
      :add_free => recorded_frees + 1
      :free_earlier => Int(last_use(rows, row.block) is not none)
      :allocate_later => recorded_frees
    }

    frees > 1 or (frees < recorded_frees and saved.any(other => other.block == row.block))
  })
}

// A block's size times the length of its stretch, in the trace as it was recorded. That counts the
// event that moves and those that it passes. An event that's next to its use doesn't move.
fn block_area(rows: [Row], change: Edit, row: Row) -> Int {
  allocated = start_of(rows, row.block)
  freed = end_of(rows, row.block)
  end = freed else rows.size
  gap = match (change.kind, first_use(rows, row.block), last_use(rows, row.block)) {
    (:allocate_later, some(first), _) => first - allocated
    (:allocate_later, none, _) => end - allocated + 1
    (:free_earlier, _, some(last)) => end - last
    (:add_free, _, some(last)) if freed is none => end - last
    (:free_earlier, _, none) | (:add_free, _, _) => 0
  }

  if gap > 1 { row.size * gap } else { 0 }
}

fn area_of(rows: [Row], change: Edit) -> Int {
  rows_of(rows, change).sum(row => block_area(rows, change, row))
}

// Whether a change would end a stretch of this row's block that has at least one byte idle at this
// recorded event.
fn saves_at(rows: [Row], change: Edit, row: Row, place: Int) -> Bool {
  allocated = start_of(rows, row.block)
  end = end_of(rows, row.block) else rows.size
  side = if change.kind is :allocate_later { rows[..place + 1] } else { rows[place..] }
  block_area(rows, change, row) > 0
    and allocated <= place <= end
    and first_use(side, row.block) is none
}

fn is_idle_at(rows: [Row], change: Edit, place: Int) -> Bool {
  rows_of(rows, change).any(row => saves_at(rows, change, row, place))
}

// The rows of a step's blocks, idle or not.
fn blocks_of(rows: [Row], change: Edit) -> List<Row> {
  rows_of(rows, change)
    .filter(row => change.kind is not :add_free or end_of(rows, row.block) is none)
}

// The line of the use that a change would put a block's allocation or free next to.
fn place_of(rows: [Row], change: Edit, block: Int) -> Text? {
  at = if change.kind is :allocate_later { first_use(rows, block) } else { last_use(rows, block) }
  rows[try at].line
}

// The place of each of a step's blocks that's used.
pub fn places_of(rows: [Row], change: Edit) -> List<Text> {
  blocks_of(rows, change).filter_map(row => place_of(rows, change, row.block))
}

// The same places, with the best block's first, if the peak before the step is at this event.
pub fn ranked_places(rows: [Row], change: Edit, peak: Int) -> List<Text> {
  blocks_of(rows, change)
    .sorted_by(row => (not saves_at(rows, change, row, peak), -row.size, start_of(rows, row.block)))
    .filter_map(row => place_of(rows, change, row.block))
}

pub type Fate = never_allocated | freed | leaked

// What becomes of each of a step's unused blocks in the saved trace.
pub fn fates_of_unused(rows: [Row], change: Edit, saved: [Row]) -> List<Fate> {
  blocks_of(rows, change).filter(row => last_use(rows, row.block) is none).map(row => {
    if not saved.any(other => other.block == row.block) { return Fate.never_allocated }
    if end_of(saved, row.block) is none { Fate.leaked } else { Fate.freed }
  })
}

pub fn all_edits(rows: [Row]) -> List<Edit> {
  var edits = List<Edit>()
  for row in rows {
    for kind in Kind.all { edits.push_unique(Edit { line: row.line, kind }) }
  }

  edits
}

pub fn greedy(recorded: [Row], limit: Int) -> List<Choice> {
  var rows = copy recorded, choices = List<Choice>()
  var edits = all_edits(recorded).filter(change => area_of(recorded, change) > 0)
  for _ in 0..limit {
    tried = edits.map(change => {
      changes = choices.map(choice => choice.change) + [change]
      rewritten = apply(recorded, changes)
      Choice {
        change,
        area: area_of(recorded, change),
        peak: peak_of(rewritten),
        place: place_of_peak(recorded, rewritten, changes),
      }
    })

    place = choices.last()?.place else place_of_peak(recorded, recorded, [])
    gaining = tried.filter(choice => choice.peak < peak_of(rows))
    at_peak = tried.filter(choice => is_idle_at(recorded, choice.change, place))
    best = gaining.min_by(choice => (choice.peak, -choice.area))
      else at_peak.min_by(choice => -choice.area)
      else break
    edits.retain(change => change != best.change)
    choices.push(best)
    rows = apply(recorded, choices.map(choice => choice.change))
  }

  // Keep the fewest steps that reach the final peak.
  if peak_of(rows) == peak_of(recorded) { return [] }
  choices.truncate(choices.count(choice => choice.peak > peak_of(rows)) + 1)
  choices
}
