import random
import ./change { all_changes }
import ./plan
import ./testing/drawn
import ./testing/model { Edit }
import ./testing/row { text_of_rows }
import ./testing/traces { edit_of, parse, text_of }

test "every kind of change, worked by hand" {
  trace = parse("""
    alloc 0x1 10 a
    alloc 0x2 20 leak
    alloc 0x3 30 a
    use 0x2 first
    use 0x1 first
    use 0x2 last
    use 0x1 last
    free 0x3 f
    free 0x1 f
    """)
  expect text_of(trace, apply(trace, all_changes(trace))) == """
    alloc 0x2 20 leak
    use 0x2 first
    alloc 0x1 10 a
    use 0x1 first
    use 0x2 last
    free 0x2 last
    use 0x1 last
    free 0x1 f

    """
}

test "events that move go in the order of their use's row, and those next to it stay put" {
  trace = parse("""
    alloc 0x1 10 a
    alloc 0x2 10 a
    alloc 0x3 10 leak
    alloc 0x4 10 a
    use 4,2,3,2,1 copy
    free 0x4 f
    free 0x1 f
    free 0x2 f
    """)
  expect text_of(trace, apply(trace, all_changes(trace))) == """
    alloc 0x4 10 a
    alloc 0x2 10 a
    alloc 0x3 10 leak
    alloc 0x1 10 a
    use 0x4,0x2,0x3,0x1 copy
    free 0x2 f
    free 0x3 copy
    free 0x1 f
    free 0x4 f

    """
}

test "a realloc never moves, though its old block's allocation and its new block's free do" {
  trace = parse("""
    alloc 0x1 10 a
    alloc 0x2 20 a
    realloc 0x1 0x3 30 grow
    realloc 0x2 0x2 5 a
    use 0x2 u
    free 0x3 a
    """)
  expect text_of(trace, apply(trace, all_changes(trace))) == """
    alloc 0x1 10 a
    realloc 0x1 0x3 30 grow
    free 0x3 a
    alloc 0x2 20 a
    realloc 0x2 0x2 5 a
    use 0x2 u
    free 0x2 u

    """
}

fn uses_of(rows: Str) -> List<Text> {
  rows.lines()
    .filter(row => row.starts_with("use") or row.starts_with("realloc"))
    .map(row => "{row}")
}

// The model only rewrites each trace and doesn't search, so these can be longer than a plan's.
test "any set of changes gives the model's trace, which still makes sense" (seed: u32) {
  rows = drawn.random_rows(seed, drawn.any_count(seed, 60))
  var rng = random.new(seed)
  trace = parse(text_of_rows(rows))
  changes = all_changes(trace).filter(_ => rng.below(2) == 0)
  edits = changes.map(change => edit_of(trace, change))
  text = text_of(trace, apply(trace, changes))
  expect text == text_of_rows(model.apply(rows, edits))

  // The parser would refuse a use of a block that isn't live.
  saved = parse(text)
  expect uses_of(text_of(saved, saved.events)) == uses_of(text_of_rows(rows))
  expect plan.choose(saved, 0).start.bytes == model.peak_of(model.apply(rows, edits))
}

// It's too long for the model's search, and makes a deeper tree.
test "each step's peak, and its place, are those of its rewritten trace" (seed: u32) {
  recorded = drawn.random_rows(seed, 600)
  trace = parse(text_of_rows(recorded))
  var changes = List<Change>(), edits = List<Edit>()
  for step in plan.choose(trace, 20).steps {
    changes.push(step.change)
    edits.push(edit_of(trace, step.change))
    rows = model.apply(recorded, edits)
    expect text_of(trace, apply(trace, changes)) == text_of_rows(rows)
    expect step.peak.bytes == model.peak_of(rows)
    expect step.peak.time == model.place_of_peak(recorded, rows, edits)
  }
}
