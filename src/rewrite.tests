import random
import ./model { Edit }
import ./plan
import ./samples { parse, text_of }

test "every kind of change, worked by hand" {
  trace = parse("""
    alloc 0x1 10 a
    alloc 0x2 20 leak
    alloc 0x3 30 a
    use 0x2 first
    use 0x1 first
    use 0x2 last
    use 0x1 last
    free 0x3 f
    free 0x1 f
    """)
  expect text_of(trace, apply(trace, idle.all_changes(trace))) == """
    alloc 0x2 20 leak
    use 0x2 first
    alloc 0x1 10 a
    use 0x1 first
    use 0x2 last
    free 0x2 last
    use 0x1 last
    free 0x1 f

    """
}

test "any set of changes gives the model's trace, which still makes sense" (seed: u32) {
  var rows = model.random_rows(seed, Int(seed % 61)), rng = random.new(seed)
  trace = parse(model.text_of(rows))
  changes = idle.all_changes(trace).filter(_ => rng.below(2) == 0)
  for change in changes {
    rows = model.apply(rows, Edit { line: trace.lines[change.line], kind: change.kind.name })
  }

  text = text_of(trace, apply(trace, changes))
  expect text == model.text_of(rows)

  // The parser would refuse a use of a block that isn't live.
  uses = parse(text).events.count(event => event.action is :use(_))
  expect uses == trace.events.count(event => event.action is :use(_))
}

// It's too long for the model's search, and makes a deeper tree.
test "each step's peak, and its place, are those of its rewritten trace" (seed: u32) {
  recorded = model.random_rows(seed, 600)
  trace = parse(model.text_of(recorded))
  var changes = List<Change>(), edits = List<Edit>(), rows = copy recorded
  for step in plan.choose(trace, 20).steps {
    changes.push(step.change)
    var live = 0, peak = 0
    for event in apply(trace, changes) {
      if event.action is :alloc(id) { live += trace.blocks[id].size }
      if event.action is :free(id) { live -= trace.blocks[id].size }
      peak = max(peak, live)
    }

    expect step.peak.bytes == peak

    made = Edit { line: trace.lines[step.change.line], kind: step.change.kind.name }
    edits.push(made)
    rows = model.apply(rows, made)
    expect text_of(trace, apply(trace, changes)) == model.text_of(rows)
    expect step.peak.time == model.place_of_peak(recorded, rows, edits)
  }
}
