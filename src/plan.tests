import ./testing/drawn
import ./testing/model { Choice }
import ./testing/row { text_of_rows }
import ./testing/traces { edit_of, parse }

fn steps_for(text: Str, max_changes: Size) -> List<Text> {
  trace = parse(text)
  choose(trace, max_changes).steps.map(step => {
    "{step.change.kind.name} {trace.lines[step.change.line]}: {step.peak.bytes} at {step.peak.time}"
  })
}

// The lines a and b each leave 10 idle bytes at one of two equal peaks.
const twin_peaks = """
  alloc 1 10 a
  alloc 9 50 work
  use 9 work
  free 9 work
  use 1 u
  free 1 f
  alloc 2 10 b
  alloc 9 50 work
  use 9 work
  use 9 work
  free 9 work
  use 2 u
  free 2 f
  """

test "a step that gains nothing is kept if it leads to one that does" {
  expect steps_for(twin_peaks, 5) == ["allocate_later a: 60 at 7", "allocate_later b: 50 at 1"]
  expect steps_for(twin_peaks, 1).is_empty()
}

test "the gain counts, and not the bytes that are idle at the peak" {
  // The line big has 40 idle bytes at the peak, but its first use would be almost as high.
  text = """
    alloc 1 40 big
    alloc 2 10 small
    alloc 3 20 work
    use 3 work
    alloc 4 1 work
    use 4 work
    free 4 work
    use 1 u
    free 1 f
    use 3 work
    free 3 work
    use 2 u
    """
  expect steps_for(text, 1) == ["allocate_later small: 61 at 4"]
}

test "an empty trace needs no changes" {
  expect choose(parse(""), 5) == Plan { start: Peak { bytes: 0, time: 0 }, steps: [], lowest: 0 }
}

test "the plan is the model's" (seed: u32) {
  count = drawn.any_count(seed, model.max_greedy_rows)
  rows = each(drawn.random_rows(seed, count), drawn.phased_rows(seed))
  trace = parse(text_of_rows(rows))
  limit = each(1, 3, 20)
  plan = choose(trace, limit)
  choices = plan.steps.map(step => {
    change = edit_of(trace, step.change)
    Choice { change, area: Int(step.totals.area), peak: step.peak.bytes, place: step.peak.time }
  })

  expect plan.start.bytes == model.peak_of(rows)
  expect plan.start.time == model.place_of_peak(rows, rows, [])
  expect choices == model.greedy(rows, limit)
  expect plan.lowest == model.peak_of(model.apply(rows, model.all_edits(rows)))
}
