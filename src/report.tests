import ./confirm
import ./plan
import ./testing/drawn
import ./testing/model { Edit }
import ./testing/row { Row, text_of_rows }
import ./testing/traces { parse }

fn report_on(text: Str, max_changes: Size = 5) -> Text {
  trace = parse(text)
  chosen = plan.choose(trace, max_changes)
  describe(trace, chosen, confirm.replay_plan(trace, chosen))
}

test "an empty trace has a peak with no place" {
  expect report_on("").starts_with("""
    Trace: 0 events, 0 blocks
    Peak:  0 bytes

    No change is proposed.
    No other change would lower it.
    """)
}

test "dropping a block that's never used is pointed out" {
  expect report_on("alloc 1 8 a\nfree 1 f").contains("""
    1. Allocate later at a
       Idle:  1 block, 8 bytes in all, for up to 2 events (16 byte-events)
       Check: 1 block with no recorded use would never be allocated
       Gain:  8 bytes
       Peak:  0 bytes

    1 change lowers the peak by 8 bytes.
    """)
}

test "a line's blocks are added up, and dropping only some of them is pointed out too" {
  text = "alloc 1 8 a\nalloc 2 4 a\nalloc 3 2 a\nuse 1 u\nfree 1 f\nfree 2 f\nfree 3 f"
  expect report_on(text).contains("""
    1. Allocate later at a
       Idle:  3 blocks, 14 bytes in all, for up to 5 events (54 byte-events)
       Where: just before the first use, such as u
       Check: 2 blocks with no recorded use would never be allocated
       Gain:  6 bytes
    """)
}

test "advice to add a free leaves out the blocks that are freed already" {
  text = "alloc 1 8 a\nalloc 2 8 a\nuse 1 u\nfree 1 f\nuse 2 u\nalloc 3 90 b\nuse 3 u\nfree 3 f"
  expect report_on(text).contains("""
    1. Add a free for the blocks from a
       Idle:  1 block, 8 bytes in all, for up to 4 events (32 byte-events)
       Where: just after the last use, such as u
       Skip:  1 block that the program already frees
       Gain:  8 bytes
    """)
}

test "a block that a realloc ends is one that the program already frees" {
  text = "alloc 1 8 a\nrealloc 1 1 16 r\nrealloc 1 1 32 r\nalloc 2 90 b\nuse 2 u"
  expect report_on(text).contains("""
    1. Add a free for the blocks from r
       Idle:  1 block, 32 bytes in all, for up to 3 events (96 byte-events)
       Where: just after the last use, such as r
       Skip:  1 block that the program already frees
    """)
}

test "advice to free earlier keeps the free of a block that's never used" {
  text = "alloc 1 8 a\nuse 1 u\nalloc 2 9 b\nuse 2 u\nfree 2 g\nfree 1 f\nalloc 1 8 a\nfree 1 f"
  expect report_on(text).contains("""
    1. Free earlier at f
       Idle:  1 block, 8 bytes in all, for up to 4 events (32 byte-events)
       Where: just after the last use, such as u
       Skip:  1 block with no recorded use, which this line still has to free
       Gain:  8 bytes
    """)
}

test "a step with no gain says so, and a plan that's cut short says what more could do" {
  text = "alloc 1 8 a\nfree 1 f\nalloc 1 8 b\nfree 1 f"
  expect report_on(text).contains("Gain:  none yet\n   Peak:  8 bytes at event 3, b\n")
  expect report_on(text, 1)
    .contains("No change is proposed.\nMore changes could bring it down to 0 bytes.")
}

test "a peak that a moved allocation reaches is placed at the block's first use" {
  expect report_on("alloc 1 8 a\nalloc 2 4 b\nuse 2 u\nfree 2 f\nuse 1 first\nuse 1 last")
    .contains("Gain:  4 bytes\n   Peak:  8 bytes at event 5, first\n")
}

test "a lower peak with a larger heap gets a warning" {
  // Freed early, block 1 leaves a hole that block 3 splits, so block 4 no longer fits there.
  text = """
    alloc 1 160 a
    use 1 u
    alloc 2 16 a
    use 2 u
    use 1 u
    alloc 3 48 a
    use 3 u
    free 1 late
    alloc 4 144 a
    use 4 u
    use 2 u
    use 3 u
    """
  expect report_on(text).ends_with("""
    Peak of live bytes       224        208
    Best-fit heap size       224        320
    Confirmed: the peak is as predicted, and every use finds its block live.
    Warning: the changes leave holes that make this heap larger.

    """)
}

test "a line's name can't control the terminal" {
  expect not report_on("alloc 1 8 a\u{1b}[2J").contains("\u{1b}")
}

test "a block with no size can be used elsewhere too, but a realloc's old block doesn't count" {
  text = """
    alloc 1 8 a
    use 1 u
    alloc 2 9 b
    use 2 u
    free 2 g
    free 1 f
    alloc 1 0 a
    use 1 empty
    free 1 f
    alloc 1 1 a
    realloc 1 1 1 f
    """
  expect report_on(text).contains(
    """
         Where: just after the last use, such as u
         Also:  1 block last used elsewhere, such as empty
         Gain:  8 bytes
      """.trim_start()
  )
}

test "an empty block saves nothing at the peak, so a larger one that isn't idle comes first" {
  text = """
    alloc 1 8 a
    use 1 saves
    alloc 2 0 a
    use 2 empty
    alloc 3 90 b
    use 3 u
    free 3 g
    free 2 f
    free 1 f
    alloc 1 50 a
    use 1 tight
    free 1 f
    """
  expect report_on(text)
    .contains("such as saves\n   Also:  2 blocks last used elsewhere, such as tight\n")
}

test "an added free's unused leaks come last, and count even if another step drops them" {
  text = """
    alloc 1 8 a
    free 1 f
    alloc 1 100 a
    use 1 u
    alloc 3 10 a
    alloc 2 200 b
    use 2 u
    """
  report = report_on(text)
  expect report.contains("""
    1. Add a free for the blocks from a
       Idle:  1 block, 100 bytes in all, for up to 4 events (400 byte-events)
       Where: just after the last use, such as u
       Skip:  1 block that the program already frees
       Skip:  1 block with no recorded use for a free to follow
       Gain:  100 bytes
    """)
  expect report.contains("Check: 2 blocks with no recorded use would never be allocated")
}

// The model's traces never have 1 KiB live, so these are all in plain bytes.
fn expected_peak_row(rows: [Row], bytes: Int, place: Int) -> Text {
  if bytes == 0 { return "Peak:  0 bytes" }
  "Peak:  {bytes.with_noun("byte")} at event {place + 1}, {rows[place].line}"
}

table expected_heading(kind: model.Kind) -> Str {
  :allocate_later => "Allocate later at"
  :free_earlier   => "Free earlier at"
  :add_free       => "Add a free for the blocks from"
}

// Each used block of a step has the place that Where names, or Also counts it.
fn expected_place_rows(rows: [Row], change: Edit, peak_place: Int) -> List<Text> {
  (side, end) = if change.kind is :allocate_later { ("before", "first") } else { ("after", "last") }
  places = model.ranked_places(rows, change, peak_place)
  best = places.first() else return []
  where_row = "Where: just {side} the {end} use, such as {best}"
  others = places.filter(line => line != best)
  next = others.first() else return [where_row]
  [where_row, "Also:  {others.size.with_noun("block")} {end} used elsewhere, such as {next}"]
}

// Each unused block of a step is in one row, which is true of the saved trace. Another row counts
// the blocks that an added free would free twice.
fn expected_count_rows(rows: [Row], change: Edit, saved: [Row]) -> List<Text> {
  fates = model.fates_of_unused(rows, change, saved)
  gone = fates.count(fate => fate is :never_allocated)
  freed = fates.count(fate => fate is :freed)
  unused: List<(Str, Int, Str)> = match change.kind {
    :allocate_later => [("Check:", gone, "with no recorded use would never be allocated")]
    :free_earlier => [
      ("Skip: ", freed, "with no recorded use, which this line still has to free"),
      ("Skip: ", gone, "that another step drops, which this line then must not free"),
    ]
    :add_free => [("Skip: ", fates.size - freed, "with no recorded use for a free to follow")]
  }

  expect unused.sum(((_, count, _)) => count) == fates.size

  already_freed: List<(Str, Int, Str)> = [
    ("Skip: ", model.count_freed_twice(rows, change), "that the program already frees"),
  ]
  (already_freed + unused)
    .filter(((_, count, _)) => count > 0)
    .map(((label, count, which)) => "{label} {count.with_noun("block")} {which}")
}

// A report's rows from its first peak through its last step, apart from the `Idle:` rows, whose
// numbers the model doesn't work out.
fn step_rows_in(report: Str) -> List<Text> {
  paragraphs = report.split_text("\n\n").list()
  paragraphs[..paragraphs.size - 2]  // The last two are the conclusion and the heap replay.
    .flat_map(paragraph => paragraph.lines().map(row => "{row.trim()}"))
    .filter(row => not row.starts_with("Trace:") and not row.starts_with("Idle:"))
}

// Checks a report's changes, places, counts, gains and peaks.
fn expect_models_report(rows: [Row]) {
  // A block's row depends on the plan's other steps. A limit of 2 cuts many plans short, 5 is the
  // default, and 20 is more changes than a drawn trace has.
  limit = each(2, 5, 20)
  choices = model.greedy(rows, limit)
  saved = model.apply(rows, choices.map(choice => choice.change))
  var peak = model.peak_of(rows), place = model.place_of_peak(rows, rows, [])
  var expected: List<Text> = [expected_peak_row(rows, peak, place)]
  for at, choice in choices {
    gain = peak - choice.peak
    expected.push("{at + 1}. {expected_heading(choice.change.kind)} {choice.change.line}")
    expected.append(expected_place_rows(rows, choice.change, place))
    expected.append(expected_count_rows(rows, choice.change, saved))
    expected.push("Gain:  {if gain > 0 { gain.with_noun("byte") } else { "none yet" }}")
    expected.push(expected_peak_row(rows, choice.peak, choice.place))
    (peak, place) = (choice.peak, choice.place)
  }

  expect step_rows_in(report_on(text_of_rows(rows), limit)).join("\n") == expected.join("\n")
}

// In 8 rows many blocks are never used or never freed, and in 20 a line has several of each kind.
test "the report on a short trace is the model's" (seed: u32) {
  expect_models_report(drawn.random_rows(seed, each(8, 20)))
}

// Here a line has many blocks, with different places to rank.
test "the report on a long trace is the model's" (seed: u32) {
  expect_models_report(drawn.random_rows(seed, model.max_greedy_rows))
}

test "the report on a trace of any length is the model's" (seed: u32) {
  expect_models_report(drawn.random_rows(seed, drawn.any_count(seed, model.max_greedy_rows)))
}
