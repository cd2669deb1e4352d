// The report, as text for a person to read.
import printf
import unicode
import ./advice { Advice, Elsewhere }
import ./change { Kind }
import ./confirm { Outcome }
import ./curve { Peak }
import ./plan { Plan, Step }
import ./trace { LineId, Trace }

pub fn describe(trace: Trace, plan: Plan, outcome: Outcome) -> Text {
  var text = "Trace: {trace.events.size.with_noun("event")}, {trace.blocks.size.with_noun("block")}"
  if trace.addresses_left_out > 0 {
    text.add(", {trace.addresses_left_out.with_noun("address", "addresses")} left out")
  }

  text.add("\nPeak:  {describe_peak(trace, plan.start)}\n\n")

  advice_by_step = advice.for_steps(trace, plan)
  for at, step in plan.steps {
    text.add("{at + 1}. {heading(step.change.kind)} {line_name(trace, step.change.line)}\n")
    for detail in step_details(trace, step, advice_by_step[at], plan.peak_before(at)) {
      text.add("   {detail}\n")
    }

    text.add("\n")
  }

  text.add("{conclusion(plan)}\n\n{describe_replays(outcome)}")
  text
}

table heading(kind: Kind) -> Str {
  :allocate_later => "Allocate later at"
  :free_earlier   => "Free earlier at"
  :add_free       => "Add a free for the blocks from"
}

fn step_details(trace: Trace, step: Step, advice: Advice, previous: Peak) -> List<Text> {
  totals = step.totals
  var details: List<Text> = [
    "Idle:  {totals.blocks.with_noun("block")}, {short_size(totals.bytes)} in all, "
      + "for up to {totals.longest.with_noun("event")} "
      + "({totals.area.text().with_commas()} byte-events)",
  ]

  (side, end) = if step.change.kind is :allocate_later {
    ("before", "first")
  } else {
    ("after", "last")
  }

  if advice.place is some(line) {
    details.push("Where: just {side} the {end} use, such as {line_name(trace, line)}")
  }

  if advice.elsewhere is some(Elsewhere { blocks, place }) {
    others = blocks.with_noun("block")
    details.push("Also:  {others} {end} used elsewhere, such as {line_name(trace, place)}")
  }

  counts = advice.counts
  rows = [
    ("Check:", counts.dropped, "with no recorded use would never be allocated"),
    ("Skip: ", counts.already_freed, "that the program already frees"),
    ("Skip: ", counts.still_to_free, "with no recorded use, which this line still has to free"),
    (
      "Skip: ",
      counts.dropped_by_another,
      "that another step drops, which this line then must not free",
    ),
    ("Skip: ", counts.given_no_free, "with no recorded use for a free to follow"),
  ]

  for (label, count, which) in rows {
    if count > 0 { details.push("{label} {count.with_noun("block")} {which}") }
  }

  gain = previous.bytes - step.peak.bytes
  details.push("Gain:  {if gain > 0 { short_size(gain) } else { "none yet" }}")
  details.push("Peak:  {describe_peak(trace, step.peak)}")
  details
}

fn conclusion(plan: Plan) -> Text {
  final = plan.final_peak().bytes
  saved = plan.start.bytes - final
  changes = plan.steps.size.with_noun("change lowers", "changes lower")
  result = if saved > 0 {
    "{changes} the peak by {exact_size(saved)}."
  } else {
    "No change is proposed."
  }

  if final == plan.lowest {
    "{result}\nNo other change would lower it."
  } else {
    "{result}\nMore changes could bring it down to {exact_size(plan.lowest)}."
  }
}

fn describe_replays(outcome: Outcome) -> Text {
  Outcome { recorded, rewritten, .. } = outcome
  rows: List<List<Text>> = [
    ["Heap replay", "recorded", "rewritten"],
    ["Peak of live bytes", recorded.peak.with_commas(), rewritten.peak.with_commas()],
    ["Best-fit heap size", recorded.heap_size.with_commas(), rewritten.heap_size.with_commas()],
  ]

  var text = unicode.format_table(rows, [:left, :right, :right])
  text.add("Confirmed: the peak is as predicted, and every use finds its block live.\n")
  if rewritten.heap_size > recorded.heap_size {
    text.add("Warning: the changes leave holes that make this heap larger.\n")
  }

  text
}

fn describe_peak(trace: Trace, peak: Peak) -> Text {
  if peak.bytes == 0 { return exact_size(0) }

  line = line_name(trace, trace.line_at(peak.time))
  "{exact_size(peak.bytes)} at event {(Int(peak.time) + 1).with_commas()}, {line}"
}

// A name comes from the trace, and mustn't be able to control the terminal.
fn line_name(trace: Trace, line: LineId) -> Text { printf.replace_control_chars(trace.lines[line]) }

fn short_size(bytes: Int) -> Text {
  if bytes < 1024 { bytes.with_noun("byte") } else { printf.format_size(bytes, :binary) }
}

fn exact_size(bytes: Int) -> Text {
  if bytes < 1024 { short_size(bytes) } else { "{short_size(bytes)} ({bytes.with_noun("byte")})" }
}
