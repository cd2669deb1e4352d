// Holds a plan to its promises, by replaying the trace with and without its changes.
import parallel
import ./meaning { makes_sense, peak_of, peak_with }
import ./plan { Plan, changes_in, choose }
import ./replay { Replay }
import ./rewrite
import ./trace { Event, Trace }

pub data Outcome { recorded: Replay, rewritten: Replay, rewritten_events: List<Event> }

// The peak that's predicted for any number of a plan's first steps is that of the trace rewritten
// with just those.
pub proof fn every_peak_is_as_predicted(trace: Trace, max_changes: Size, count: Size) {
  claim if choose(trace, max_changes) returns plan and count <= plan.steps.size {
    if rewrite.apply(trace, changes_in(plan.steps[..count])) returns events {
      peak_of(trace, events)
        == if count == 0 { plan.start.bytes } else { plan.steps[count - 1].peak.bytes }
    }
  }
}

// Panics if a replay contradicts the plan, since that could only be a bug here.
pub fn replay_plan(trace: Trace, plan: Plan) -> Outcome {
  claim makes_sense(trace, result.rewritten_events)
  claim rewrite.uses_in(result.rewritten_events) == rewrite.uses_in(trace.events)
  claim result.recorded.peak == peak_of(trace, trace.events)
  claim result.rewritten.peak == peak_of(trace, result.rewritten_events)
  claim result.rewritten.peak == peak_with(trace, changes_in(plan.steps))

  rewritten_events = rewrite.apply(trace, plan.steps.map(step => step.change))
  (recorded, rewritten) = parallel.both_complete(
    () => replay.run(trace, trace.events),
    () => replay.run(trace, rewritten_events),
  )

  if recorded.peak != plan.start.bytes or rewritten.peak != plan.final_peak().bytes {
    panic("the replay's peak isn't the predicted one")
  }

  if rewritten.uses != recorded.uses { panic("the rewritten trace has lost or gained a use") }
  Outcome { recorded, rewritten, rewritten_events }
}
