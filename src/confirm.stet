// Holds a plan to its promises, by replaying the trace with and without its changes.
import parallel
import ./plan { Plan }
import ./replay { Replay }
import ./rewrite
import ./trace { Event, Trace }

pub data Outcome { recorded: Replay, rewritten: Replay, rewritten_events: List<Event> }

// Panics if a replay contradicts the plan, since that could only be a bug here.
pub fn replay_plan(trace: Trace, plan: Plan) -> Outcome {
  rewritten_events = rewrite.apply(trace, plan.steps.map(step => step.change))
  (recorded, rewritten) = parallel.both_complete(
    () => replay.run(trace.blocks, trace.events),
    () => replay.run(trace.blocks, rewritten_events),
  )

  if recorded.peak != plan.start.bytes or rewritten.peak != plan.final_peak().bytes {
    panic("the replay's peak isn't the predicted one")
  }

  if rewritten.uses != recorded.uses { panic("the rewritten trace has lost or gained a use") }
  Outcome { recorded, rewritten, rewritten_events }
}
