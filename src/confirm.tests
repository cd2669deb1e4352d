import sim
import tasks
import ./testing/traces { parse }

test "a plan that promises the wrong peak is never confirmed" {
  trace = parse("alloc 1 8 a\nalloc 2 4 b\nuse 2 u\nfree 2 f\nuse 1 u")
  var plan = choose(trace, 1)
  expect replay_plan(trace, plan).rewritten.peak == 8

  error = each(-1, 1)
  if each(true, false) { plan.start.bytes += error } else { plan.steps[0].peak.bytes += error }
  sim.allow_panics(1)
  expect tasks.isolated(() => replay_plan(trace, plan)) fails tasks.StopReport { .. }
}
