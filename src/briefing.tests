import ./fixtures { close_call }
import ./replay { Replay }

test "the orders are for the first plan that burns the least peat on average" {
  set_time_limit(120s)
  var close_calls = 0
  for seed in 0..16 {
    briefing = Briefing.new(close_call("Test"), Request { days: 7, runs: 4, seed: u64(seed) })
    judging = briefing.request.ensemble(briefing.survey)
    burned = briefing.assessments.map(
      assessment => Replay(judging, assessment.plan.jobs()).burned_tonnes()
    )
    least = try burned.find_min_by(runs => runs.sum())
    expect briefing.chosen().approach == briefing.assessments[least].approach
    if burned.find_min_by(runs => runs.max() else 0.0) != least { close_calls += 1 }
  }

  // With these seeds, going by the worst run would choose another plan.
  expect close_calls >= 3
}
