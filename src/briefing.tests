import ./fixtures { buried_spot, close_call, peatland }
import ./replay { Replay }

type FewRuns = Int where 1 <= it <= 6

test "the orders are for the first plan that burns the least peat on average" {
  set_time_limit(120s)
  var close_calls = 0
  for seed in 0..16 {
    briefing = Briefing.new(close_call("Test"), Request { days: 7, runs: 4, seed: u64(seed) })
    judging = briefing.request.ensemble(briefing.survey)
    burned = briefing.assessments.map(
      assessment => Replay(judging, assessment.plan.jobs()).burned_tonnes()
    )
    least = try burned.find_min_by(runs => runs.sum())
    expect briefing.chosen().approach == briefing.assessments[least].approach
    if burned.find_min_by(runs => runs.max() else 0.0) != least { close_calls += 1 }
  }

  // With these seeds, going by the worst run would choose another plan.
  expect close_calls >= 3
}

// A fire may burn the same on two guesses by chance, but four that lie far apart won't all do so.
test "plans aren't chosen on the guesses that they're judged on" (seed: u64, runs: FewRuns) {
  set_time_limit(120s)
  hot_spots = List.filled_by(4, i => buried_spot("S{i}", 100 * (i + 1)))
  briefing = Briefing.new(Survey { ..peatland(70), hot_spots }, Request { days: 4, runs, seed })
  at_stake = briefing.trials.map(trial => trial.untreated_tonnes)
  for first_runs in 1..=runs {
    judging = Ensemble { ..briefing.request.ensemble(briefing.survey), runs: first_runs }
    expect at_stake != hot_spots.map(spot => judging.forecast([spot], []).mean_tonnes())
  }
}
