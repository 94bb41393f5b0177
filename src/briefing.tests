import ./fixtures { buried_spot, close_call, crew_of, long_block, peatland, point, pump }
import ./replay { Replay }
import ./survey { Crew }

type FewRuns = Int where 1 <= it <= 6
type Radius = Int where 0 <= it <= 2
type Fuel = Int where 0 <= it <= 20
type Minutes = Int where 0 <= it <= 30

test "the orders are for the first plan that burns the least peat on average" {
  set_time_limit(120s)
  var close_calls = 0
  for seed in 0..16 {
    briefing = Briefing.new(close_call("Test"), Request { days: 7, runs: 4, seed: u64(seed) })
    judging = briefing.request.ensemble(briefing.survey)
    burned = briefing.assessments.map(
      assessment => Replay(judging, assessment.plan.jobs()).burned_tonnes()
    )
    least = try burned.find_min_by(runs => runs.sum())
    expect briefing.chosen().approach == briefing.assessments[least].approach
    if burned.find_min_by(runs => runs.max() else 0.0) != least { close_calls += 1 }
  }

  // With these seeds, going by the worst run would choose another plan.
  expect close_calls >= 3
}

// A fire may burn the same on two guesses by chance, but four that lie far apart won't all do so.
test "plans aren't chosen on the guesses that they're judged on" (seed: u64, runs: FewRuns) {
  set_time_limit(120s)
  hot_spots = List.filled_by(4, i => buried_spot("S{i}", 100 * (i + 1)))
  briefing = Briefing.new(Survey { ..peatland(70), hot_spots }, Request { days: 4, runs, seed })
  at_stake = briefing.trials.map(trial => trial.untreated_tonnes)
  for first_runs in 1..=runs {
    judging = Ensemble { ..briefing.request.ensemble(briefing.survey), runs: first_runs }
    expect at_stake != hot_spots.map(spot => judging.forecast([spot], []).mean_tonnes())
  }
}

// For each plan, the grams that burn on the guess that chose it, with each site on its own.
fn burned_in_trials(survey: Survey) -> List<Int> {
  briefing = Briefing.new(survey, Request { days: 4, runs: 1, seed: 1 })
  choosing = Ensemble { survey, noise: Noise { seed: 1 }.fork(1), runs: 1, days: 4 }
  briefing.assessments.map(assessment => briefing.trials.sum(trial => {
    jobs = assessment.plan.jobs().filter(job => job.zone.contains(trial.site.name()))
    tonnes = choosing.forecast(trial.site.hot_spots, jobs).mean_tonnes()
    (tonnes * 1e6).round().to_int() else panic("it's a small fire")
  }))
}

// The fastest pump reaches only the near fires, and the next is short of fuel.
test "no plan saves 50 kg less for allowing two pumps" (
  radii: [Radius; 3],
  has_three: Bool,
  fuel: Fuel,
  minutes: Minutes,
) {
  set_time_limit(120s)
  var survey = long_block(
    "Test",
    percent: 80,
    spots: [
      ("S0", point(20, 0), 1 + radii[0]),
      ("S1", point(50, 100), radii[1]),
      ("S2", point(20, 200), radii[2]),
    ][..if has_three { 3 } else { 2 }],
  )
  survey.digging_m3 = 12
  survey.pumps = [
    pump("Big", 700, 600, reach_m: 40),
    pump("Long", 300, 5 + fuel, reach_m: 200),
    pump("Slow", 20, 2_000, reach_m: 200),
  ]

  burned = [1, 2].map(pumps_at_once => burned_in_trials(Survey {
    ..survey,
    crew: Crew { ..crew_of(0, 10 + minutes, 6), pumps_at_once },
  }))

  for plan in 0..4 { expect burned[1][plan] - burned[0][plan] < 50_000 }
}
