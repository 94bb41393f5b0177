import ./fixtures { buried_spot, canal_at, ensemble_of, equipped_patrol, point }
import ./survey { Hoses, HotSpot, Survey }

fn trial_of(survey: Survey) -> Trial {
  Trial.new(ensemble_of(survey, 5), Site { hot_spots: survey.hot_spots })
}

test "with plenty of water, dousing the whole fire saves all the peat" {
  trial = trial_of(equipped_patrol(50_000, 0))
  soaking = try trial.best_soaking()
  expect soaking.jobs[0].job.zone == "the fire at A"
    and soaking.saved_tonnes == trial.untreated_tonnes
}

test "when water is short, a trench is tried beside it" {
  trial = trial_of(equipped_patrol(2_500, 10))
  expect trial.tactics.all(
    tactic => tactic.water_liters() <= 2_500 and tactic.spoil_liters() <= 10_000
  )
  expect trial.tactics.any(tactic => tactic.jobs.size == 2)
}

test "a site beyond the hoses can only be trenched" {
  trial = trial_of(Survey { ..equipped_patrol(50_000, 10), hot_spots: [buried_spot("Far", 100)] })
  expect not trial.is_in_reach and trial.best_soaking() is none and trial.tactics.size > 0
}

// The hose reaches all of it from north 5, but not from opposite its middle.
test "a lopsided fire is doused from the place on the canal that reaches it" {
  trial = trial_of(Survey {
    ..equipped_patrol(0, 0),
    hot_spots: [
      HotSpot { ..buried_spot("A", 0), radius_m: 6 },
      HotSpot { ..buried_spot("B", 0), at: point(0, 17), radius_m: 1 },
    ],
    canals: [canal_at(-12)],
    hoses: [Hoses { length_m: 20, count: 1 }],
  })

  expect (try trial.best_soaking()).jobs[0].job.zone == "the fire at A + B"
}
