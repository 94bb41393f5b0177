import ../approach { Approach }
import ../fixtures { crew_of, ensemble_of, equipped_patrol, point, pump }
import ../job { Job }
import ../routing { Routed }
import ../survey { Survey }
import ../trial { Tactic, Trial }
import ./sample_sites { offering, one_run, sites_for, trials_of }

// Only the fast pump reaches S1. If its fuel is kept for that, S0 has to wait for the slow one.
test "a site stays left if working there would make another order late" {
  (fuel_minutes, is_taken_on) = each((14, false), (600, true))
  var survey = sites_for(crew_of(0, 60, 0), [2, 0])
  survey.hot_spots[1].at.east = 50
  survey.pumps = [pump("Fast", 300, fuel_minutes, reach_m: 100), pump("Slow", 80, 600, reach_m: 40)]

  ensemble = one_run(survey)
  trials = trials_of(ensemble)
  var search = Search(ensemble, trials, :soak)
  chosen: List<Pick> = [Pick { site: 0, tactic: try trials[0].best_soaking() }, Pick { site: 1 }]
  expect any item in 0..search.menus[1].size { search.switched(chosen, 1, item) is not none }

  taken_on = take_on(edit search, chosen, 1)
  expect taken_on[0].tactic.finish_days() == [0] and taken_on[1].has_work() == is_taken_on
}

test "a site that was left gets what saves the most, with the least water and then digging" {
  survey = Survey { ..equipped_patrol(1_000, 9), crew: crew_of(0, 600, 9) }
  var trial = offering(survey, "Soaking", [(100, 8.9), (900, 9.0)])
  for layers in [3, 1, 2] {
    job = Job { zone: "Trench", method: :trench, columns: [point(0, 0).column()], layers }
    jobs: List<Routed> = [routing.route(survey, job)]
    trial.tactics.push(Tactic { jobs, saved_tonnes: 9.0 })
  }

  (approach, costs) = each((Approach.soak, (900, 0)), (Approach.both, (0, 250)))
  trials: List<Trial> = [trial]
  var search = Search(ensemble_of(survey, 5), trials, approach)
  tactic = take_on(edit search, [Pick { site: 0 }], 0)[0].tactic
  expect (tactic.water_liters(), tactic.spoil_liters()) == costs
}
