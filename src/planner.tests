import ./fixtures {
  buried_spot, canal_at, crew_of, ensemble_of, equipped_patrol, point, pump, two_at_once,
}
import ./job { Job }
import ./routing { Routed }
import ./search/sample_sites { Radius, offering, one_run, sites_for, trials_of }
import ./site { Site }
import ./survey { Hoses, HotSpot, Survey }

type East = Int where -80 <= it <= 80
type Percent = Int where 50 <= it <= 300
type Pace = Int where 1 <= it <= 12

// Sites of one hot spot each, with a crew whose water, digging or time may run short.
data Scene {
  radii: [Radius; 3],
  percent: Percent,
  water: Pace,
  start_day: Radius,
  pumping: Pace,
  digging: Pace,
}

fn plan_for(survey: Survey, trials: [Trial], approach: Approach) -> Plan {
  best_plan(ensemble_of(survey, 5), trials, approach)
}

fn shares(a: [(Size, F64)], b: [(Size, F64)], c: [(Size, F64)]) -> Text {
  survey = equipped_patrol(1_000, 0)
  trials = [offering(survey, "A", a), offering(survey, "B", b), offering(survey, "C", c)]
  plan_for(survey, trials, :soak).jobs().map(job => "{job.zone} {job.water_liters()}").join(", ")
}

test "water goes to two small fires or one large one, whichever saves more" {
  expect shares([(1_000, 10.0)], [(500, 6.0)], [(500, 6.0)]) == "B 500, C 500"
  expect shares([(1_000, 10.0)], [(100, 2.0)], [(100, 2.0)]) == "A 1000"
}

test "spare water makes a dose heavier, but not at another fire's cost" {
  expect shares([(500, 9.0), (800, 9.0)], [], []) == "A 800"
  expect shares([(500, 9.0), (800, 9.0)], [(400, 1.0)], []) == "A 500, B 400"
}

test "each approach keeps to its methods, and both together fight both fires" {
  survey = Survey {
    ..equipped_patrol(50_000, 26),
    hot_spots: [buried_spot("Near", 0), buried_spot("Far", 100)],
  }

  trials = trials_of(ensemble_of(survey, 5))
  expect plan_for(survey, trials, :watch).orders.is_empty()
  expect plan_for(survey, trials, :soak).jobs().map(job => job.zone) == ["the fire at Near"]
  trenching = plan_for(survey, trials, :trench)
  expect trenching.water_liters() == 0 and trenching.spoil_liters() > 0
  expect plan_for(survey, trials, :both).jobs().map(job => job.zone)
    == ["a ring around Far", "the fire at Near"]
}

// There's just the water for the five deep hot spots.
test "a large site gives up some of its water to a site that has more use for it" {
  var survey = equipped_patrol(18_750, 0)
  survey.hot_spots = List.filled_by(5, i => HotSpot {
    ..buried_spot("S{i}", 0),
    at: point(0, 12 * i),
    from_cm: 50,
    to_cm: 75,
  })

  survey.hot_spots.push(buried_spot("Other", 40))
  trials = trials_of(ensemble_of(survey, 5))
  zones = plan_for(survey, trials, :soak).jobs().map(job => job.zone)
  expect zones == ["the fire at S0", "the fire at S3", "the fire at S4", "the fire at Other"]
}

// The first canal reaches every hot spot.
test "a site's dousings are in the survey's order, whichever canals reach them" (
  canals: [East; 3],
  is_reversed: Bool,
) {
  set_time_limit(120s)
  var survey = equipped_patrol(50_000, 0)
  survey.hoses = [Hoses { length_m: 20, count: 3 }]
  survey.canals.extend(canals.map(east => canal_at(east)))
  survey.hot_spots =
    List.filled_by(3, i => buried_spot("S{i}", if is_reversed { 24 - 12 * i } else { 12 * i }))

  trial = Trial.new(ensemble_of(survey, 2), Site { hot_spots: survey.hot_spots })
  in_turn = Trial { ..trial, tactics: trial.tactics.filter(tactic => tactic.jobs.size == 3) }
  expect plan_for(survey, [in_turn], :soak).jobs().map(job => job.zone)
    == ["the fire at S0", "the fire at S1", "the fire at S2"]
}

fn survey_of(scene: Scene, sites: Size) -> Survey {
  crew = crew_of(scene.start_day, 10 * scene.pumping, 2 * scene.digging)
  var survey = sites_for(crew, scene.radii[..sites], 3_000 * scene.water)
  survey.moisture_samples[0].percent = scene.percent
  survey.digging_m3 = 25
  survey
}

fn soakings(survey: Survey) -> List<Text> {
  ensemble = one_run(survey)
  best_plan(ensemble, trials_of(ensemble), :soak)
    .jobs()
    .map(job => "{job.zone}: {job.water_liters()} L, day {job.finish_day}")
}

// What each site's jobs save, by a forecast of their own.
fn savings(ensemble: Ensemble, jobs: [Job]) -> List<F64> {
  ensemble.survey.hot_spots.filter_map(spot => {
    own = jobs.filter(job => job.zone.contains(spot.name))
    if own.is_empty() { return none }
    ensemble.forecast([spot], []).mean_tonnes() - ensemble.forecast([spot], own).mean_tonnes()
  })
}

test "a crew goes first to the site with the most at stake" {
  expect soakings(sites_for(crew_of(0, 600, 0), [0, 3, 2])) == [
    "the fire at S1: 9900 L, day 0",
    "the fire at S2: 5500 L, day 0",
    "the fire at S0: 1100 L, day 0",
  ]
}

// The doses that put these fires out take 47, 18 and 4 minutes, and the next take 62, 26 and 5.
test "spare water doesn't make any site's order late" {
  (minutes, liters) = each(
    (69, [7_425, 2_750, 550]),
    (70, [7_425, 2_750, 825]),
    (77, [7_425, 4_125, 550]),
    (84, [9_900, 2_750, 550]),
  )
  expect soakings(sites_for(crew_of(0, minutes, 0), [0, 3, 2]))
    == List.filled_by(3, i => "the fire at S{[1, 2, 0][i]}: {liters[i]} L, day 0")
}

test "a site that has to wait is given a margin" {
  expect soakings(sites_for(crew_of(0, 61, 0), [0, 3, 2])) == [
    "the fire at S1: 7425 L, day 0",
    "the fire at S2 with a 2 m margin: 11550 L, day 1",
    "the fire at S0 with a 2 m margin: 9900 L, day 2",
  ]
}

// Each would be doused on the last day but one if it went first, and the rest would be too late.
test "work that would be finished too late to save anything isn't ordered" {
  expect soakings(sites_for(crew_of(3, 35, 0), [2, 2, 2])).map(order => order.ends_with("day 3"))
    == [true]
}

test "of work that saves the same, a crew takes what needs the least water" {
  survey = Survey { ..equipped_patrol(1_000, 0), crew: crew_of(0, 600, 0) }
  var trial = offering(survey, "Wide", [(900, 9.0)])
  for (zone, liters, tonnes) in [("Small", 100, 8.99), ("Narrow", 500, 9.0), ("Long", 700, 9.0)] {
    trial.tactics.extend(offering(survey, zone, [(liters, tonnes)]).tactics)
  }

  expect plan_for(survey, [trial], :soak).jobs().map(job => job.zone) == ["Narrow"]
}

// As floats, 2.05 - 2.0 is less than 0.05.
test "the plan for one pump at once is taken only if it saves 50 kg more" {
  survey = Survey { ..equipped_patrol(1_000, 0), crew: crew_of(0, 600, 0) }
  (tonnes, zone) = each((1.0, "Two"), (2.0, "Two"), (2.049, "Two"), (2.05, "One"), (9.0, "One"))
  paired: List<Trial> = [offering(survey, "Two", [(100, 2.0)])]
  one_pump = OnePump { survey, trials: [offering(survey, "One", [(100, tonnes)])] }
  expect best_plan(ensemble_of(survey, 5), paired, :soak, one_pump).jobs()[0].zone == zone
}

test "the plan for one pump at once pairs no order, even one that has lines for two" {
  survey = Survey {
    ..equipped_patrol(1_000, 0),
    pumps: [pump("P", 200, 600), pump("Q", 200, 600)],
    crew: two_at_once(0, 600),
  }

  trials: List<Trial> = [offering(survey, "A", [(1_000, 9.0)])]
  one_pump = OnePump { survey: try survey.with_one_pump_at_once(), trials }
  expect plan_for(survey, trials, :soak).orders[0].is_paired
  expect not best_plan(ensemble_of(survey, 5), [], :soak, one_pump).orders[0].is_paired
}

test "each site's work saves 50 kg on the days that it's really finished" (
  scene: Scene,
  has_three: Bool,
) {
  set_time_limit(120s)
  survey = survey_of(scene, sites: if has_three { 3 } else { 2 })
  ensemble = one_run(survey)
  trials = trials_of(ensemble)
  for approach in Approach.all {
    saved = savings(ensemble, best_plan(ensemble, trials, approach).jobs())
    expect saved.all(tonnes => tonnes >= 0.05)
  }
}

test "two sites keep the survey's order if it makes no difference" {
  expect soakings(sites_for(crew_of(0, 600, 0), [0, 3]))
    == ["the fire at S0: 1100 L, day 0", "the fire at S1: 9900 L, day 0"]
}

// Tries every soaking or none at each site, in both orders.
fn most_saved_by_soaking(ensemble: Ensemble) -> F64 {
  survey = ensemble.survey
  options = survey.hot_spots.map(spot => {
    burned_layers = ensemble.forecast([spot], []).burned_layers()
    jobs = Site { hot_spots: [spot] }.safe_jobs_at_all_margins(survey, burned_layers)
      .filter(job => 0 < job.water_liters() <= survey.canals[0].water_liters)
    var choices: List<List<Routed>> = [[]]
    for job in jobs { choices.push([routing.route(survey, job)]) }
    choices
  })

  var known = Map<Job, F64>(), most = 0.0
  for (first, second) in [(0, 1), (1, 0)] {
    for early in options[first] {
      for late in options[second] {
        equipped = dispatch.equip(survey, [copy early, copy late], ensemble.days) else continue
        saved = equipped.jobs()
          .map(job => known.get_or_insert_by(job, () => savings(ensemble, [job]).sum()))
        if saved.all(tonnes => tonnes >= 0.05) { most = max(most, saved.sum()) }
      }
    }
  }

  most
}

test "no two soakings in either order save more than a crew's plan for two sites" (scene: Scene) {
  set_time_limit(120s)
  survey = survey_of(scene, sites: 2)
  ensemble = one_run(survey)
  chosen = best_plan(ensemble, trials_of(ensemble), :soak)
  expect savings(ensemble, chosen.jobs()).sum() == most_saved_by_soaking(ensemble)
}

// A slow crew, and a large fire that the small ones may not be able to wait for.
fn uneven_fires(scene: Scene) -> Survey {
  crew = crew_of(scene.start_day % 2, 10 + 3 * scene.pumping, 2 * scene.digging)
  radii: List<Radius> = [3, scene.radii[0], scene.radii[1] / 2, scene.radii[2] / 2]
  var survey = sites_for(crew, radii, 4_000 * scene.water)
  survey.moisture_samples[0].percent = 50 + scene.percent / 5
  survey.digging_m3 = 25
  survey
}

// The most that any of this site's tactics would save after all of these jobs, without making one
// of them late.
fn most_saved_last(ensemble: Ensemble, jobs: [Job], trial: Trial, approach: Approach) -> F64 {
  earlier = jobs.map(job => routing.route(ensemble.survey, job))
  var most = 0.0
  for tactic in trial.tactics {
    if not approach.allows(tactic) { continue }
    orders = dispatch.assign(ensemble.survey, [earlier, tactic.jobs], ensemble.days) else continue
    if any i in 0..jobs.size { orders[0][i].job.finish_day > jobs[i].finish_day } { continue }

    last = orders[1].map(order => order.job)
    saved = savings(ensemble, last).sum()
    soaking = last.filter(job => job.water_liters() > 0)
    if soaking.size == last.size or saved >= savings(ensemble, soaking).sum() + 0.05 {
      most = max(most, saved)
    }
  }

  most
}

test "a crew never stops while it could still save 50 kg at a site that has no work" (
  scene: Scene,
) {
  set_time_limit(120s)
  ensemble = Ensemble { ..one_run(uneven_fires(scene)), days: 6 }
  trials = trials_of(ensemble)
  for approach in Approach.all {
    jobs = best_plan(ensemble, trials, approach).jobs()
    for trial in trials {
      if jobs.any(job => job.zone.contains(trial.site.name())) { continue }
      expect most_saved_last(ensemble, jobs, trial, approach) < 0.05
    }
  }
}

// Either trench takes three days of the six, so the second would be finished on the last.
test "no trench is ordered that adds nothing to its soaking after waiting for another site's" {
  var survey = sites_for(crew_of(0, 600, 4), [2, 2], water_liters: 2_500)
  survey.digging_m3 = 24
  ensemble = ensemble_of(survey, 5)
  var trials = trials_of(ensemble)
  for site, edit trial in trials {
    trial.tactics.retain(tactic => tactic.spoil_liters() == 12_000 and tactic.jobs.size == site + 1)
    expect trial.tactics.size > 0
  }

  trenches = best_plan(ensemble, trials, :both).jobs().filter(job => job.method is :trench)
  expect trenches.map(job => job.finish_day) == [2]
}
