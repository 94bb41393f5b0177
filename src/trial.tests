import ./fixtures { buried_spot, canal_at, crew_of, ensemble_of, equipped_patrol, point, pump }
import ./job { Job }
import ./survey { Hoses, HotSpot, Survey }

type Gap = Int where 0 <= it <= 10
type Radius = Int where 0 <= it <= 3
type Depth = Int where 0 <= it <= 200
type Count = Int where 2 <= it <= 4
type Spot = Int where 0 <= it <= 4
type Dose = Int where 0 <= it <= 2

fn trial_of(survey: Survey) -> Trial {
  Trial.new(ensemble_of(survey, 5), Site { hot_spots: survey.hot_spots })
}

test "with plenty of water, dousing the whole fire saves all the peat" {
  trial = trial_of(equipped_patrol(50_000, 0))
  soaking = try trial.best_soaking()
  expect soaking.jobs[0].job.zone == "the fire at A"
    and soaking.saved_tonnes == trial.untreated_tonnes
}

test "when water is short, a trench is tried beside it" {
  trial = trial_of(equipped_patrol(2_500, 10))
  expect trial.tactics.all(
    tactic => tactic.water_liters() <= 2_500 and tactic.spoil_liters() <= 10_000
  )
  expect trial.tactics.any(tactic => tactic.jobs.size == 2)
}

test "a site beyond the hoses can only be trenched" {
  trial = trial_of(Survey { ..equipped_patrol(50_000, 10), hot_spots: [buried_spot("Far", 100)] })
  expect not trial.is_in_reach and trial.best_soaking() is none and trial.tactics.size > 0
}

// The hose reaches all of it from north 5, but not from opposite its middle.
test "a lopsided fire is doused from the place on the canal that reaches it" {
  trial = trial_of(Survey {
    ..equipped_patrol(0, 0),
    hot_spots: [
      HotSpot { ..buried_spot("A", 0), radius_m: 6 },
      HotSpot { ..buried_spot("B", 0), at: point(0, 17), radius_m: 1 },
    ],
    canals: [canal_at(-12)],
    hoses: [Hoses { length_m: 20, count: 1 }],
  })

  expect (try trial.best_soaking()).jobs[0].job.zone == "the fire at A + B"
}

test "hot spots that the patrol could douse one by one are doused however close they lie" (
  shapes: [(Gap, Radius, Depth); 3],
) {
  set_time_limit(120s)
  hot_spots = row_of(shapes)

  // A double dose, since half may be lost.
  liters = hot_spots.sum(spot => dousing_of(spot, 2).water_liters())
  trial = trial_of(Survey {
    ..equipped_patrol(0, 0),
    hot_spots,
    canals: [canal_at(-10, water_liters: liters)],
    pumps: [pump("P", 1_000, 1_000, reach_m: 15)],
    hoses: [Hoses { length_m: 15, count: 1 }],
  })

  expect (try trial.best_soaking()).saved_tonnes == trial.untreated_tonnes
}

// Hot spots along a bank, each of which smolders in one layer.
fn row_of(shapes: [(Gap, Radius, Depth)]) -> List<HotSpot> {
  var hot_spots = List<HotSpot>(), north = 0
  for i, (gap_m, radius_m, from_cm) in shapes {
    north += gap_m + radius_m
    spot = HotSpot { name: "S{i}", at: point(0, north), radius_m, from_cm, to_cm: from_cm + 1 }
    hot_spots.push(spot)
  }

  hot_spots
}

// A full dose soaks each layer and quenches the one that smolders.
fn dousing_of(spot: HotSpot, dose: Dose) -> Job {
  layers = spot.from_cm / 25 + 1
  liters = (200 * layers + 150) * [100, 150, 200][dose] / 100
  Job { zone: "here", method: :soak(liters), columns: spot.columns(), layers }
}

// The patrol has just the water for these dousings, and fuel to spare.
fn expect_no_worse_than(dousings: [Job], hot_spots: [HotSpot]) {
  survey = Survey {
    ..equipped_patrol(dousings.sum(job => job.water_liters()), 0),
    hot_spots: copy hot_spots,
    pumps: [pump("P", 1_000, 1_000, reach_m: 100)],
  }

  ensemble = Ensemble { ..ensemble_of(survey, 3), runs: 1 }
  trial = Trial.new(ensemble, Site { hot_spots: survey.hot_spots })
  saved_tonnes = trial.untreated_tonnes - ensemble.forecast(hot_spots, dousings).mean_tonnes()
  if saved_tonnes >= 0.05 {
    expect (try trial.best_soaking()).saved_tonnes >= saved_tonnes
  }
}

test "no choice among up to four hot spots saves more than the best soaking" (
  shapes: [(Gap, Radius, Depth); 4],
  count: Count,
  is_doused: [Bool; 4],
  dose: Dose,
) {
  set_time_limit(120s)
  hot_spots = row_of(shapes[..count])
  var dousings = List<Job>()
  for i, spot in hot_spots {
    if is_doused[i] { dousings.push(dousing_of(spot, dose)) }
  }

  expect_no_worse_than(dousings, hot_spots)
}

test "no one hot spot of a larger site saves more than the best soaking" (
  shapes: [(Gap, Radius, Depth); 5],
  spot: Spot,
  dose: Dose,
) {
  set_time_limit(120s)
  hot_spots = row_of(shapes)
  expect_no_worse_than([dousing_of(hot_spots[spot], dose)], hot_spots)
}

// The shallow ones save more for their water, wherever they come in the survey.
test "at a larger site, the water goes to the hot spots where it does the most good" {
  deep = each([0, 1], [0, 4], [2, 3], [3, 4])
  hot_spots = row_of(List.filled_by(5, i => (10, 2, if deep.has(i) { 150 } else { 25 })))
  shallow = hot_spots.filter(spot => spot.from_cm == 25)
  expect_no_worse_than(shallow.map(spot => dousing_of(spot, 2)), hot_spots)
}

test "at a larger site, hot spots beyond the hoses don't keep the others from being doused" {
  hot_spots = List.filled_by(6, i => buried_spot("S{i}", 96 - 12 * i))
  trial = trial_of(Survey { ..equipped_patrol(50_000, 0), hot_spots })
  expect (try trial.best_soaking()).doused == [2, 3, 4, 5]
}

test "a crew that comes late needs a margin, and one that comes too late can save nothing" {
  (start_day, zone) =
    each((0, "the fire at A"), (2, "the fire at A with a 2 m margin"), (5, "none"), (6, "none"))
  trial = trial_of(Survey { ..equipped_patrol(50_000, 0), crew: crew_of(start_day, 600, 0) })
  expect (trial.best_soaking().map(soaking => soaking.jobs[0].job.zone) else "none") == zone
}

test "hot spots that are doused in turn share one margin, at a site of any size" {
  hot_spots = List.filled_by(each(2, 5), i => buried_spot("S{i}", 12 * i))
  survey = Survey { ..equipped_patrol(100_000, 0), hot_spots, crew: crew_of(1, 600, 0) }
  trial = Trial.new(Ensemble { ..ensemble_of(survey, 3), runs: 1 }, Site { hot_spots })
  var endings = Set<Text>()
  for tactic in trial.tactics.filter(tactic => tactic.doused.size > 1) {
    ending = ["", " with a 2 m margin", " with a 4 m margin"][tactic.dousing_margin]
    expect tactic.jobs.map(routed => routed.job.zone)
      == tactic.doused.map(spot => "the fire at S{spot}{ending}")
    endings.add(ending)
  }

  expect endings.size == 3
}

// Digging on the last day saves nothing, though the soaking beside it still does.
test "a trench that has to wait is given up if it then adds nothing to its soaking" {
  survey = Survey { ..equipped_patrol(2_500, 10), crew: crew_of(0, 600, 10) }
  trial = trial_of(survey)
  soaking = try trial.best_soaking()
  var tactic = copy try trial.tactics
    .filter(tactic => tactic.jobs.size == 2)
    .max_by(tactic => tactic.saved_tonnes)

  (trench_day, is_kept) = each((1, true), (5, false))
  var orders = copy (try dispatch.assign(survey, [tactic.jobs], 5))[0]
  orders[0].job.finish_day = trench_day
  var scales = Scales(ensemble_of(survey, 5))
  expect scales.weigh(trial, edit tactic, orders) == is_kept
  expect tactic.saved_tonnes >= soaking.saved_tonnes
}

test "a tactic's own jobs have the days on which it saves what it says" {
  survey = Survey { ..equipped_patrol(6_000, 12), crew: crew_of(1, 20, 5) }
  trial = trial_of(survey)
  expect trial.tactics.any(tactic => tactic.finish_days().any(day => day > 1))
  for tactic in trial.tactics {
    jobs = tactic.jobs.map(routed => routed.job)
    burned = ensemble_of(survey, 5).forecast(survey.hot_spots, jobs).mean_tonnes()
    expect tactic.saved_tonnes == trial.untreated_tonnes - burned
  }
}
