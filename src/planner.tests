import ./fixtures { buried_spot, canal_at, ensemble_of, equipped_patrol, point }
import ./job { Job }
import ./site { Site }
import ./survey { Hoses, HotSpot, Survey }

type East = Int where -80 <= it <= 80

fn plan_for(survey: Survey, trials: [Trial], approach: Approach) -> Plan {
  best_plan(ensemble_of(survey, 5), trials, approach)
}

// A site whose tactics are made up, from pairs of liters and tonnes saved.
fn offering(survey: Survey, name: Str, soakings: [(Size, F64)]) -> Trial {
  tactics = soakings.map(((liters, saved_tonnes)) => {
    job = Job { zone: name, method: :soak(liters), columns: [point(0, 0).column()], layers: 1 }
    Tactic { jobs: [dispatch.route(survey, job)], saved_tonnes }
  })

  Trial { site: Site { hot_spots: [] }, untreated_tonnes: 99.0, is_in_reach: true, tactics }
}

fn shares(a: [(Size, F64)], b: [(Size, F64)], c: [(Size, F64)]) -> Text {
  survey = equipped_patrol(1_000, 0)
  trials = [offering(survey, "A", a), offering(survey, "B", b), offering(survey, "C", c)]
  plan_for(survey, trials, :soak).jobs().map(job => "{job.zone} {job.water_liters()}").join(", ")
}

test "water goes to two small fires or one large one, whichever saves more" {
  expect shares([(1_000, 10.0)], [(500, 6.0)], [(500, 6.0)]) == "B 500, C 500"
  expect shares([(1_000, 10.0)], [(100, 2.0)], [(100, 2.0)]) == "A 1000"
}

test "spare water makes a dose heavier, but not at another fire's cost" {
  expect shares([(500, 9.0), (800, 9.0)], [], []) == "A 800"
  expect shares([(500, 9.0), (800, 9.0)], [(400, 1.0)], []) == "A 500, B 400"
}

test "each approach keeps to its methods, and both together fight both fires" {
  survey = Survey {
    ..equipped_patrol(50_000, 26),
    hot_spots: [buried_spot("Near", 0), buried_spot("Far", 100)],
  }

  trials = site.group(survey.hot_spots).map(found => Trial.new(ensemble_of(survey, 5), found))
  expect plan_for(survey, trials, :watch).orders.is_empty()
  expect plan_for(survey, trials, :soak).jobs().map(job => job.zone) == ["the fire at Near"]
  trenching = plan_for(survey, trials, :trench)
  expect trenching.water_liters() == 0 and trenching.spoil_liters() > 0
  expect plan_for(survey, trials, :both).jobs().map(job => job.zone)
    == ["a ring around Far", "the fire at Near"]
}

// There's just the water for the five deep hot spots.
test "a large site gives up some of its water to a site that has more use for it" {
  var survey = equipped_patrol(18_750, 0)
  survey.hot_spots = List.filled_by(5, i => HotSpot {
    ..buried_spot("S{i}", 0),
    at: point(0, 12 * i),
    from_cm: 50,
    to_cm: 75,
  })

  survey.hot_spots.push(buried_spot("Other", 40))
  trials = site.group(survey.hot_spots).map(found => Trial.new(ensemble_of(survey, 5), found))
  zones = plan_for(survey, trials, :soak).jobs().map(job => job.zone)
  expect zones == ["the fire at S0", "the fire at S3", "the fire at S4", "the fire at Other"]
}

// The first canal reaches every hot spot.
test "a site's dousings are in the survey's order, whichever canals reach them" (
  canals: [East; 3],
  is_reversed: Bool,
) {
  var survey = equipped_patrol(50_000, 0)
  survey.hoses = [Hoses { length_m: 20, count: 3 }]
  survey.canals.extend(canals.map(east => canal_at(east)))
  survey.hot_spots =
    List.filled_by(3, i => buried_spot("S{i}", if is_reversed { 24 - 12 * i } else { 12 * i }))

  trial = Trial.new(ensemble_of(survey, 2), Site { hot_spots: survey.hot_spots })
  in_turn = Trial { ..trial, tactics: trial.tactics.filter(tactic => tactic.jobs.size == 3) }
  expect plan_for(survey, [in_turn], :soak).jobs().map(job => job.zone)
    == ["the fire at S0", "the fire at S1", "the fire at S2"]
}
