import ./fixtures { buried_spot, ensemble_of, peatland, point, sample_json }
import ./forecast { Ensemble }
import ./job { Job }
import ./noise { Noise }
import ./replay { Replay }
import ./site { Site }
import ./survey { MoistureSample, Survey }

type Percent = Int where 60 <= it <= 160
type Near = Int where 0 <= it <= 14
type Radius = Int where 0 <= it <= 6
type Shallow = Int where 0 <= it <= 80

fn rechecks_of(survey: Survey, days: Days) -> List<Recheck> {
  schedule(survey.hot_spots, ensemble_of(survey, days).forecast(survey.hot_spots, []), days)
}

expect visit_days(1) == [1] and visit_days(7) == [3, 7] and visit_days(16) == [3, 7, 14, 16]

test "a fire that should be out is still probed on each visit" {
  cold = Recheck {
    day: 3,
    hot_spot: 0,
    column: point(0, 0).column(),
    concern: :should_be_cold(50),
    runs: 0,
  }

  expect rechecks_of(peatland(600), 7) == [cold, Recheck { ..cold, day: 7 }]
}

test "the patrol is sent to the dry patch where the fire will come up, once it can have" {
  var survey = peatland(70)
  for (east, depth_cm, percent) in [(0, 0, 300), (14, 0, 20), (14, 30, 70)] {
    survey.moisture_samples.push(MoistureSample { at: point(east, 0), depth_cm, percent })
  }

  breakouts = rechecks_of(survey, 8).filter(recheck => recheck.concern is :breakout)
  expect breakouts.map(recheck => recheck.day) == [7, 8]
  expect breakouts.all(recheck => recheck.column.east_m() > 7)
}

test "the last visit has embers to probe just when some fire isn't out" (percent: Percent) {
  survey = Survey { ..peatland(percent), hot_spots: [buried_spot("A", 0), buried_spot("B", 12)] }
  forecast = ensemble_of(survey, 4).forecast(survey.hot_spots, [])
  has_embers = schedule(survey.hot_spots, forecast, 4)
    .any(recheck => recheck.day == 4 and recheck.concern is :embers(_))
  expect has_embers == (forecast.fires_out() < 2)
}

// Compares each recheck's count and concern with the cells of its column, and returns the rechecks.
fn checked_rechecks(ensemble: Ensemble, jobs: [Job]) -> List<Recheck> {
  hot_spots = ensemble.survey.hot_spots
  rechecks = schedule(hot_spots, ensemble.forecast(hot_spots, jobs), ensemble.days)
  replay = Replay(ensemble, jobs)
  for recheck in rechecks {
    Recheck { day, column, .. } = recheck
    last_visit = rechecks.map(other => other.day).filter(visit => visit < day).max() else 0
    with_embers = replay.runs_with_embers(column, day)
    match recheck.concern {
      :embers(depth_cm) => {
        expect recheck.runs == with_embers and recheck.runs > 0
        expect replay.burning_depth_cm(column) == depth_cm
      }
      :breakout => {
        expect recheck.runs == replay.runs_with_breakout(column, last_visit, day)
        expect recheck.runs > 0
      }
      :should_be_cold(depth_cm) => {
        expect recheck.runs == 0 and with_embers == 0
        expect depth_cm
          == max(hot_spots[recheck.hot_spot].to_cm, replay.burning_depth_cm(column) else 0)
      }
    }
  }

  // No better place was passed over.
  for day in Set.of(rechecks.map(recheck => recheck.day)) {
    probes = rechecks.filter(recheck => recheck.day == day and recheck.concern is not :breakout)
    expect probes.map(probe => Int(probe.hot_spot)) == List.filled_by(hot_spots.size, spot => spot)
    expect probes.map(probe => probe.runs).max() == replay.most_runs_with_embers(day)
  }

  rechecks
}

fn trench_of_30_m3(survey: Survey) -> Job? {
  site = Site { hot_spots: survey.hot_spots }
  jobs = site.jobs_at_margin(0, burned_layers: 5, digging_m3: 0)
  jobs.first_where(job => job.method is :trench and job.spoil_liters() == 30_000)
}

// This is recheck 10 of the sample's report.
test "a column that smolders before a visit and after it, but not on the day, isn't counted" {
  var survey = Survey.parse(sample_json)
  survey.hot_spots = survey.hot_spots.filter(spot => spot.name == "Tunggul")
  trench = try trench_of_30_m3(survey)
  ensemble = Ensemble { survey, noise: Noise { seed: 1 }.fork(0), runs: 20, days: 14 }
  expect checked_rechecks(ensemble, [trench]).has(Recheck {
    day: 7,
    hot_spot: 0,
    column: point(94, 40).column(),
    concern: :embers(125),
    runs: 18,
  })
}

test "each recheck says what its column holds on its day" (
  seed: u64,
  percent: Percent,
  east: Near,
  radius_m: Radius,
  from_cm: Shallow,
) {
  other = HotSpot { name: "B", at: point(east, 1), radius_m, from_cm, to_cm: from_cm + 30 }
  survey = Survey { ..peatland(percent), hot_spots: [buried_spot("A", 0), other] }
  ensemble = Ensemble { survey, noise: Noise { seed }, runs: 3, days: 8 }
  expect checked_rechecks(ensemble, []).size >= 6
}

test "a hot spot that lies inside a wider one isn't said to be cold while it smolders" {
  wide = HotSpot { ..buried_spot("Wide", 0), radius_m: 8 }
  survey = Survey { ..peatland(600), hot_spots: [wide, buried_spot("Inside", 2)] }
  expect checked_rechecks(ensemble_of(survey, 1), []).all(recheck => recheck.concern == :embers(50))
}

test "a fire that burned its way down isn't confirmed cold at the depth where it began" {
  var survey = peatland(60)
  survey.hot_spots[0].from_cm = 0
  survey.hot_spots[0].to_cm = 25
  trench = try trench_of_30_m3(survey)
  last = try checked_rechecks(ensemble_of(survey, 14), [trench]).last()
  expect last.concern == :should_be_cold(75)
}
