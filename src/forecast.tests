import ./fixtures { buried_spot, ensemble_of, peatland, point }
import ./replay { Replay }

type Day = Int where 0 <= it <= 5
type Reach = Int where 0 <= it <= 3
type Layers = Int where 1 <= it <= 4
type Percent = Int where 20 <= it <= 200

fn forecast_of(survey: Survey, days: Days) -> Forecast {
  ensemble_of(survey, days).forecast(survey.hot_spots, [])
}

test "a buried fire isn't out, though the surface stays cold" {
  forecast = forecast_of(peatland(115), 6)
  expect not forecast.histories.any((_, runs) => runs.any(history => history.is_breakout()))
  expect forecast.out_day(0) is none and forecast.runs_alive(0) == forecast.runs()
}

test "a fire in wet peat is out on the day that its last cell burns away" {
  expect forecast_of(peatland(600), 2).out_day(0) is none
  forecast = forecast_of(peatland(600), 9)
  expect forecast.out_day(0) == 3
    and forecast.mean_tonnes() == 0.5
    and forecast.worst_tonnes() == 0.5
}

test "a surface fire that has burned out waits for the deep one that it touches" {
  var survey = peatland(900)
  survey.hot_spots = [
    HotSpot { ..buried_spot("Surface", 0), from_cm: 0, to_cm: 25 },
    HotSpot { ..buried_spot("Deep", 6), from_cm: 0, to_cm: 125 },
    HotSpot { ..buried_spot("Apart", 20), from_cm: 0, to_cm: 25 },
  ]
  forecast = forecast_of(survey, 9)
  expect forecast.out_day(0) == 6 and forecast.out_day(1) == 6 and forecast.out_day(2) == 2
}

test "only a surface that was cold can break out" {
  var survey = peatland(30)
  survey.hot_spots[0].from_cm = each(0, 25)
  middle = try forecast_of(survey, 3).histories.get(point(0, 0).column())
  expect middle.all(history => history.is_breakout() == (survey.hot_spots[0].from_cm == 25))
}

test "runs differ from each other" {
  forecast = forecast_of(peatland(80), 6)
  expect forecast.worst_tonnes() > forecast.mean_tonnes()
}

fn drenching(reach: Int, finish_day: Size) -> Job {
  columns = point(0, 0).column().square(reach)
  Job { zone: "here", method: :soak(5_000), columns, layers: 5, finish_day }
}

test "a fire is out on the day that its soaking is finished, and not before" {
  survey = peatland(70)
  day = each(0, 1, 3)
  forecast = ensemble_of(survey, 3).forecast(survey.hot_spots, [drenching(5, day)])
  expect forecast.out_day(0) == day
  expect forecast.mean_tonnes()
    == if day == 0 { 0.0 } else { forecast_of(survey, day).mean_tonnes() }
}

test "a soaking that would put a fire out today misses its edge later" {
  survey = peatland(70)
  day = each(0, 2)
  forecast = ensemble_of(survey, 4).forecast(survey.hot_spots, [drenching(1, day)])
  expect forecast.fires_out() == if day == 0 { 1 } else { 0 }
}

test "a forecast counts each job on its day, whatever the days and their order" (
  percent: Percent,
  work: [(Day, Reach, Layers, Bool); 3],
) {
  set_time_limit(120s)
  survey = peatland(percent)
  jobs = work.map(((day, reach, layers, is_trench)) => Job {
    ..drenching(reach, day),
    method: if is_trench { :trench } else { :soak(700) },
    layers,
  })

  ensemble = Ensemble { ..ensemble_of(survey, 4), runs: 2 }
  forecast = ensemble.forecast(survey.hot_spots, jobs)
  replay = Replay(ensemble, jobs)
  expect forecast.burned_grams.map(grams => F64(grams) / 1e6) == replay.burned_tonnes()
  expect forecast.mean_breakout_m2() == F64(2 * replay.breakouts())
  for day in 0..=4 {
    is_called_out = forecast.out_day(0) is some(out) and out <= day
    expect is_called_out == (replay.runs_alive(survey.hot_spots[0], day) == 0)
    for column, runs in forecast.histories {
      expect runs.count(history => history.smolders_on(day)) == replay.runs_with_embers(column, day)
    }
  }
}
