import ./fixtures { buried_spot, ensemble_of, peatland, point }

fn forecast_of(survey: Survey, days: Days) -> Forecast {
  ensemble_of(survey, days).forecast(survey.hot_spots, [])
}

test "a buried fire isn't out, though the surface stays cold" {
  forecast = forecast_of(peatland(115), 6)
  expect not forecast.histories.any((_, runs) => runs.any(history => history.is_breakout()))
  expect forecast.out_day(0) is none and forecast.runs_alive(0) == forecast.runs()
}

test "a fire in wet peat is out on the day that its last cell burns away" {
  expect forecast_of(peatland(600), 2).out_day(0) is none
  forecast = forecast_of(peatland(600), 9)
  expect forecast.out_day(0) == 3
    and forecast.mean_tonnes() == 0.5
    and forecast.worst_tonnes() == 0.5
}

test "a surface fire that has burned out waits for the deep one that it touches" {
  var survey = peatland(900)
  survey.hot_spots = [
    HotSpot { ..buried_spot("Surface", 0), from_cm: 0, to_cm: 25 },
    HotSpot { ..buried_spot("Deep", 6), from_cm: 0, to_cm: 125 },
    HotSpot { ..buried_spot("Apart", 20), from_cm: 0, to_cm: 25 },
  ]
  forecast = forecast_of(survey, 9)
  expect forecast.out_day(0) == 6 and forecast.out_day(1) == 6 and forecast.out_day(2) == 2
}

test "a fire that was out is no longer out once live fire is joined to it" {
  spots = [buried_spot("A", 0)]
  var outcome = Outcome { out_since: [3] }
  outcome.observe(5, Fire.new([buried_spot("B", 6)]), spots)
  expect outcome.out_since[0] is none
}

test "only a surface that was cold can break out" {
  var survey = peatland(30)
  survey.hot_spots[0].from_cm = each(0, 25)
  middle = try forecast_of(survey, 3).histories.get(point(0, 0).column())
  expect middle.all(history => history.is_breakout() == (survey.hot_spots[0].from_cm == 25))
}

test "runs differ from each other" {
  forecast = forecast_of(peatland(80), 6)
  expect forecast.worst_tonnes() > forecast.mean_tonnes()
}
