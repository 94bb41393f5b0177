import ./fixtures { buried_spot, ensemble_of, peatland, point }
import ./survey { MoistureSample, Survey }

type Percent = Int where 60 <= it <= 160

fn rechecks_of(survey: Survey, days: Days) -> List<Recheck> {
  schedule(survey.hot_spots, ensemble_of(survey, days).forecast(survey.hot_spots, []), days)
}

expect visit_days(1) == [1] and visit_days(7) == [3, 7] and visit_days(16) == [3, 7, 14, 16]

test "a fire that should be out is still probed on each visit" {
  cold = Recheck {
    day: 3,
    hot_spot: 0,
    column: point(0, 0).column(),
    concern: :should_be_cold(50),
    runs: 0,
  }

  expect rechecks_of(peatland(600), 7) == [cold, Recheck { ..cold, day: 7 }]
}

test "the patrol is sent to the dry patch where the fire will come up, once it can have" {
  var survey = peatland(70)
  for (east, depth_cm, percent) in [(0, 0, 300), (14, 0, 20), (14, 30, 70)] {
    survey.moisture_samples.push(MoistureSample { at: point(east, 0), depth_cm, percent })
  }

  breakouts = rechecks_of(survey, 8).filter(recheck => recheck.concern is :breakout)
  expect breakouts.map(recheck => recheck.day) == [7, 8]
  expect breakouts.all(recheck => recheck.column.east_m() > 7)
}

test "the last visit has embers to probe just when some fire isn't out" (percent: Percent) {
  survey = Survey { ..peatland(percent), hot_spots: [buried_spot("A", 0), buried_spot("B", 12)] }
  forecast = ensemble_of(survey, 4).forecast(survey.hot_spots, [])
  has_embers = schedule(survey.hot_spots, forecast, 4)
    .any(recheck => recheck.day == 4 and recheck.concern is :embers(_))
  expect has_embers == (forecast.fires_out() < 2)
}
