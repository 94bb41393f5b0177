import ./fixtures { canal_at, ground_of, peatland, place, point, sample_json }
import ./survey { MoistureSample }

test "measurements are kept, whatever the seed" (seed: u64) {
  survey = Survey.parse(sample_json)
  ground = ground_of(survey, seed)
  for probe in survey.peat_depths {
    column = probe.at.column()
    layers = probe.depth_cm.ceil_div(25)
    expect ground.cell(Place { column, layer: layers - 1 }).fuel == full_fuel
    expect ground.cell(Place { column, layer: layers }) == Cell.inert()
  }

  for sample in survey.moisture_samples {
    cell = ground.cell(Place { column: sample.at.column(), layer: sample.depth_cm / 25 })
    expect cell.water == sample.percent * 1000
  }
}

test "unmeasured ground varies with the seed, within its bounds" {
  survey = peatland(100)
  waters = List.filled_by(50, seed => Int(ground_of(survey, u64(seed)).water(place(40, 0, 1))))
  expect waters.all(water => 45_000 <= water <= 155_000)
  expect waters.any(water => water < 85_000) and waters.any(water => water > 115_000)
}

test "two samples from one cell are averaged" {
  var survey = peatland(100)
  survey.moisture_samples.insert(0, MoistureSample { at: point(2, 0), depth_cm: 30, percent: 700 })
  survey.moisture_samples.push(MoistureSample { at: point(0, 0), depth_cm: 40, percent: 50 })
  expect ground_of(survey).water(place(0, 0, 1)) == 75_000
}

test "the air and a canal hold no peat, but the ground under the canal does" {
  survey = Survey { ..peatland(100), canals: [canal_at(2, depth_cm: 40)] }
  ground = ground_of(survey)
  expect not ground.has_peat(place(0, 0, -1)) and not ground.has_peat(place(1, 0, 0))
  expect ground.has_peat(place(0, 0, 0)) and ground.has_peat(place(1, 0, 1))
}

test "a hot spot below the probed depth isn't walled in" (seed: u64) {
  var survey = peatland(100)
  survey.peat_depths[0].at = point(90, 0)
  survey.hot_spots[0].to_cm = each(276, 300)
  survey.hot_spots[0].from_cm = 275
  expect ground_of(survey, seed).has_peat(place(5, 0, 11))
}

test "a sample from below the probed depth is kept" (seed: u64) {
  var survey = peatland(100)
  survey.moisture_samples.push(MoistureSample { at: point(41, 1), depth_cm: 300, percent: 80 })
  expect ground_of(survey, seed).cell(place(21, 1, 12)) == Cell.peat(80_000)
}
