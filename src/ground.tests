import ./fixtures { canal_at, ground_of, peatland, place, point, sample_json }
import ./survey { MoistureSample, PeatDepth }

// Close together, so that measurements often share a column.
type Near = Int where -3 <= it <= 3
type Depth = Int where 0 <= it <= 130
type Percent = Int where 0 <= it <= 1_200

test "measurements are kept, whatever the seed" (seed: u64) {
  survey = Survey.parse(sample_json)
  ground = ground_of(survey, seed)
  for probe in survey.peat_depths {
    column = probe.at.column()
    layers = probe.depth_cm.ceil_div(25)
    expect ground.cell(Place { column, layer: layers - 1 }).fuel == full_fuel
    expect ground.cell(Place { column, layer: layers }) == Cell.inert()
  }

  for sample in survey.moisture_samples {
    cell = ground.cell(Place { column: sample.at.column(), layer: sample.depth_cm / 25 })
    expect cell.water == sample.percent * 1000
  }
}

test "unmeasured ground varies with the seed, within its bounds" {
  survey = peatland(100)
  waters = List.filled_by(50, seed => Int(ground_of(survey, u64(seed)).water(place(40, 0, 1))))
  expect waters.all(water => 45_000 <= water <= 155_000)
  expect waters.any(water => water < 85_000) and waters.any(water => water > 115_000)
}

test "two samples from one cell are averaged" {
  var survey = peatland(100)
  survey.moisture_samples.insert(0, MoistureSample { at: point(2, 0), depth_cm: 30, percent: 700 })
  survey.moisture_samples.push(MoistureSample { at: point(0, 0), depth_cm: 40, percent: 50 })
  expect ground_of(survey).water(place(0, 0, 1)) == 75_000
}

test "the air and a canal hold no peat, but the ground under the canal does" {
  survey = Survey { ..peatland(100), canals: [canal_at(2, depth_cm: 40)] }
  ground = ground_of(survey)
  expect not ground.has_peat(place(0, 0, -1)) and not ground.has_peat(place(1, 0, 0))
  expect ground.has_peat(place(0, 0, 0)) and ground.has_peat(place(1, 0, 1))
}

test "a hot spot below the probed depth isn't walled in" (seed: u64) {
  var survey = peatland(100)
  survey.peat_depths[0].at = point(90, 0)
  survey.hot_spots[0].to_cm = each(276, 300)
  survey.hot_spots[0].from_cm = 275
  expect ground_of(survey, seed).has_peat(place(5, 0, 11))
}

test "a sample from below the probed depth is kept" (seed: u64) {
  var survey = peatland(100)
  survey.moisture_samples.push(MoistureSample { at: point(41, 1), depth_cm: 300, percent: 80 })
  expect ground_of(survey, seed).cell(place(21, 1, 12)) == Cell.peat(80_000)
}

test "any measurements are kept, and averaged where they share a cell" (
  seed: u64,
  probes: [(Near, Near, Depth); 3],
  samples: [(Near, Near, Depth, Percent); 4],
) {
  survey = Survey {
    ..peatland(100),
    peat_depths: probes.map(((east, north, depth_cm)) => PeatDepth {
      at: point(east, north),
      depth_cm,
    }),
    moisture_samples: samples.map(((east, north, depth_cm, percent)) => MoistureSample {
      at: point(east, north),
      depth_cm,
      percent,
    }),
  }

  ground = ground_of(survey, seed)
  for probe in survey.peat_depths {
    column = probe.at.column()
    here = survey.peat_depths.filter(other => other.at.column() == column)
    layers = here.sum(other => Int(other.depth_cm)).ceil_div(25 * here.size)
    for layer in -1..8 {
      expect (ground.cell(Place { column, layer }).fuel > 0) == (0 <= layer < layers)
    }
  }

  for sample in survey.moisture_samples {
    at = Place { column: sample.at.column(), layer: sample.depth_cm / 25 }
    if ground.cell(at).fuel == 0 {
      // Only a probe in the same column can say that there's no peat here.
      expect survey.peat_depths.any(probe => probe.at.column() == at.column)
      continue
    }

    here = survey.moisture_samples.filter(
      other => other.at.column() == at.column and other.depth_cm / 25 == at.layer
    )
    milliliters = (2_000 * here.sum(other => Int(other.percent)) + here.size) / (2 * here.size)
    expect ground.cell(at).water == min(milliliters, 900_000)
  }
}
