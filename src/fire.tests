import ./fixtures { canal_at, ground_of, peatland, place, point }
import ./survey { Canal, MoistureSample, Survey }

type Percent = Int where 0 <= it <= 200

fn Fire.run(edit self, ground: Ground, days: Int) {
  for _ in 0..days * steps_per_day { @step(ground) }
}

fn burn(survey: Survey, days: Int) -> Fire {
  var fire = Fire.new(survey.hot_spots)
  fire.run(ground_of(survey), days)
  fire
}

fn Fire.has_reached(self, is_target: fn(Place) -> Bool) -> Bool {
  @cells.any((at, cell) => cell.is_scarred and is_target(at))
}

test "a fire creeps through dry peat at about a meter a day" {
  fire = burn(peatland(90), 10)
  expect fire.has_reached(at => at.column.east_m() >= 2 + 6)
  expect not fire.has_reached(at => at.column.east_m() > 2 + 16)
}

test "in wet peat a hot spot burns out where it is" {
  fire = burn(peatland(400), 10)
  expect fire.burned_grams() == 500_000
  expect not fire.cells.any((_, cell) => cell.is_smoldering)
}

test "a fire travels under a damp surface, and comes up where that's dry" {
  var survey = peatland(70)
  for (east, depth_cm, percent) in [(0, 0, 300), (10, 0, 20), (10, 30, 70)] {
    survey.moisture_samples.push(MoistureSample { at: point(east, 0), depth_cm, percent })
  }

  fire = burn(survey, 8)
  expect fire.has_reached(at => at == place(5, 0, 0))
  expect not fire.has_reached(at => at == place(0, 0, 0))
}

test "a deep canal stops a fire at any angle, and a shallow one doesn't" {
  slant = each(0, 1, 2, 3)
  depth_cm = each(25, 200)
  canal = Canal {
    ..canal_at(7, depth_cm),
    path: [point(7 - 25 * slant, -50), point(7 + 25 * slant, 50)],
  }

  fire = burn(Survey { ..peatland(40), canals: [canal] }, 6)
  has_crossed = fire.has_reached(at => 2 * (at.column.east_m() - 7) > slant * at.column.north_m())
  expect has_crossed == (depth_cm == 25)
}

// The model holds every cell of a box from the start, and each cell asks its neighbors for heat.
test "storing only the touched cells gives the same fire as a full grid" (
  seed: u64,
  percent: Percent,
) {
  survey = peatland(percent)
  ground = ground_of(survey, seed)
  var fire = Fire.new(survey.hot_spots)
  var grid = Map<Place, Cell>()
  for column in point(0, 0).column().square(7) {
    for layer in -1..=5 {
      at = Place { column, layer }
      grid[at] = fire.cells.get(at) else ground.cell(at)
    }
  }

  for _ in 0..6 {
    fire.step(ground)
    before = copy grid
    for at, edit cell in grid {
      var gain = 0
      for side in Direction.all {
        source = place(at.column.x - side.dx, at.column.y - side.dy, at.layer - side.layers)
        if before.get(source) is some(neighbor) and neighbor.is_smoldering {
          gain += min(neighbor.fuel, exposure(source.layer).burn_rate) * heat_per_kg(side) / 1000
        }
      }

      cell.step(gain, exposure(at.layer))
    }
  }

  for at, cell in grid { expect (fire.cells.get(at) else ground.cell(at)) == cell }
}

test "a light soaking cools the surface but leaves embers, and a heavy one kills them" (seed: u64) {
  var survey = peatland(70)
  survey.hot_spots[0].from_cm = 0
  liters = each(400, 1400)
  var fire = Fire.new(survey.hot_spots)
  fire.carry_out(
    Job { zone: "here", method: :soak(liters), columns: survey.hot_spots[0].columns(), layers: 2 },
    ground_of(survey, seed),
  )
  expect not fire.cells.any((at, cell) => cell.is_smoldering and at.layer == 0)
  expect fire.cells.count((_, cell) => cell.is_smoldering) == if liters == 400 { 5 } else { 0 }
}

test "a fire passes under a shallow trench, but not one that's dug to mineral soil" {
  survey = peatland(40)
  ground = ground_of(survey)
  layers = each(1, 5)
  columns = point(0, 0).column().square(3).filter(at => at.x.abs() == 3 or at.y.abs() == 3)
  var fire = Fire.new(survey.hot_spots)
  fire.carry_out(Job { zone: "here", method: :trench, columns, layers }, ground)
  fire.run(ground, 8)
  expect fire.has_reached(at => at.column.x.abs() > 3 or at.column.y.abs() > 3) == (layers == 1)
}
