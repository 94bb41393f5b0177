const buried = Exposure { burn_rate: 30_000, heat_loss: 1_000 }

test "damp peat heats, then dries, and only then ignites" {
  var cell = Cell.peat(8_000)
  cell.step(6_000, buried)
  expect cell.water == 8_000 and cell.heat == boiling_heat
  cell.step(6_000, buried)
  expect cell.water == 3_000
  cell.step(6_000, buried)
  cell.step(6_000, buried)
  expect cell.water == 0 and not cell.is_smoldering
  cell.step(6_000, buried)
  expect cell.is_smoldering
}

test "no heat lights a cell that began the step with a drop of water" {
  var cell = Cell.peat(1)
  cell.step(1_000_000_000, buried)
  expect cell.water == 0 and not cell.is_smoldering
}

test "warm peat cools when it's left alone" {
  var cell = Cell.peat(0)
  cell.step(10_000, buried)
  for _ in 0..9 { cell.step(0, buried) }
  expect cell == Cell.peat(0)
}

test "a cell burns to ash, and ash never lights" {
  var cell = Cell.alight()
  for _ in 0..3 { cell.step(0, buried) }
  expect cell.is_smoldering and cell.fuel == 10_000
  for _ in 0..3 {
    cell.step(1_000_000, buried)
    expect not cell.is_smoldering and cell.fuel == 0 and cell.burned == full_fuel
  }
}

test "mineral soil never lights" (gain: Heat) {
  var cell = Cell.inert()
  cell.step(gain, buried)
  expect not cell.is_scarred
}

test "water saves the peat that's left, which has to dry before it burns again" {
  var cell = Cell.alight()
  cell.step(0, buried)
  expect cell.soak(149_999) == 0 and cell.is_smoldering
  expect cell.soak(400_000) == 50_000 and not cell.is_smoldering
  cell.step(1_000_000, buried)
  expect not cell.is_smoldering
  cell.step(1_000_000, buried)
  expect cell.is_smoldering and cell.fuel == 70_000
}
