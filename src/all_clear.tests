import ./cell { Exposure, full_fuel, quenching_water }
import ./fire { Fire }
import ./fixtures { place, point }

// Reads a slice of ground from the side: * smolders, o is ash, and . is unburned.
fn section(layers: [Str]) -> Map<Place, Cell> {
  var cells = Map<Place, Cell>()
  for layer, row in layers {
    for x, mark in row.bytes {
      var cell = if mark == '.' { Cell.peat(0) } else { Cell.alight() }
      if mark == 'o' {
        cell.step(0, Exposure { burn_rate: full_fuel, heat_loss: 0 })
      }

      cells[place(x, 0, layer)] = cell
    }
  }

  cells
}

test "a cold surface isn't out while an ember lies at the end of a winding tunnel" {
  expect not is_out(section(["oo....", "o.ooo.", "ooo.o.", "....o*"]), [place(0, 0, 0)])
}

test "a scar that's all ash is out" {
  expect is_out(section(["oo....", "o.ooo.", "ooo.o.", "....oo"]), [place(0, 0, 0)])
}

test "a fire beyond unburned peat is another fire" {
  cells = section(["oo...", "oo.o*"])
  expect is_out(cells, [place(0, 0, 0)]) and not is_out(cells, [place(3, 0, 1)])
}

// This goes by the discs that the patrol measured, and not by the cells that stand for them.
test "a doused hot spot isn't out while any that overlaps it smolders" {
  at = point(each(0, 1), each(0, 1))
  doused = HotSpot { name: "A", at, radius_m: each(0..5), from_cm: 0, to_cm: 30 }
  radius_m = each(0..5)
  for east in -8..=8 {
    for north in -8..=8 {
      if east * east + north * north >= (doused.radius_m + radius_m).pow(2) { continue }
      middle = point(at.east + east, at.north + north)
      live = HotSpot { name: "B", at: middle, radius_m, from_cm: 25, to_cm: 60 }

      var cells = Fire.new([doused]).cells
      for _, edit cell in cells { _ = cell.soak(quenching_water) }
      for lit in live.places() { cells[lit] = Cell.alight() }
      expect not is_spot_out(cells, doused)
    }
  }
}
