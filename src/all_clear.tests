import ./cell { Exposure, full_fuel }
import ./fixtures { place }

// Reads a slice of ground from the side: * smolders, o is ash, and . is unburned.
fn section(layers: [Str]) -> Map<Place, Cell> {
  var cells = Map<Place, Cell>()
  for layer, row in layers {
    for x, mark in row.bytes {
      var cell = if mark == '.' { Cell.peat(0) } else { Cell.alight() }
      if mark == 'o' {
        cell.step(0, Exposure { burn_rate: full_fuel, heat_loss: 0 })
      }

      cells[place(x, 0, layer)] = cell
    }
  }

  cells
}

test "a cold surface isn't out while an ember lies at the end of a winding tunnel" {
  expect not is_out(section(["oo....", "o.ooo.", "ooo.o.", "....o*"]), [place(0, 0, 0)])
}

test "a scar that's all ash is out" {
  expect is_out(section(["oo....", "o.ooo.", "ooo.o.", "....oo"]), [place(0, 0, 0)])
}

test "a fire beyond unburned peat is another fire" {
  cells = section(["oo...", "oo.o*"])
  expect is_out(cells, [place(0, 0, 0)]) and not is_out(cells, [place(3, 0, 1)])
}
