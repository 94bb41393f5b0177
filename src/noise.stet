// Seeded variation that depends only on the position, and not on the order in which it's asked for.
// So every plan is tried on exactly the same ground.
import splitmix
import ./grid { Column }

// Wet and dry patches are about this many columns across.
const patch_columns = 5

pub data Noise { seed: u64 }

// Gives an unrelated pattern for each number.
pub fn Noise.fork(self, number: Int) -> Noise {
  Noise { seed: splitmix.mix(splitmix.mix(@seed +% splitmix.increment) +% u64.wrap(number)) }
}

// A number from -1 to 1, which has nothing to do with the next column's.
pub fn Noise.rough(self, column: Column) -> F64 {
  F64(@fork(column.x).fork(column.y).seed >> 40) / F64(1 << 23) - 1.0
}

// A number from -1 to 1, which is close to the next column's.
pub fn Noise.smooth(self, column: Column) -> F64 {
  x = column.x.floor_div(patch_columns)
  y = column.y.floor_div(patch_columns)
  south = blend(@rough(Column { x, y }), @rough(Column { x: x + 1, y }), column.x)
  north = blend(@rough(Column { x, y: y + 1 }), @rough(Column { x: x + 1, y: y + 1 }), column.x)
  blend(south, north, column.y)
}

fn blend(start: F64, end: F64, position: Int) -> F64 {
  start + (end - start) * F64(position.floor_mod(patch_columns)) / F64(patch_columns)
}

test "smooth noise stays in range, and has no jumps" (noise: Noise, x: i32, y: i32) {
  column = Column { x, y }
  here = noise.smooth(column)
  expect -1.0 <= here <= 1.0
  expect column.square(1).all(near => (noise.smooth(near) - here).abs() <= 0.8)
}
