// One piece of work on the ground, and what it costs.
import ./grid { Column, column_width_m, layer_cm }

pub const trench_width_cm = 50

pub type Method = soak(liters_per_column: Size) | trench

// The work reaches from the surface down through `layers` layers. `zone` says in words where its
// columns are, as in "a ring around Galam". It takes effect whole at the end of `finish_day`.
pub data Job {
  zone: Text,
  method: Method,
  columns: List<Column>,
  layers: Size,
  finish_day: Size = 0,
}

pub fn Job.water_liters(self) -> Int {
  if @method is :soak(liters) { liters * @columns.size } else { 0 }
}

// The volume of peat to be dug out.
pub fn Job.spoil_liters(self) -> Int {
  if @method is :trench { @length_m() * trench_width_cm * @depth_cm() / 10 } else { 0 }
}

pub fn Job.length_m(self) -> Int { @columns.size * column_width_m }
pub fn Job.depth_cm(self) -> Int { @layers * layer_cm }

test "a job costs water or digging" {
  columns = Column { x: 0, y: 0 }.square(1)
  trench = Job { zone: "here", method: :trench, columns, layers: 4 }
  soaking = Job { zone: "here", method: :soak(100), columns, layers: 4 }
  expect trench.spoil_liters() == 9_000 and trench.water_liters() == 0
  expect soaking.spoil_liters() == 0 and soaking.water_liters() == 900
}
