// The layered grid. It has no edges, so a fire can never be lost by leaving it.
import json { Json }
import vectors { Vec2, vec2 }

pub const column_width_m = 2
pub const column_area_m2 = column_width_m * column_width_m
pub const layer_cm = 25

// Wide enough for UTM coordinates.
pub type Coordinate = Int where -20_000_000 <= it <= 20_000_000

// Meters from an origin that the patrol chooses.
pub data Point is Json { east: Coordinate, north: Coordinate }

// The same, with fractions of a meter.
pub type Position = Vec2<F64>

// A stack of cells, whose middle is `x` columns east of the origin and `y` north.
pub data Column { x: Int, y: Int }

// Where a cell is. Layer 0 is at the surface, and layer -1 is the air above it.
pub data Place { column: Column, layer: Int }

pub table Direction | dx: Int | dy: Int | layers: Int {
  north             | 0       | 1       | 0
  east              | 1       | 0       | 0
  south             | 0       | -1      | 0
  west              | -1      | 0       | 0
  up                | 0       | 0       | -1
  down              | 0       | 0       | 1
}

pub fn Point.column(self) -> Column {
  Column { x: nearest_column(@east), y: nearest_column(@north) }
}

fn nearest_column(meters: Int) -> Int { (meters + column_width_m / 2).floor_div(column_width_m) }

pub fn Column.east_m(self) -> Int { @x * column_width_m }
pub fn Column.north_m(self) -> Int { @y * column_width_m }

pub fn Point.position(self) -> Position { vec2(F64(@east), F64(@north)) }
pub fn Column.position(self) -> Position { vec2(F64(@east_m()), F64(@north_m())) }

pub fn Column.meters_to(self, point: Point) -> F64 { (@position() - point.position()).length() }

// Rounded up.
pub fn Column.whole_meters_to(self, point: Point) -> Int { whole(@meters_to(point).ceil()) }

pub fn Point.nearest(position: Position) -> Point {
  Point { east: whole(position.x), north: whole(position.y) }
}

fn whole(meters: F64) -> Int {
  meters.round().to_int() else panic("coordinates are bounded")
}

pub fn middle_of(columns: [Column]) -> Position {
  require columns.size > 0

  total =
    vec2(F64(columns.sum(column => column.east_m())), F64(columns.sum(column => column.north_m())))
  total / F64(columns.size)
}

// The position on a path of straight stretches that's closest to `target`.
pub fn nearest_on_path(path: [Point], target: Position) -> Position {
  require path.size > 0

  var nearest = path[0].position()
  for i in 1..path.size {
    start = path[i - 1].position()
    stretch = path[i].position() - start
    candidate = start + stretch * share_along(start, stretch, target)
    if (candidate - target).length() < (nearest - target).length() { nearest = candidate }
  }

  nearest
}

// The points at each meter east or north along a path, as far as they're within `reach_m` of
// `target`.
pub fn points_on_path(path: [Point], target: Position, reach_m: Int) -> List<Point> {
  var points = List<Point>()
  for i in 1..path.size {
    start = path[i - 1].position()
    stretch = path[i].position() - start
    steps = max(whole(max(stretch.x.abs(), stretch.y.abs())), 1)
    nearest = whole(F64(steps) * share_along(start, stretch, target))
    for step in max(nearest - reach_m, 0)..=min(nearest + reach_m, steps) {
      point = Point.nearest(start + stretch * (F64(step) / F64(steps)))
      if (point.position() - target).length() <= F64(reach_m) { points.push(point) }
    }
  }

  points
}

// How far along a stretch it comes closest to `target`, from 0 to 1.
fn share_along(start: Position, stretch: Position, target: Position) -> F64 {
  squared = stretch.dot(stretch)
  if squared == 0.0 { 0.0 } else { ((target - start).dot(stretch) / squared).clamp(0.0, 1.0) }
}

// This column, and those up to `reach` columns away along both axes.
pub fn Column.square(self, reach: Int) -> List<Column> {
  claim every other: Column {
    result.has(other) == ((other.x - @x).abs() <= reach and (other.y - @y).abs() <= reach)
  }

  var columns = List<Column>()
  for y in @y - reach..@y + reach + 1 {
    for x in @x - reach..@x + reach + 1 {
      invariant every other: Column {
        columns.has(other)
          == (((other.x - @x).abs() <= reach and @y - reach <= other.y < y)
            or (other.y == y and @x - reach <= other.x < x))
      }

      columns.push(Column { x, y })
    }
  }

  columns
}

pub fn Place.next(self, direction: Direction) -> Place {
  column = Column { x: @column.x + direction.dx, y: @column.y + direction.dy }
  Place { column, layer: @layer + direction.layers }
}

// This place, and the 26 that share a face, an edge or a corner with it.
pub fn Place.block(self) -> List<Place> {
  claim every other: Place {
    result.has(other) == (@column.square(1).has(other.column) and (other.layer - @layer).abs() <= 1)
  }

  var places = List<Place>()
  for column in @column.square(1) {
    for layer in @layer - 1..@layer + 2 { places.push(Place { column, layer }) }
  }

  places
}

// A rectangle of columns, which includes its edges.
pub data Bounds { west: Int, east: Int, south: Int, north: Int }

pub fn Bounds.around(columns: [Column], margin: Int = 0) -> Bounds {
  require columns.size > 0

  xs = columns.map(column => column.x).sorted()
  ys = columns.map(column => column.y).sorted()
  last = columns.size - 1
  Bounds {
    west: xs[0] - margin,
    east: xs[last] + margin,
    south: ys[0] - margin,
    north: ys[last] + margin,
  }
}

pub fn Bounds.width(self) -> Int { @east - @west + 1 }
pub fn Bounds.height(self) -> Int { @north - @south + 1 }

expect Point { east: 3, north: -2 }.column() == Column { x: 2, y: -1 }
expect Point { east: -1, north: 0 }.column() == Column { x: 0, y: 0 }
expect Column { x: 1, y: 1 }.meters_to(Point { east: 5, north: -2 }) == 5.0
expect Column { x: 1, y: 1 }.square(2).size == 25
