import vectors { vec2 }
import ./briefing { Request }
import ./fixtures { long_block, peatland, point }

type Across = Int where 0 <= it <= 4
type Offset = Int where 0 <= it <= 5
type Visits = Int where 1 <= it <= 54

test "a frame puts north up, and ticks on round numbers" {
  frame = Frame(Bounds { west: -12, east: 12, south: 0, north: 24 }, 400, 200)
  expect frame.at(vec2(10.0, 34.0)) == (240.0, 60.0)
  expect frame.ticks(0.0, 400) == [-40.0, -20.0, 0.0, 20.0, 40.0]
}

test "names are escaped, and a breakout is drawn only if there is one" {
  percent = each(20, 600)
  survey = Survey { ..peatland(percent), name: "<b> & co" }
  sheet = draw(Briefing.new(survey, Request { days: 3, runs: 2, seed: 1 }))
  expect sheet.contains("&lt;b&gt; &amp; co: Watch only")
  expect sheet.contains("fill='{breakout_color}' opacity") == (percent == 20)
}

test "a name can't put a character in the map that XML forbids" {
  forbidden = each("\u{FFFE}", "\u{FFFF}")
  survey = Survey { ..peatland(600), name: "Block {forbidden}" }
  expect not draw(Briefing.new(survey, Request { days: 1, runs: 1, seed: 1 })).contains(forbidden)
}

// Numbers as they're read back from a sheet, with the pixels that they cover in a wide font.
data Printed { numbers: List<Int>, left: F64, right: F64, top: F64, bottom: F64 }

fn between(text: Str, start: Str, end: Str) -> Str {
  rest = text.cut_text(start).1 else panic("it has this part")
  rest.cut_text(end).0
}

fn pixels_in(text: Str) -> F64 { text.to_float() else panic("it's a number") }

fn printed_numbers(svg: Str) -> List<Printed> {
  svg.split_text("<text ").filter(tag => tag.contains(`font-size="11" font-weight`)).map(tag => {
    (x, y) = (pixels_in(between(tag, `x="`, `"`)), pixels_in(between(tag, `y="`, `"`)))
    text = between(tag, ">", "<")
    half_width = F64(text.bytes.sum(c => if c == ',' { 42 } else { 77 })) / 20.0
    Printed {
      numbers: text.split(',').map(number => number.to_int() else panic("it's a number")),
      left: x - half_width,
      right: x + half_width,
      top: y - 10.0,
      bottom: y + 2.0,
    }
  })
}

// The numbers from 1 to `count` are each there once, inside the large map and clear of the others.
fn expect_legible(printed: [Printed], count: Size) {
  expect printed.flat_map(one => one.numbers).sorted() == List.filled_by(count, i => i + 1)
  for i, one in printed {
    expect one.left >= 0.0 and one.right <= 872.0 and one.top >= 0.0 and one.bottom <= 560.0
    expect printed[..i].all(
      other => one.right <= other.left
        or other.right <= one.left
        or one.bottom <= other.top
        or other.bottom <= one.top
    )
  }
}

test "a survey that's 2 km across has all of its 40 numbers on the map" {
  set_time_limit(120s)
  block = long_block("Wide block", percent: 80, spots: [
    ("H1", point(0, 0), 2),
    ("H2", point(20, 0), 2),
    ("H3", point(40, 0), 2),
    ("H4", point(0, 20), 2),
    ("H5", point(20, 20), 2),
    ("H6", point(40, 20), 2),
    ("H7", point(20, 2_000), 2),
  ])

  sheet = draw(Briefing.new(Survey { ..block, canals: [] }, Request { days: 14, runs: 2, seed: 1 }))
  expect_legible(printed_numbers(sheet), 40)
  expect not sheet.contains("left off")
}

// A column is 2 pixels wide, and these reach to the map's edges.
fn wide_frame() -> Frame {
  Frame(Bounds { west: 0, east: 435, south: 0, north: 279 }, 872, 560)
}

fn pins_at(columns: [Column]) -> Text {
  rechecks =
    columns.map(column => Recheck { day: 3, hot_spot: 0, column, concern: :breakout, runs: 1 })
  drawn: Html = "{pins(wide_frame(), rechecks, [])}"
  drawn.xml()
}

fn Printed.distance_to(self, x: F64, y: F64) -> F64 {
  vec2(x - x.clamp(@left, @right), y - y.clamp(@top, @bottom)).length()
}

fn expect_by_their_pins(svg: Str, columns: [Column]) {
  lines = svg.split_text("<line")
    .filter(tag => tag.starts_with(" x1"))
    .map(tag => ["x1", "y1", "x2", "y2"].map(name => pixels_in(between(tag, "{name}='", "'"))))
  for one in printed_numbers(svg) {
    for number in one.numbers {
      (x, y) = wide_frame().at(columns[number - 1].position())
      expect one.distance_to(x, y) <= 8.0
        or lines.any(
          line => line[0] == x and line[1] == y and one.distance_to(line[2], line[3]) <= 2.0
        )
    }
  }
}

// Pins crowd into the corners, the edges and the middle, and each may be visited for a whole year.
test "wherever the pins are, each number is legible, and beside its pin or joined to it" (
  spots: [(Across, Across, Offset, Offset, Visits); 12],
  is_one_crowd: Bool,
) {
  set_time_limit(120s)
  var columns = List<Column>()
  for visit in 0..54 {
    for (east, north, dx, dy, visits) in spots {
      (x, y) = if is_one_crowd { (spots[0].0, spots[0].1) } else { (east, north) }
      if visit < visits {
        columns.push(Column { x: 430 * x / 4 + dx, y: 274 * y / 4 + dy })
      }
    }
  }

  svg = pins_at(columns)
  expect_legible(printed_numbers(svg), columns.size)
  expect_by_their_pins(svg, columns)
}

test "the map holds 1,104 numbers, and the sheet says how many more are left off" {
  set_time_limit(120s)
  (count, note) = each(
    (700, ""),
    (1_104, ""),
    (1_105, ">1 number is left off"),
    (1_500, ">396 numbers are left off"),
  )
  spacing = each(0, 7)
  columns = List.filled_by(count, i => Column { x: spacing * (i % 60), y: spacing * (i / 60) })
  svg = pins_at(columns)
  expect_legible(printed_numbers(svg), min(count, 1_104))
  expect svg.contains(note) and svg.contains("left off") == (count > 1_104)
}

test "numbers go below their pin, or else above it, and need no line there" {
  svg = pins_at([0, 1, 0].map(x => Column { x: 100 + x, y: 100 }))
  expect printed_numbers(svg).map(one => (one.numbers, one.top > 359.0))
    == [([1, 3], true), ([2], false)]
  expect not svg.contains("<line")
}
