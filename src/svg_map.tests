import vectors { vec2 }
import ./briefing { Request }
import ./fixtures { long_block, peatland, point }

test "a frame puts north up, and ticks on round numbers" {
  frame = Frame(Bounds { west: -12, east: 12, south: 0, north: 24 }, 400, 200)
  expect frame.at(vec2(10.0, 34.0)) == (240.0, 60.0)
  expect frame.ticks(0.0, 400) == [-40.0, -20.0, 0.0, 20.0, 40.0]
}

test "names are escaped, and a breakout is drawn only if there is one" {
  percent = each(20, 600)
  survey = Survey { ..peatland(percent), name: "<b> & co" }
  sheet = draw(Briefing.new(survey, Request { days: 3, runs: 2, seed: 1 }))
  expect sheet.contains("&lt;b&gt; &amp; co: Watch only")
  expect sheet.contains("fill='{breakout_color}' opacity") == (percent == 20)
}

test "a name can't put a character in the map that XML forbids" {
  forbidden = each("\u{FFFE}", "\u{FFFF}")
  survey = Survey { ..peatland(600), name: "Block {forbidden}" }
  expect not draw(Briefing.new(survey, Request { days: 1, runs: 1, seed: 1 })).contains(forbidden)
}

// Numbers as they're read back from a sheet, with the pixels that they cover in a wide font.
data Printed { numbers: List<Int>, left: F64, right: F64, top: F64, bottom: F64 }

fn between(text: Str, start: Str, end: Str) -> Str {
  rest = text.cut_text(start).1 else panic("it has this part")
  rest.cut_text(end).0
}

fn pixels_in(text: Str) -> F64 { text.to_float() else panic("it's a number") }

fn printed_numbers(svg: Str) -> List<Printed> {
  svg.split_text("<text ").filter(tag => tag.contains(`font-size="11" font-weight`)).map(tag => {
    (x, y) = (pixels_in(between(tag, `x="`, `"`)), pixels_in(between(tag, `y="`, `"`)))
    text = between(tag, ">", "<")
    half_width = F64(text.bytes.sum(c => if c == ',' { 42 } else { 77 })) / 20.0
    Printed {
      numbers: text.split(',').map(number => number.to_int() else panic("it's a number")),
      left: x - half_width,
      right: x + half_width,
      top: y - 10.0,
      bottom: y + 2.0,
    }
  })
}

// The numbers from 1 to `count` are each there once, inside the large map and clear of the others.
fn expect_legible(printed: [Printed], count: Size) {
  expect printed.flat_map(one => one.numbers).sorted() == List.filled_by(count, i => i + 1)
  for i, one in printed {
    expect one.left >= 0.0 and one.right <= 872.0 and one.top >= 0.0 and one.bottom <= 560.0
    expect printed[..i].all(
      other => one.right <= other.left
        or other.right <= one.left
        or one.bottom <= other.top
        or other.bottom <= one.top
    )
  }
}

test "a survey that's 2 km across has all of its 40 numbers on the map" {
  set_time_limit(120s)
  block = long_block("Wide block", percent: 80, spots: [
    ("H1", point(0, 0), 2),
    ("H2", point(20, 0), 2),
    ("H3", point(40, 0), 2),
    ("H4", point(0, 20), 2),
    ("H5", point(20, 20), 2),
    ("H6", point(40, 20), 2),
    ("H7", point(20, 2_000), 2),
  ])

  sheet = draw(Briefing.new(Survey { ..block, canals: [] }, Request { days: 14, runs: 2, seed: 1 }))
  expect_legible(printed_numbers(sheet), 40)
  expect not sheet.contains("left off")
}
