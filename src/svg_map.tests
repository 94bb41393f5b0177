import vectors { vec2 }
import ./briefing { Request }
import ./fixtures { peatland }

test "a frame puts north up, and ticks on round numbers" {
  frame = Frame(Bounds { west: -12, east: 12, south: 0, north: 24 }, 400, 200)
  expect frame.at(vec2(10.0, 34.0)) == (240.0, 60.0)
  expect frame.ticks(0.0, 400) == [-40.0, -20.0, 0.0, 20.0, 40.0]
}

test "names are escaped, and a breakout is drawn only if there is one" {
  percent = each(20, 600)
  survey = Survey { ..peatland(percent), name: "<b> & co" }
  sheet = draw(Briefing.new(survey, Request { days: 3, runs: 2, seed: 1 }))
  expect sheet.contains("&lt;b&gt; &amp; co: Watch only")
  expect sheet.contains("fill='{breakout_color}' opacity") == (percent == 20)
}

test "a name can't put a character in the map that XML forbids" {
  forbidden = each("\u{FFFE}", "\u{FFFF}")
  survey = Survey { ..peatland(600), name: "Block {forbidden}" }
  expect not draw(Briefing.new(survey, Request { days: 1, runs: 1, seed: 1 })).contains(forbidden)
}
