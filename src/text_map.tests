import ./briefing { Request }
import ./fixtures { buried_spot, canal_at, equipped_patrol, peatland, point }
import ./replay { Replay }
import ./survey { HotSpot, Survey }

type Percent = Int where 20 <= it <= 80
type East = Int where 0 <= it <= 2_000
type Liters = Int where 0 <= it <= 6_000

fn map_of(survey: Survey) -> Text {
  draw(Briefing.new(survey, Request { days: 3, runs: 2, seed: 1 }))
}

test "north is up, east is right, and the labels line up" {
  other = HotSpot { ..buried_spot("B", 0), at: point(8, 8), radius_m: 0 }
  survey = Survey {
    ..peatland(800),
    hot_spots: [buried_spot("A", 0), other],
    canals: [canal_at(-8)],
  }

  expect map_of(survey).contains("""
    MAP TO DAY 3, in meters east and north
     16  |  ~             |
     12  |  ~             |
      8  |  ~       @     |
      4  |  ~             |
      0  |  ~  @@@        |
     -4  |  ~   @         |
     -8  |  ~             |
    -12  |  ~             |
          ^-12      ^8
    """)
}

test "fires that are far apart still fit a terminal, and no breakout is lost" {
  survey = Survey { ..peatland(20), hot_spots: [buried_spot("A", 0), buried_spot("B", 9_000)] }
  rows = map_of(survey).lines().filter(line => line.contains("|"))
  expect rows.all(row => row.size <= 80) and rows.sum(row => row.count("X")) == 2
}

test "trenches don't hide the breakouts inside them" {
  survey = Survey {
    ..peatland(20),
    hot_spots: [buried_spot("A", 0), buried_spot("B", 1_500)],
    digging_m3: 100,
  }

  briefing = Briefing.new(survey, Request { days: 5, runs: 2, seed: 1, approach: :trench })
  expect briefing.chosen().plan.orders.size == 2
  expect draw(briefing).lines().any(line => line.contains("|") and line.contains("X"))
}

// Finds a column on a printed map by its labels, as a reader would.
fn symbol_at(map: Str, column: Column) -> Char? {
  labels = (try map.lines().first_where(line => line.contains("^"))).words().list()
  west_m = try labels[0][1..].to_int()
  character_m = (try labels[1][1..].to_int() - west_m) / 10
  for line in map.lines() {
    [label, row, _] = line.split('|').list() else continue
    if try label.trim().to_int() <= column.north_m() {
      return row.char_list().get((column.east_m() - west_m) / character_m)
    }
  }

  none
}

test "every breakout is on the map, at any scale and whatever work is ordered" (
  seed: u64,
  percent: Percent,
  east: East,
  liters: Liters,
) {
  set_time_limit(120s)
  var survey = equipped_patrol(liters, 40)
  survey.moisture_samples[0].percent = percent
  survey.hot_spots.push(buried_spot("B", east))
  briefing = Briefing.new(survey, Request { days: 4, runs: 2, seed })
  map = draw(briefing)
  replay = Replay(briefing.request.ensemble(survey), briefing.chosen().plan.jobs())
  for column in survey.hot_spots.flat_map(spot => spot.at.column().square(6)) {
    // One of two runs is enough for a breakout to be likely.
    if replay.runs_with_breakout(column, 0, 4) > 0 { expect symbol_at(map, column) == 'X' }
  }
}
