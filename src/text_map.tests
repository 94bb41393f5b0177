import ./briefing { Request }
import ./fixtures { buried_spot, canal_at, peatland, point }
import ./survey { HotSpot, Survey }

fn map_of(survey: Survey) -> Text {
  draw(Briefing.new(survey, Request { days: 3, runs: 2, seed: 1 }))
}

test "north is up, east is right, and the labels line up" {
  other = HotSpot { ..buried_spot("B", 0), at: point(8, 8), radius_m: 0 }
  survey = Survey {
    ..peatland(800),
    hot_spots: [buried_spot("A", 0), other],
    canals: [canal_at(-8)],
  }

  expect map_of(survey).contains("""
    MAP TO DAY 3, in meters east and north
     16  |  ~             |
     12  |  ~             |
      8  |  ~       @     |
      4  |  ~             |
      0  |  ~  @@@        |
     -4  |  ~   @         |
     -8  |  ~             |
    -12  |  ~             |
          ^-12      ^8
    """)
}

test "fires that are far apart still fit a terminal, and no breakout is lost" {
  survey = Survey { ..peatland(20), hot_spots: [buried_spot("A", 0), buried_spot("B", 9_000)] }
  rows = map_of(survey).lines().filter(line => line.contains("|"))
  expect rows.all(row => row.size <= 80) and rows.sum(row => row.count("X")) == 2
}

test "trenches don't hide the breakouts inside them" {
  survey = Survey {
    ..peatland(20),
    hot_spots: [buried_spot("A", 0), buried_spot("B", 1_500)],
    digging_m3: 100,
  }

  briefing = Briefing.new(survey, Request { days: 5, runs: 2, seed: 1, approach: :trench })
  expect briefing.chosen().plan.orders.size == 2
  expect draw(briefing).lines().any(line => line.contains("|") and line.contains("X"))
}
