// What a map shows in each column.
import ./briefing { Assessment }
import ./grid { Column }
import ./run { History }
import ./survey { Survey }

// Where two marks fall together, the later one in this table is shown. Nothing hides a breakout.
pub table Mark      | symbol: Char | meaning: Str {
  canal             | '~'          | "canal"
  buried_possible   | '.'          | "buried fire possible"
  buried_likely     | ':'          | "buried fire likely"
  hot_spot          | '@'          | "hot spot"
  soaked            | 'w'          | "soaked"
  trench            | '#'          | "trench"
  breakout_possible | 'x'          | "breakout possible"
  breakout_likely   | 'X'          | "breakout likely"
}

pub type Overlay { pub readonly marks: Map<Column, Mark> = Map() }

// Canals are left out, since one may run far beyond the map.
pub fn Overlay.new(survey: Survey, assessment: Assessment) -> Overlay {
  var overlay = Overlay {}
  for column, histories in assessment.forecast.histories {
    overlay.add(column, risk(histories, assessment.forecast.runs()))
  }

  for column in survey.hot_spots.flat_map(spot => spot.columns()) { overlay.add(column, :hot_spot) }
  for job in assessment.plan.jobs() {
    for column in job.columns {
      overlay.add(column, if job.method is :trench { :trench } else { :soaked })
    }
  }

  overlay
}

fn Overlay.add(edit self, column: Column, mark: Mark) {
  edit shown = @marks.get_or_insert(column, mark)
  if Int(mark) > Int(shown) { shown = mark }
}

// Merges the columns that `tile_of` puts together.
pub fn Overlay.coarsen(self, tile_of: fn(Column) -> Column) -> Overlay {
  var coarse = Overlay {}
  for column, mark in @marks { coarse.add(tile_of(column), mark) }
  coarse
}

// Something is likely if it happens in at least half of the runs, and possible if it does in any.
fn risk(histories: [History], runs: Int) -> Mark {
  breakouts = histories.count(history => history.is_breakout())
  if breakouts > 0 {
    if 2 * breakouts >= runs { :breakout_likely } else { :breakout_possible }
  } else {
    if 2 * histories.size >= runs { :buried_likely } else { :buried_possible }
  }
}

test "one breakout in any run is shown" {
  buried = History { smoldering_days: [1, 2, 3, 4, 5], deepest_layer: 1 }
  surfaced = History { ..buried, surfaced_day: 4 }
  expect risk([buried], 4) == :buried_possible and risk([buried, buried], 4) == :buried_likely
  expect risk([buried, buried, surfaced], 4) == :breakout_possible
  expect risk([surfaced, surfaced], 4) == :breakout_likely
}
