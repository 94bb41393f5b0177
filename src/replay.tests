// A slow model of a forecast, which keeps every day's fire in every run, and answers each question
// by looking at the cells. It shares the fire's steps with the forecast, but none of its records.
import ./fire { Fire }
import ./fixtures { place }
import ./forecast { Ensemble }
import ./grid { Column, Place }
import ./ground { Ground }
import ./job { Job }
import ./survey { HotSpot }

pub data Replay {
  // For each run, and then each day from 0.
  runs: List<List<Fire>>,
  // For each run, the day on which each column first smolders, even for one step.
  caught_days: List<Map<Column, Int>>,
}

pub fn Replay.new(ensemble: Ensemble, jobs: [Job]) -> Replay {
  var runs = List<List<Fire>>(), caught_days = List<Map<Column, Int>>()
  for run in 0..ensemble.runs {
    ground = Ground.new(ensemble.survey, ensemble.noise, run)
    var fire = Fire.new(ensemble.survey.hot_spots)
    var days = List<Fire>(), caught = Map<Column, Int>()
    note_embers(edit caught, fire, 0)
    for day in 0..=ensemble.days {
      if day > 0 {
        for _ in 0..6 {
          fire.step(ground)
          note_embers(edit caught, fire, day)
        }
      }

      for job in jobs {
        if job.finish_day == day { fire.carry_out(job, ground) }
      }

      days.push(fire)
    }

    runs.push(days)
    caught_days.push(caught)
  }

  Replay { runs, caught_days }
}

fn note_embers(edit caught: Map<Column, Int>, fire: Fire, day: Int) {
  for at, cell in fire.cells {
    if cell.is_smoldering and not caught.has(at.column) { caught[at.column] = day }
  }
}

pub fn Replay.runs_caught(self, columns: [Column], by_day: Int) -> Int {
  @caught_days.count(
    caught => columns.any(column => caught.get(column) is some(day) and day <= by_day)
  )
}

fn smoldering_layers(fire: Fire, column: Column) -> List<Int> {
  fire.cells.filter_map((at, cell) => if at.column == column and cell.is_smoldering {
    at.layer
  } else {
    none
  })
}

pub fn Replay.runs_with_embers(self, column: Column, day: Int) -> Int {
  @runs.count(days => smoldering_layers(days[day], column).size > 0)
}

// How far down the column smolders on any day of any run.
pub fn Replay.burning_depth_cm(self, column: Column) -> Int? {
  layers = @runs.flat_map(days => days.flat_map(fire => smoldering_layers(fire, column)))
  layers.max().map(layer => 25 * (layer + 1))
}

// Each day is read after its work, so fire that's put out on the day that it comes up isn't seen.
fn has_surfaced(days: [Fire], column: Column) -> Bool {
  days.any(fire => fire.cells.get(Place { column, layer: 0 }) is some(cell) and cell.is_smoldering)
}

pub fn Replay.runs_with_breakout(self, column: Column, after_day: Int, by_day: Int) -> Int {
  @runs.count(
    days => has_surfaced(days[..by_day + 1], column)
      and not has_surfaced(days[..after_day + 1], column)
  )
}

// The count for the column that's likeliest to smolder on this day.
pub fn Replay.most_runs_with_embers(self, day: Int) -> Int {
  var counts = Map<Column, Int>()
  for days in @runs {
    live =
      days[day].cells.filter_map((at, cell) => if cell.is_smoldering { at.column } else { none })
    for column in Set.of(live) { counts.increment(column) }
  }

  counts.values().max() else 0
}

pub fn Replay.burned_tonnes(self) -> List<F64> {
  @runs.map(days => F64(days[days.size - 1].cells.values().sum(cell => Int(cell.burned))) / 1e6)
}

// The breakouts of all the runs together.
pub fn Replay.breakouts(self) -> Int {
  @runs.sum(days => {
    last = days[days.size - 1]
    last.cells.count(
      (at, _) => at.layer == 0
        and has_surfaced(days, at.column)
        and not has_surfaced(days[..1], at.column)
    )
  })
}

// Works from the embers back to the hot spot, where the program works outward from it.
fn is_alive(fire: Fire, spot: HotSpot) -> Bool {
  var reached =
    Set.of(fire.cells.filter_map((at, cell) => if cell.is_smoldering { at } else { none }))
  var pending = reached.keys()
  while pending.pop() is some(at) {
    Column { x, y } = at.column
    for i in 0..27 {
      next = place(x + i % 3 - 1, y + i / 3 % 3 - 1, at.layer + i / 9 - 1)
      if fire.cells.get(next) is some(cell) and cell.is_scarred and not reached.has(next) {
        reached.add(next)
        pending.push(next)
      }
    }
  }

  spot.places().any(at => reached.has(at))
}

pub fn Replay.runs_alive(self, spot: HotSpot, day: Int) -> Int {
  @runs.count(days => is_alive(days[day], spot))
}
