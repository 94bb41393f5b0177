// Burns the hot spots through one guess at the ground, and records what happens on each day.
import ./all_clear
import ./fire { Fire }
import ./forecast { Days }
import ./grid { Column }
import ./ground { Ground }
import ./job { Job }
import ./run_spec { fire_on, is_overrun, stays_out }
import ./survey { HotSpot }

// What fire did to one column in one run. Day 0 is the day of the survey.
pub data History {
  // There may be gaps, since a column can go cold and then light again at another depth.
  smoldering_days: List<u16> = [],
  deepest_layer: Int = 0,
  surfaced_day: Int? = none,
}

pub fn History.smolders_on(self, day: Int) -> Bool { @smoldering_days.any(known => known == day) }

// A breakout is fire that reaches a surface which was cold at the end of the survey's day.
pub fn History.is_breakout(self) -> Bool { @surfaced_day is some(day) and day > 0 }

// One run. For each hot spot, `out_since` has the day from which its fire has stayed out.
pub type Outcome {
  pub readonly burned_grams: Int = 0,
  pub readonly out_since: List<Int?>,
  pub readonly histories: Map<Column, History> = Map(),
  // The trenches that fire had reached by the end of their finishing day, by position in the jobs.
  pub readonly overrun: Set<Int> = Set(),
}

pub fn burn(ground: Ground, hot_spots: [HotSpot], jobs: [Job], days: Days) -> Outcome {
  claim fire_on(days, ground, hot_spots, jobs) is some(last)
    and result.burned_grams == last.burned_grams()
  claim result.out_since.size == hot_spots.size
  claim every i, spot in hot_spots {
    if result.out_since[i] is some(since) {
      0 <= since <= days and stays_out(ground, hot_spots, jobs, spot, since, days)
    }
  }

  claim every i, job in jobs {
    result.overrun.has(i) == (job.finish_day <= days and is_overrun(job, ground, hot_spots, jobs))
  }

  var fire = Fire.after_work(hot_spots, finished_on(0, jobs), ground)
  var outcome = Outcome { out_since: List.filled(hot_spots.size, none) }
  outcome.observe(0, fire, hot_spots, jobs)
  for day in 1..days + 1 {
    invariant fire_on(day - 1, ground, hot_spots, jobs) is some(known) and identical(known, fire)
    invariant every i, spot in hot_spots {
      if outcome.out_since[i] is some(since) {
        0 <= since < day and stays_out(ground, hot_spots, jobs, spot, since, day - 1)
      }
    }

    invariant every i, job in jobs {
      outcome.overrun.has(i) == (job.finish_day < day and is_overrun(job, ground, hot_spots, jobs))
    }

    fire = fire.a_day_later(finished_on(day, jobs), ground)
    outcome.observe(day, fire, hot_spots, jobs)
  }

  outcome.burned_grams = fire.burned_grams()
  outcome
}

fn finished_on(day: Int, jobs: [Job]) -> List<Job> { jobs.filter(job => job.finish_day == day) }

// Records the fire as it is at the end of a day, after that day's work. If this isn't inlined, a
// forecast takes about 1% more instructions.
inline fn Outcome.observe(edit self, day: Int, fire: Fire, hot_spots: [HotSpot], jobs: [Job]) {
  @note_embers(day, fire)
  @note_fires_out(day, fire, hot_spots)
  @note_overrun(day, fire, jobs)
}

// A whole cell smolders for more than a day, so looking once a day misses none that's left to burn.
fn Outcome.note_embers(edit self, day: Int, fire: Fire) {
  for place, cell in fire.cells {
    if not cell.is_smoldering { continue }
    edit history = @histories.get_or_insert(place.column, History {})
    if history.smoldering_days.last() != u16(day) { history.smoldering_days.push(u16(day)) }
    history.deepest_layer = max(history.deepest_layer, place.layer)
    if place.layer == 0 and history.surfaced_day is none { history.surfaced_day = day }
  }
}

// A fire that was out is alive again if another one burns its way into the scar.
fn Outcome.note_fires_out(edit self, day: Int, fire: Fire, hot_spots: [HotSpot]) {
  require @out_since.size == hot_spots.size
  claim @out_since.size == hot_spots.size
  claim every i, spot in hot_spots {
    if @out_since[i] is some(since) {
      all_clear.is_cold(fire.cells, spot) and since == ((old @out_since)[i] else day)
    }
  }

  for i, spot in hot_spots {
    if not all_clear.is_spot_out(fire.cells, spot) {
      @out_since[i] = none
    } else if @out_since[i] is none {
      @out_since[i] = day
    }
  }
}

// This goes by scars and not by embers, since the day's work may have dug those out or doused them.
fn Outcome.note_overrun(edit self, day: Int, fire: Fire, jobs: [Job]) {
  claim every i, job in jobs {
    @overrun.has(i)
      == ((old @overrun).has(i)
        or (job.method is :trench
          and job.finish_day == day
          and any place, cell in fire.cells { cell.is_scarred and job.columns.has(place.column) }))
  }

  for i, job in jobs {
    if job.method is :trench and job.finish_day == day and fire.has_caught_in(job.columns) {
      @overrun.add(i)
    }
  }
}
