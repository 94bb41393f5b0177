// Burns the same hot spots through many guesses at the ground, and gathers what happened.
import parallel
import ./all_clear
import ./fire { Fire }
import ./grid { Column, column_area_m2 }
import ./ground { Ground }
import ./job { Job }
import ./noise { Noise }
import ./survey { HotSpot, Survey }

// The model has no rain, so it means nothing beyond one dry season.
pub type Days = Int where 1 <= it <= 365
pub type Runs = Int where 1 <= it <= 10_000

// The guesses at the ground that a forecast tries, and for how long.
pub data Ensemble { survey: read Survey, noise: Noise, runs: Runs, days: Days }

// What fire did to one column in one run. Day 0 is the day of the survey.
pub data History {
  // There may be gaps, since a column can go cold and then light again at another depth.
  smoldering_days: List<u16> = [],
  deepest_layer: Int = 0,
  surfaced_day: Int? = none,
}

pub fn History.smolders_on(self, day: Int) -> Bool { @smoldering_days.any(known => known == day) }

// A breakout is fire that reaches a surface which was cold at the end of the survey's day.
pub fn History.is_breakout(self) -> Bool { @surfaced_day is some(day) and day > 0 }

// One run. For each hot spot, `out_since` has the day from which its fire has stayed out.
type Outcome {
  burned_grams: Int = 0,
  out_since: List<Int?>,
  histories: Map<Column, History> = Map(),
  // The trenches that fire had reached by the end of their finishing day, by position in the jobs.
  overrun: Set<Int> = Set(),
}

pub type Forecast {
  // For each run.
  burned_grams: List<Int>,
  // For each hot spot, and then each run.
  out_since: List<List<Int?>>,
  // Each column that ever burns has a history for each run in which it does.
  pub readonly histories: Map<Column, List<History>>,
  // For each job that's a trench, the number of runs in which fire gets to its line first.
  pub readonly runs_overrun: List<Int>,
}

// The hot spot's fire is out in every run, on this day and on each later one of the forecast.
pub spec fn Ensemble.is_out_from(
  self,
  day: Int,
  spot: HotSpot,
  hot_spots: [HotSpot],
  jobs: [Job],
) -> Bool {
  0 <= day <= @days and every run in 0..@runs {
    stays_out(Ground.new(@survey, @noise, run), hot_spots, jobs, spot, day, @days)
  }
}

// No fire is given a day on which it's out, unless its cells bear that out.
pub spec fn Forecast.is_true_to(
  self,
  ensemble: Ensemble,
  hot_spots: [HotSpot],
  jobs: [Job],
) -> Bool {
  @out_since.size == hot_spots.size and every i, spot in hot_spots {
    (if @out_day(i) is some(day) { ensemble.is_out_from(day, spot, hot_spots, jobs) })
      and (if @calls_out(i) { ensemble.is_out_from(ensemble.days, spot, hot_spots, jobs) })
  }
}

// The number of runs in which this job is a trench that fire gets to first.
pub spec fn Ensemble.runs_overrun(self, job: Job, hot_spots: [HotSpot], jobs: [Job]) -> Int {
  range_list(0, @runs)
    .count(run => is_overrun(job, Ground.new(@survey, @noise, run), hot_spots, jobs))
}

pub spec fn Forecast.counts_overrun(
  self,
  ensemble: Ensemble,
  hot_spots: [HotSpot],
  jobs: [Job],
) -> Bool {
  @runs_overrun.size == jobs.size and every i, job in jobs {
    if job.finish_day <= ensemble.days {
      @runs_overrun[i] == ensemble.runs_overrun(job, hot_spots, jobs)
    }
  }
}

pub fn Ensemble.forecast(self, hot_spots: [HotSpot], jobs: [Job]) -> Forecast {
  claim result.is_true_to(self, hot_spots, jobs)
  claim result.counts_overrun(self, hot_spots, jobs)

  outcomes =
    parallel.filled_by(@runs, run => burn(Ground.new(@survey, @noise, run), hot_spots, jobs, @days))
  var histories = Map<Column, List<History>>()
  for outcome in outcomes {
    for column, history in outcome.histories { histories.get_or_insert(column, []).push(history) }
  }

  Forecast {
    burned_grams: outcomes.map(outcome => outcome.burned_grams),
    out_since: List.filled_by(
      hot_spots.size,
      spot => outcomes.map(outcome => outcome.out_since[spot]),
    ),
    histories,
    runs_overrun: List.filled_by(jobs.size, i => outcomes.count(outcome => outcome.overrun.has(i))),
  }
}

// The fire at the end of a day of one run, after the work that's finished on that day. It's none
// only if the program would have crashed.
pub spec fn fire_on(day: Int, ground: Ground, hot_spots: [HotSpot], jobs: [Job]) -> Fire? {
  finished = jobs.filter(job => job.finish_day == day)
  if day <= 0 { return first_fire(ground, hot_spots, finished) }
  next_fire(try fire_on(day - 1, ground, hot_spots, jobs), finished, ground)
}

// To a proof, an optional result is none if the call doesn't return.
fn first_fire(ground: Ground, hot_spots: [HotSpot], jobs: [Job]) -> Fire? {
  Fire.after_work(hot_spots, jobs, ground)
}

fn next_fire(fire: Fire, jobs: [Job], ground: Ground) -> Fire? { fire.a_day_later(jobs, ground) }

// No order is counted before the day that it's finished: up to any day, the fire is just what it
// would be if the later ones had never been given.
pub proof fn later_work_is_ignored(
  day: Size,
  last_day: Size,
  ground: Ground,
  hot_spots: [HotSpot],
  jobs: [Job],
) {
  require day <= last_day
  claim identical(
    fire_on(day, ground, hot_spots, jobs),
    fire_on(day, ground, hot_spots, jobs.filter(job => job.finish_day <= last_day)),
  )

  same_jobs_finish(day, last_day, jobs)
  if day > 0 {
    later_work_is_ignored(day - 1, last_day, ground, hot_spots, jobs)
  }
}

proof fn same_jobs_finish(day: Size, last_day: Size, jobs: [Job]) {
  require day <= last_day
  claim identical(
    jobs.filter(job => job.finish_day <= last_day).filter(job => job.finish_day == day),
    jobs.filter(job => job.finish_day == day),
  )

  if jobs.size > 0 { same_jobs_finish(day, last_day, jobs[..jobs.size - 1]) }
}

pub spec fn stays_out(
  ground: Ground,
  hot_spots: [HotSpot],
  jobs: [Job],
  spot: HotSpot,
  first_day: Int,
  last_day: Int,
) -> Bool {
  every day in first_day..=last_day {
    fire_on(day, ground, hot_spots, jobs) is some(fire) and all_clear.is_cold(fire.cells, spot)
  }
}

// It's a trench, and by the end of its finishing day some cell under its line has caught fire.
pub spec fn is_overrun(job: Job, ground: Ground, hot_spots: [HotSpot], jobs: [Job]) -> Bool {
  job.method is :trench
    and fire_on(job.finish_day, ground, hot_spots, jobs) is some(fire)
    and any place, cell in fire.cells { cell.is_scarred and job.columns.has(place.column) }
}

fn burn(ground: Ground, hot_spots: [HotSpot], jobs: [Job], days: Days) -> Outcome {
  claim fire_on(days, ground, hot_spots, jobs) is some(last)
    and result.burned_grams == last.burned_grams()
  claim result.out_since.size == hot_spots.size
  claim every i, spot in hot_spots {
    if result.out_since[i] is some(since) {
      0 <= since <= days and stays_out(ground, hot_spots, jobs, spot, since, days)
    }
  }

  claim every i, job in jobs {
    result.overrun.has(i) == (job.finish_day <= days and is_overrun(job, ground, hot_spots, jobs))
  }

  var fire = Fire.after_work(hot_spots, finished_on(0, jobs), ground)
  var outcome = Outcome { out_since: List.filled(hot_spots.size, none) }
  outcome.observe(0, fire, hot_spots)
  note_overrun(edit outcome.overrun, 0, fire, jobs)
  for day in 1..days + 1 {
    invariant fire_on(day - 1, ground, hot_spots, jobs) is some(known) and identical(known, fire)
    invariant every i, spot in hot_spots {
      if outcome.out_since[i] is some(since) {
        0 <= since < day and stays_out(ground, hot_spots, jobs, spot, since, day - 1)
      }
    }

    invariant every i, job in jobs {
      outcome.overrun.has(i) == (job.finish_day < day and is_overrun(job, ground, hot_spots, jobs))
    }

    fire = fire.a_day_later(finished_on(day, jobs), ground)
    outcome.observe(day, fire, hot_spots)
    note_overrun(edit outcome.overrun, day, fire, jobs)
  }

  outcome.burned_grams = fire.burned_grams()
  outcome
}

fn finished_on(day: Int, jobs: [Job]) -> List<Job> { jobs.filter(job => job.finish_day == day) }

// This goes by scars and not by embers, since the day's work may have dug those out or doused them.
fn note_overrun(edit overrun: Set<Int>, day: Int, fire: Fire, jobs: [Job]) {
  claim every i, job in jobs {
    overrun.has(i)
      == ((old overrun).has(i)
        or (job.method is :trench
          and job.finish_day == day
          and any place, cell in fire.cells { cell.is_scarred and job.columns.has(place.column) }))
  }

  for i, job in jobs {
    if job.method is :trench and job.finish_day == day and fire.has_caught_in(job.columns) {
      overrun.add(i)
    }
  }
}

// A whole cell smolders for more than a day, so looking once a day misses none that's left to burn.
fn Outcome.observe(edit self, day: Int, fire: Fire, hot_spots: [HotSpot]) {
  require @out_since.size == hot_spots.size
  claim @out_since.size == hot_spots.size
  claim every i, spot in hot_spots {
    if @out_since[i] is some(since) {
      all_clear.is_cold(fire.cells, spot) and since == ((old @out_since)[i] else day)
    }
  }

  for place, cell in fire.cells {
    if not cell.is_smoldering { continue }
    edit history = @histories.get_or_insert(place.column, History {})
    if history.smoldering_days.last() != u16(day) { history.smoldering_days.push(u16(day)) }
    history.deepest_layer = max(history.deepest_layer, place.layer)
    if place.layer == 0 and history.surfaced_day is none { history.surfaced_day = day }
  }

  // A fire that was out is alive again if another one burns its way into the scar.
  for i, spot in hot_spots {
    if not all_clear.is_spot_out(fire.cells, spot) {
      @out_since[i] = none
    } else if @out_since[i] is none {
      @out_since[i] = day
    }
  }
}

pub fn Forecast.runs(self) -> Int { @burned_grams.size }

pub fn Forecast.mean_tonnes(self) -> F64 { F64(@burned_grams.sum()) / 1e6 / F64(@runs()) }

pub fn Forecast.worst_tonnes(self) -> F64 {
  F64(@burned_grams.max() else panic("a forecast has at least one run")) / 1e6
}

pub fn Forecast.mean_breakout_m2(self) -> F64 {
  var breakouts = 0
  for _, runs in @histories { breakouts += runs.count(history => history.is_breakout()) }
  F64(breakouts * column_area_m2) / F64(@runs())
}

// How many layers down the fire gets in its deepest run.
pub fn Forecast.burned_layers(self) -> Size {
  var layers = 0
  for _, runs in @histories {
    for history in runs { layers = max(layers, history.deepest_layer + 1) }
  }

  layers
}

// The number of runs in which this hot spot's fire still smolders at the end.
pub fn Forecast.runs_alive(self, spot: Size) -> Int { @out_since[spot].count(day => day is none) }

// The day from which this hot spot's fire can be called out.
pub fn Forecast.out_day(self, spot: Size) -> Int? {
  // One run in which it survives is enough to stop that, and the slowest run sets the day.
  claim (result is none) == @out_since[spot].has(none)
  claim if result is some(called) {
    every since in @out_since[spot] { since is some(day) and day <= called }
  }

  claim if result is some(called) { called == 0 or @out_since[spot].has(called) }

  var latest = 0
  for since in @out_since[spot] { latest = max(latest, try since) }
  latest
}

pub spec fn Forecast.calls_out(self, spot: Int) -> Bool {
  @out_since.get(spot) is some(runs) and not runs.has(none)
}

pub fn Forecast.fires_out(self) -> Int {
  claim result == range_list(0, @out_since.size).count(spot => @calls_out(spot))

  @out_since.count(runs => not runs.has(none))
}
