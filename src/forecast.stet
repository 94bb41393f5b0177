// Burns the same hot spots through many guesses at the ground, and gathers what happened.
import parallel
import ./grid { Column, column_area_m2 }
import ./ground { Ground }
import ./job { Job }
import ./noise { Noise }
import ./run { History, burn }
import ./run_spec { is_overrun, stays_out }
import ./survey { HotSpot, Survey }

// The model has no rain, so it means nothing beyond one dry season.
pub type Days = Int where 1 <= it <= 365
pub type Runs = Int where 1 <= it <= 10_000

// The guesses at the ground that a forecast tries, and for how long.
pub data Ensemble { survey: read Survey, noise: Noise, runs: Runs, days: Days }

pub type Forecast {
  // For each run.
  burned_grams: List<Int>,
  // For each hot spot, and then each run.
  out_since: List<List<Int?>>,
  // Each column that ever burns has a history for each run in which it does.
  pub readonly histories: Map<Column, List<History>>,
  // For each job that's a trench, the number of runs in which fire gets to its line first.
  pub readonly runs_overrun: List<Int>,
}

// The hot spot's fire is out in every run, on this day and on each later one of the forecast.
pub spec fn Ensemble.is_out_from(
  self,
  day: Int,
  spot: HotSpot,
  hot_spots: [HotSpot],
  jobs: [Job],
) -> Bool {
  0 <= day <= @days and every run in 0..@runs {
    stays_out(Ground.new(@survey, @noise, run), hot_spots, jobs, spot, day, @days)
  }
}

// No fire is given a day on which it's out, unless its cells bear that out.
pub spec fn Forecast.is_true_to(
  self,
  ensemble: Ensemble,
  hot_spots: [HotSpot],
  jobs: [Job],
) -> Bool {
  @out_since.size == hot_spots.size and every i, spot in hot_spots {
    (if @out_day(i) is some(day) { ensemble.is_out_from(day, spot, hot_spots, jobs) })
      and (if @calls_out(i) { ensemble.is_out_from(ensemble.days, spot, hot_spots, jobs) })
  }
}

// The number of runs in which this job is a trench that fire gets to first.
pub spec fn Ensemble.runs_overrun(self, job: Job, hot_spots: [HotSpot], jobs: [Job]) -> Int {
  range_list(0, @runs)
    .count(run => is_overrun(job, Ground.new(@survey, @noise, run), hot_spots, jobs))
}

pub spec fn Forecast.counts_overrun(
  self,
  ensemble: Ensemble,
  hot_spots: [HotSpot],
  jobs: [Job],
) -> Bool {
  @runs_overrun.size == jobs.size and every i, job in jobs {
    if job.finish_day <= ensemble.days {
      @runs_overrun[i] == ensemble.runs_overrun(job, hot_spots, jobs)
    }
  }
}

pub fn Ensemble.forecast(self, hot_spots: [HotSpot], jobs: [Job]) -> Forecast {
  claim result.is_true_to(self, hot_spots, jobs)
  claim result.counts_overrun(self, hot_spots, jobs)

  outcomes =
    parallel.filled_by(@runs, run => burn(Ground.new(@survey, @noise, run), hot_spots, jobs, @days))
  var histories = Map<Column, List<History>>()
  for outcome in outcomes {
    for column, history in outcome.histories { histories.get_or_insert(column, []).push(history) }
  }

  Forecast {
    burned_grams: outcomes.map(outcome => outcome.burned_grams),
    out_since: List.filled_by(
      hot_spots.size,
      spot => outcomes.map(outcome => outcome.out_since[spot]),
    ),
    histories,
    runs_overrun: List.filled_by(jobs.size, i => outcomes.count(outcome => outcome.overrun.has(i))),
  }
}

pub fn Forecast.runs(self) -> Int { @burned_grams.size }

pub fn Forecast.mean_tonnes(self) -> F64 { F64(@burned_grams.sum()) / 1e6 / F64(@runs()) }

pub fn Forecast.worst_tonnes(self) -> F64 {
  F64(@burned_grams.max() else panic("a forecast has at least one run")) / 1e6
}

pub fn Forecast.mean_breakout_m2(self) -> F64 {
  var breakouts = 0
  for _, runs in @histories { breakouts += runs.count(history => history.is_breakout()) }
  F64(breakouts * column_area_m2) / F64(@runs())
}

// How many layers down the fire gets in its deepest run.
pub fn Forecast.burned_layers(self) -> Size {
  var layers = 0
  for _, runs in @histories {
    for history in runs { layers = max(layers, history.deepest_layer + 1) }
  }

  layers
}

// The number of runs in which this hot spot's fire still smolders at the end.
pub fn Forecast.runs_alive(self, spot: Size) -> Int { @out_since[spot].count(day => day is none) }

// The day from which this hot spot's fire can be called out.
pub fn Forecast.out_day(self, spot: Size) -> Int? {
  // One run in which it survives is enough to stop that, and the slowest run sets the day.
  claim (result is none) == @out_since[spot].has(none)
  claim if result is some(called) {
    every since in @out_since[spot] { since is some(day) and day <= called }
  }

  claim if result is some(called) { called == 0 or @out_since[spot].has(called) }

  var latest = 0
  for since in @out_since[spot] { latest = max(latest, try since) }
  latest
}

pub spec fn Forecast.calls_out(self, spot: Int) -> Bool {
  @out_since.get(spot) is some(runs) and not runs.has(none)
}

pub fn Forecast.fires_out(self) -> Int {
  claim result == range_list(0, @out_since.size).count(spot => @calls_out(spot))

  @out_since.count(runs => not runs.has(none))
}
