// Tries a site's jobs against its fire alone, to learn how much peat each would save.
import ./dispatch { Routed }
import ./forecast { Ensemble }
import ./site { Site }

// Work that saves less than half a cell isn't worth ordering.
pub const worthwhile_tonnes = 0.05

// One way to fight a site: a soaking, a trench, or one of each. A soaking is one job, or one for
// each hot spot.
pub data Tactic { jobs: List<Routed> = [], saved_tonnes: F64 = 0.0 }

pub fn Tactic.water_liters(self) -> Int { @jobs.sum(routed => routed.job.water_liters()) }
pub fn Tactic.spoil_liters(self) -> Int { @jobs.sum(routed => routed.job.spoil_liters()) }

pub data Trial {
  site: Site,
  untreated_tonnes: F64,
  is_in_reach: Bool,
  // Those that help, and that the patrol could afford if this were the only site.
  tactics: List<Tactic> = [],
}

pub fn Trial.new(ensemble: Ensemble, site: Site) -> Trial {
  untreated = ensemble.forecast(site.hot_spots, [])
  jobs = site.jobs(untreated.burned_layers(), ensemble.survey.digging_m3)
    .map(job => dispatch.route(ensemble.survey, job))
  dousings = site.separate_dousings()
    .map(dousing => dousing.map(job => dispatch.route(ensemble.survey, job)))
  options = jobs.map(routed => List.filled(1, routed)) + dousings
  var trial = Trial {
    site,
    untreated_tonnes: untreated.mean_tonnes(),
    is_in_reach: options.any(option => option.any(routed => routed.lines.size > 0)),
  }

  for option in options { trial.attempt(ensemble, option, to_beat: 0.0) }

  // A trench may hold what the best soaking misses.
  soaking = trial.best_soaking() else return trial
  for trench in jobs.filter(routed => routed.job.method is :trench) {
    trial.attempt(ensemble, soaking.jobs + [trench], to_beat: soaking.saved_tonnes)
  }

  trial
}

fn Trial.attempt(edit self, ensemble: Ensemble, take jobs: List<Routed>, to_beat: F64) {
  plan = dispatch.equip(ensemble.survey, jobs) else return
  saved_tonnes = @untreated_tonnes - ensemble.forecast(@site.hot_spots, plan.jobs()).mean_tonnes()
  if saved_tonnes >= to_beat + worthwhile_tonnes { @tactics.push(Tactic { jobs, saved_tonnes }) }
}

pub fn Trial.best_soaking(self) -> Tactic? {
  @tactics
    .filter(tactic => tactic.spoil_liters() == 0)
    .max_by(tactic => (tactic.saved_tonnes, -tactic.water_liters()))
}
