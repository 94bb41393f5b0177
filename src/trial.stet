// Tries a site's jobs against its fire alone, to learn how much peat each would save.
import ./dispatch { Routed }
import ./forecast { Ensemble }
import ./job { Job }
import ./plan { Order }
import ./site { Margin, Site, margins }

// Work that saves less than half a cell isn't worth ordering.
pub const worthwhile_tonnes = 0.05

// At a site with more hot spots than this, there are too many choices of them to try each.
const few_hot_spots = 4

// Some of a site's hot spots, by their positions in it, from first to last.
pub type Choice = List<Size>

// One way to fight a site: a soaking, a trench, or one of each. A soaking is one job, or one for
// each hot spot in `doused`, which all have `dousing_margin`.
pub data Tactic {
  jobs: List<Routed> = [],
  doused: Choice = [],
  dousing_margin: Margin = 0,
  // What it saves depends on the day that each job is finished.
  finish_days: List<Size> = [],
  saved_tonnes: F64 = 0.0,
}

// A job for every hot spot of a site, at one dose and one margin.
data Dousing { jobs: List<Routed>, margin: Margin }

fn Dousing.tactic(self, doused: Choice) -> Tactic {
  Tactic { jobs: doused.map(spot => @jobs[spot]), doused, dousing_margin: @margin }
}

pub fn Tactic.water_liters(self) -> Int { @jobs.sum(routed => routed.job.water_liters()) }
pub fn Tactic.spoil_liters(self) -> Int { @jobs.sum(routed => routed.job.spoil_liters()) }

pub fn Tactic.tonnes_per_kiloliter(self) -> F64 { @saved_tonnes * 1000.0 / F64(@water_liters()) }

pub data Trial {
  site: Site,
  untreated_tonnes: F64,
  is_in_reach: Bool,
  // Those that would help, and that the patrol could afford, if this were the only site.
  tactics: List<Tactic> = [],
}

pub fn Trial.new(ensemble: Ensemble, site: Site) -> Trial {
  untreated = ensemble.forecast(site.hot_spots, [])
  jobs = site.jobs_to_try(ensemble.survey, untreated.burned_layers())
    .map(job => dispatch.route(ensemble.survey, job))
  dousings = margins(ensemble.survey)
    .flat_map(margin => site.separate_dousings(margin)
      .map(dose => Dousing { jobs: dose.map(job => dispatch.route(ensemble.survey, job)), margin }))
  var trial = Trial {
    site,
    untreated_tonnes: untreated.mean_tonnes(),
    is_in_reach: (jobs + dousings.flat_map(dousing => dousing.jobs)).any(
      routed => routed.lines.size > 0
    ),
  }

  for routed in jobs {
    trial.attempt(ensemble, Tactic { jobs: [routed] }, to_beat: 0.0)
  }

  count = site.hot_spots.size
  trial.attempt_dousings(ensemble, dousings, [List.filled_by(count, spot => spot)])
  if count <= few_hot_spots {
    trial.attempt_dousings(ensemble, dousings, partial_choices(count))
  } else {
    trial.attempt_dousings(ensemble, dousings, List.filled_by(count, spot => [spot]))
    trial.attempt_dousings(ensemble, dousings, trial.promising_choices(ensemble, dousings))
  }

  // A trench may hold what the best soaking misses.
  soaking = trial.best_soaking() else return trial
  for trench in jobs.filter(routed => routed.job.method is :trench) {
    both = Tactic { ..soaking, jobs: [trench] + soaking.jobs }
    trial.attempt(ensemble, both, to_beat: soaking.saved_tonnes)
  }

  trial
}

fn Trial.attempt(edit self, ensemble: Ensemble, take tactic: Tactic, to_beat: F64) {
  assigned = dispatch.assign(ensemble.survey, [tactic.jobs], ensemble.days) else return
  jobs = assigned[0].map(order => order.job)
  saved_tonnes = @saved_by(jobs, ensemble)
  if saved_tonnes >= to_beat + worthwhile_tonnes {
    @tactics.push(Tactic { ..tactic, finish_days: jobs.map(job => job.finish_day), saved_tonnes })
  }
}

fn Trial.saved_by(self, jobs: [Job], ensemble: Ensemble) -> F64 {
  @untreated_tonnes - ensemble.forecast(@site.hot_spots, jobs).mean_tonnes()
}

// Weighs tactics again when they have to wait for other sites. A search comes to the same work on
// the same days many times, so each answer is kept.
pub type Scales { ensemble: Ensemble, known: Map<List<Job>, F64> = Map() }

pub fn Scales.new(ensemble: Ensemble) -> Scales { Scales { ensemble } }

// Moves the tactic to the days of its orders, and returns whether it's still worth ordering.
pub fn Scales.weigh(edit self, trial: Trial, edit tactic: Tactic, orders: [Order]) -> Bool {
  finish_days = orders.map(order => order.job.finish_day)
  if finish_days == tactic.finish_days { return true }

  jobs = orders.map(order => order.job)
  tactic.finish_days = finish_days
  tactic.saved_tonnes = @saved_by(jobs, trial)

  // As in the trial, a trench has to add to the soaking beside it.
  soaking = jobs.filter(job => job.method is :soak(_))
  to_beat = if 0 < soaking.size < jobs.size { max(@saved_by(soaking, trial), 0.0) } else { 0.0 }
  tactic.saved_tonnes >= to_beat + worthwhile_tonnes
}

fn Scales.saved_by(edit self, jobs: [Job], trial: Trial) -> F64 {
  @known.get_or_insert_by(copy jobs, () => trial.saved_by(jobs, @ensemble))
}

fn Trial.attempt_dousings(edit self, ensemble: Ensemble, dousings: [Dousing], choices: [Choice]) {
  for doused in choices {
    for dousing in dousings { @attempt(ensemble, dousing.tactic(doused), to_beat: 0.0) }
  }
}

// Every way to choose some of `count` hot spots and leave some.
fn partial_choices(count: Size) -> List<Choice> {
  var choices: List<Choice> = [[]]
  for spot in 0..count {
    with_spot = choices.map(choice => choice + [spot])
    choices.append(with_spot)
  }

  choices.filter(choice => 0 < choice.size < count)
}

// Takes the hot spots by what each saved alone for its water, and passes over any that the
// equipment can't add. The smaller choices on the way are kept, since another site may need the
// water.
fn Trial.promising_choices(self, ensemble: Ensemble, dousings: [Dousing]) -> List<Choice> {
  count = @site.hot_spots.size
  ranking = List.filled_by(count, spot => spot).sorted_by(spot => -@value_alone(spot))
  var choices = Set<Choice>()
  for dousing in dousings {
    var doused: Choice = []
    for next in ranking {
      more = (doused + [next]).sorted()
      jobs = dousing.tactic(more).jobs
      if dispatch.equip(ensemble.survey, [jobs], ensemble.days) is none { continue }
      choices.add(more)
      doused = more
    }
  }

  choices.keys().filter(choice => 1 < choice.size < count)
}

// One that's no help alone comes last, but may still help beside the others.
fn Trial.value_alone(self, spot: Size) -> F64 {
  alone = @tactics.filter(tactic => tactic.doused == [spot])
  alone.map(tactic => tactic.tonnes_per_kiloliter()).max() else 0.0
}

pub fn Trial.best_soaking(self) -> Tactic? {
  @tactics
    .filter(tactic => tactic.spoil_liters() == 0)
    .max_by(tactic => (tactic.saved_tonnes, -tactic.water_liters()))
}
