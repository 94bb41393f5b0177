// Tries a site's jobs against its fire alone, to learn how much peat each would save.
import ./dispatch
import ./forecast { Ensemble }
import ./job { Job }
import ./plan { Order }
import ./routing { Routed }
import ./site { Margin, Site, margins }
import ./survey { Survey }

// Work that saves less than half a cell isn't worth ordering.
pub const worthwhile_tonnes = 0.05

// At a site with more hot spots than this, there are too many choices of them to try each.
const few_hot_spots = 4

// Some of a site's hot spots, by their positions in it, from first to last.
pub type Choice = List<Size>

// One way to fight a site: a soaking, a trench, or one of each. A soaking is one job, or one for
// each hot spot in `doused`, which all have `dousing_margin`.
pub data Tactic {
  jobs: List<Routed> = [],
  doused: Choice = [],
  dousing_margin: Margin = 0,
  // If each job is finished on its own `finish_day`.
  saved_tonnes: F64 = 0.0,
}

pub fn Tactic.water_liters(self) -> Int { @jobs.sum(routed => routed.job.water_liters()) }
pub fn Tactic.spoil_liters(self) -> Int { @jobs.sum(routed => routed.job.spoil_liters()) }

pub fn Tactic.finish_days(self) -> List<Size> { @jobs.map(routed => routed.job.finish_day) }

pub fn Tactic.tonnes_per_kiloliter(self) -> F64 { @saved_tonnes * 1000.0 / F64(@water_liters()) }

// A job for every hot spot of a site, at one dose and one margin.
data Dousing { jobs: List<Routed>, margin: Margin }

fn Dousing.tactic(self, doused: Choice) -> Tactic {
  Tactic { jobs: doused.map(spot => @jobs[spot]), doused, dousing_margin: @margin }
}

// All that could be tried at a site, with the lines that could bring it water.
data Work { jobs: List<Routed>, dousings: List<Dousing> }

fn Work.new(survey: Survey, site: Site, burned_layers: Size) -> Work {
  jobs = site.safe_jobs_at_all_margins(survey, burned_layers).map(job => routing.route(survey, job))
  var dousings = List<Dousing>()
  for margin in margins(survey) {
    for dose in site.separate_dousings(margin) {
      dousings.push(Dousing { jobs: dose.map(job => routing.route(survey, job)), margin })
    }
  }

  Work { jobs, dousings }
}

fn Work.is_in_reach(self) -> Bool {
  (@jobs + @dousings.flat_map(dousing => dousing.jobs)).any(routed => routed.lines.size > 0)
}

pub data Trial {
  site: Site,
  untreated_tonnes: F64,
  is_in_reach: Bool,
  // Those that would help, and that the patrol could afford, if this were the only site.
  tactics: List<Tactic> = [],
}

pub fn Trial.new(ensemble: Ensemble, site: Site) -> Trial {
  untreated = ensemble.forecast(site.hot_spots, [])
  work = Work(ensemble.survey, site, untreated.burned_layers())
  var trial = Trial {
    site,
    untreated_tonnes: untreated.mean_tonnes(),
    is_in_reach: work.is_in_reach(),
  }

  var scales = Scales(ensemble)
  for routed in work.jobs { trial.attempt(edit scales, Tactic { jobs: [routed] }) }
  trial.attempt_dousings(edit scales, work.dousings)
  trial.attempt_trenches_beside_soaking(edit scales, work.jobs)
  trial
}

// Keeps the tactic if the patrol could do it, and it's worth ordering.
fn Trial.attempt(edit self, edit scales: Scales, take tactic: Tactic) {
  ensemble = scales.ensemble
  assigned = dispatch.assign(ensemble.survey, [tactic.jobs], ensemble.days) else return
  if scales.weigh(self, edit tactic, assigned[0]) { @tactics.push(tactic) }
}

// Douses every hot spot in turn, and then only some of them.
fn Trial.attempt_dousings(edit self, edit scales: Scales, dousings: [Dousing]) {
  count = @site.hot_spots.size
  @attempt_choices(edit scales, dousings, [List.filled_by(count, spot => spot)])
  if count <= few_hot_spots {
    @attempt_choices(edit scales, dousings, partial_choices(count))
  } else {
    @attempt_choices(edit scales, dousings, List.filled_by(count, spot => [spot]))
    promising = @promising_choices(scales.ensemble, dousings)
    @attempt_choices(edit scales, dousings, promising)
  }
}

fn Trial.attempt_choices(edit self, edit scales: Scales, dousings: [Dousing], choices: [Choice]) {
  for doused in choices {
    for dousing in dousings { @attempt(edit scales, dousing.tactic(doused)) }
  }
}

// A trench may hold what the best soaking misses.
fn Trial.attempt_trenches_beside_soaking(edit self, edit scales: Scales, jobs: [Routed]) {
  soaking = @best_soaking() else return
  for trench in jobs.filter(routed => routed.job.method is :trench) {
    @attempt(edit scales, Tactic { ..soaking, jobs: [trench] + soaking.jobs })
  }
}

// Every way to choose some of `count` hot spots and leave some.
fn partial_choices(count: Size) -> List<Choice> {
  var choices: List<Choice> = [[]]
  for spot in 0..count {
    with_spot = choices.map(choice => choice + [spot])
    choices.append(with_spot)
  }

  choices.filter(choice => 0 < choice.size < count)
}

// Takes the hot spots by what each saved alone for its water, and passes over any that the
// equipment can't add. The smaller choices on the way are kept, since another site may need the
// water.
fn Trial.promising_choices(self, ensemble: Ensemble, dousings: [Dousing]) -> List<Choice> {
  count = @site.hot_spots.size
  ranking = List.filled_by(count, spot => spot).sorted_by(spot => -@value_alone(spot))
  var choices = Set<Choice>()
  for dousing in dousings {
    var doused: Choice = []
    for next in ranking {
      more = (doused + [next]).sorted()
      jobs = dousing.tactic(more).jobs
      if dispatch.equip(ensemble.survey, [jobs], ensemble.days) is none { continue }
      choices.add(more)
      doused = more
    }
  }

  choices.keys().filter(choice => 1 < choice.size < count)
}

// One that's no help alone comes last, but may still help beside the others.
fn Trial.value_alone(self, spot: Size) -> F64 {
  alone = @tactics.filter(tactic => tactic.doused == [spot])
  alone.map(tactic => tactic.tonnes_per_kiloliter()).max() else 0.0
}

pub fn Trial.best_soaking(self) -> Tactic? {
  @tactics
    .filter(tactic => tactic.spoil_liters() == 0)
    .max_by(tactic => (tactic.saved_tonnes, -tactic.water_liters()))
}

// Decides what's worth ordering, both in a site's trial and once its work has to wait for other
// sites. The same work on the same days comes up many times, so each answer is kept.
pub type Scales { ensemble: Ensemble, known: Map<List<Job>, F64> = Map() }

pub fn Scales.new(ensemble: Ensemble) -> Scales { Scales { ensemble } }

// Moves the tactic to the days of its orders, and returns whether it's then worth ordering.
pub fn Scales.weigh(edit self, trial: Trial, edit tactic: Tactic, orders: [Order]) -> Bool {
  jobs = orders.map(order => order.job)
  for i, edit routed in tactic.jobs { routed.finish_on(jobs[i].finish_day) }
  tactic.saved_tonnes = @saved_by(jobs, trial)

  // A trench has to add to the soaking beside it.
  soaking = jobs.filter(job => job.method is :soak(_))
  to_beat = if 0 < soaking.size < jobs.size { max(@saved_by(soaking, trial), 0.0) } else { 0.0 }
  tactic.saved_tonnes >= to_beat + worthwhile_tonnes
}

fn Scales.saved_by(edit self, jobs: [Job], trial: Trial) -> F64 {
  @known.get_or_insert_by(
    copy jobs,
    () => trial.untreated_tonnes - @ensemble.forecast(trial.site.hot_spots, jobs).mean_tonnes(),
  )
}
