// What the searches in search/ have in common: the tactics to choose from, the weighing of a choice
// of them, and the spending of spare water. A choice is a list of picks, one for each site, in the
// order that the sites are worked.
import ./approach { Approach }
import ./dispatch
import ./forecast { Ensemble }
import ./search/merit { Merit }
import ./trial { Scales, Tactic, Trial }

// A site, by the position of its trial, and the work that it gets.
pub data Pick { site: Size, tactic: Tactic = Tactic {} }

pub fn Pick.has_work(self) -> Bool { not @tactic.jobs.is_empty() }

pub type Search {
  pub readonly approach: Approach,
  pub readonly trials: [Trial],
  // For each site, the tactics that the approach allows, with what they'd save if it went first.
  pub readonly menus: List<List<Tactic>>,
  ensemble: Ensemble,
  scales: Scales,
}

pub fn Search.new(ensemble: Ensemble, trials: [Trial], approach: Approach) -> Search {
  menus = trials.map(trial => trial.tactics.filter(tactic => approach.allows(tactic)))
  Search { approach, trials, menus, ensemble, scales: Scales.new(ensemble) }
}

pub fn Search.with_approach(self, approach: Approach) -> Search {
  Search(@ensemble, @trials, approach)
}

// In the survey's order.
pub fn Search.sites(self) -> List<Size> { List.filled_by(@trials.size, site => site) }

// The share of the patrol's water that a tactic takes, plus the share of its digging.
pub fn Search.cost(self, tactic: Tactic) -> F64 {
  in_canals = @ensemble.survey.canals.sum(canal => F64(canal.water_liters))
  pumpable = @ensemble.survey.pumps.sum(pump => F64(pump.liters_per_minute * pump.fuel_minutes))
  share(tactic.water_liters(), min(in_canals, pumpable))
    + share(tactic.spoil_liters(), F64(@ensemble.survey.digging_m3 * 1000))
}

fn share(part: Int, whole: F64) -> F64 {
  if part == 0 { 0.0 } else { F64(part) / whole }
}

// The same picks, with what each saves on the days that it's really finished. Returns none if the
// patrol can't do them all, or if one is then not worth doing.
pub fn Search.weighed(edit self, take chosen: List<Pick>) -> List<Pick>? {
  jobs = chosen.map(pick => pick.tactic.jobs[..])
  orders = try dispatch.assign(@ensemble.survey, jobs, @ensemble.days)
  for turn, edit pick in chosen {
    // Work that keeps its days has been weighed already.
    if pick.tactic.finish_days() == orders[turn].map(order => order.job.finish_day) { continue }
    if not @scales.weigh(@trials[pick.site], edit pick.tactic, orders[turn]) { return none }
  }

  chosen
}

// Gives the site whose turn this is another item from its menu, and weighs the result.
pub fn Search.switched(edit self, chosen: [Pick], turn: Size, item: Size) -> List<Pick>? {
  site = chosen[turn].site
  @weighed(List.filled_by(chosen.size, i => if i == turn {
    Pick { site, tactic: @menus[site][item] }
  } else {
    chosen[i]
  }))
}

// A dose that was just enough in the trials may not be on the real ground, so water that's left
// over goes into heavier doses of the same work, if no order has to wait for them.
pub fn Search.spend_spare_water(edit self, take chosen: List<Pick>) -> List<Pick> {
  for turn in 0..chosen.size {
    site = chosen[turn].site
    for item in 0..@menus[site].size {
      if not is_heavier_dose(@menus[site][item], chosen[turn].tactic) { continue }
      heavier = @switched(chosen, turn, item) else continue
      if gain_from(chosen, heavier) >= 0.0 and not delays_any(chosen, heavier) { chosen = heavier }
    }
  }

  chosen
}

fn is_heavier_dose(tactic: Tactic, current: Tactic) -> Bool {
  tactic.water_liters() > current.water_liters()
    and tactic.spoil_liters() == current.spoil_liters()
    and tactic.saved_tonnes >= current.saved_tonnes
    and tactic.jobs.map(routed => routed.job.zone) == current.jobs.map(routed => routed.job.zone)
}

pub fn merit_of(chosen: [Pick]) -> Merit {
  var total = Merit {}
  for pick in chosen { total = total.plus(Merit.of(pick.tactic)) }
  total
}

pub fn gain_from(chosen: [Pick], changed: [Pick]) -> F64 {
  List
    .filled_by(chosen.size, i => changed[i].tactic.saved_tonnes - chosen[i].tactic.saved_tonnes)
    .sum()
}

pub fn delays_any(chosen: [Pick], changed: [Pick]) -> Bool {
  before = chosen.flat_map(pick => pick.tactic.finish_days())
  after = changed.flat_map(pick => pick.tactic.finish_days())
  any i in 0..before.size { after[i] > before[i] }
}
