// Shares the patrol's water and digging among the sites, by choosing one tactic for each. The
// search is greedy, so it finds a good plan and not always the best.
import ./dispatch
import ./forecast { Ensemble }
import ./means
import ./plan { Plan }
import ./trial { Tactic, Trial, worthwhile_tonnes }

// From the least work to the most.
pub table Approach | title: Str        | may_soak: Bool | may_trench: Bool {
  watch            | "Watch only"      | false          | false
  soak             | "Soak"            | true           | false
  trench           | "Trench"          | false          | true
  both             | "Soak and trench" | true           | true
}

// Ranking by value can spend on many small fires what one large one needed, and ranking by gain can
// do the opposite, so both are tried.
type Ranking = by_value | by_gain

// For each site, the tactics that the approach allows.
type Search { ensemble: Ensemble, menus: List<List<Tactic>> }

pub fn best_plan(ensemble: Ensemble, trials: [Trial], approach: Approach) -> Plan {
  claim means.can_carry_out(ensemble.survey, result.orders, ensemble.days)

  equip(ensemble, choose(ensemble, trials, approach)) else panic("only choices that fit are kept")
}

fn choose(ensemble: Ensemble, trials: [Trial], approach: Approach) -> List<Tactic> {
  menus = trials.map(trial => trial.tactics.filter(tactic => approach.allows(tactic)))
  search = Search { ensemble, menus }

  var starts: List<List<Tactic>> = [List.filled(trials.size, Tactic {})]
  if approach is :both {
    starts.push(choose(ensemble, trials, :soak))
    starts.push(choose(ensemble, trials, :trench))
  }

  found = starts.flat_map(start => Ranking.all.map(ranking => search.improve(start, ranking)))
  best =
    found.max_by(chosen => chosen.sum(tactic => tactic.saved_tonnes)) else panic("there's a start")
  search.spend_spare_water(best)
}

fn Approach.allows(self, tactic: Tactic) -> Bool {
  (@may_soak or tactic.water_liters() == 0) and (@may_trench or tactic.spoil_liters() == 0)
}

fn equip(ensemble: Ensemble, chosen: [Tactic]) -> Plan? {
  dispatch.equip(ensemble.survey, chosen.map(tactic => tactic.jobs), ensemble.days)
}

data Upgrade { site: Size, choice: Size, score: F64 }

// Keeps making the best change to one site that the equipment allows.
fn Search.improve(self, take chosen: List<Tactic>, ranking: Ranking) -> List<Tactic> {
  loop {
    upgrades = @upgrades(chosen, ranking)
    best = upgrades.first_where(
      upgrade => @can_switch(chosen, upgrade.site, @menus[upgrade.site][upgrade.choice])
    ) else return chosen
    chosen[best.site] = @menus[best.site][best.choice]
  }
}

// The best comes first.
fn Search.upgrades(self, chosen: [Tactic], ranking: Ranking) -> List<Upgrade> {
  var upgrades = List<Upgrade>()
  for site, menu in @menus {
    for choice, tactic in menu {
      gain = tactic.saved_tonnes - chosen[site].saved_tonnes
      if gain < worthwhile_tonnes { continue }

      extra_cost = @cost(tactic) - @cost(chosen[site])
      score = match ranking {
        :by_gain => gain
        :by_value => if extra_cost > 0.0 { gain / extra_cost } else { F64.infinity() }
      }

      upgrades.push(Upgrade { site, choice, score })
    }
  }

  upgrades.sorted_by(upgrade => -upgrade.score)
}

// The share of the patrol's water that a tactic takes, plus the share of its digging.
fn Search.cost(self, tactic: Tactic) -> F64 {
  in_canals = @ensemble.survey.canals.sum(canal => F64(canal.water_liters))
  pumpable = @ensemble.survey.pumps.sum(pump => F64(pump.liters_per_minute * pump.fuel_minutes))
  share(tactic.water_liters(), min(in_canals, pumpable))
    + share(tactic.spoil_liters(), F64(@ensemble.survey.digging_m3 * 1000))
}

fn share(part: Int, whole: F64) -> F64 {
  if part == 0 { 0.0 } else { F64(part) / whole }
}

fn Search.can_switch(self, chosen: [Tactic], site: Size, tactic: Tactic) -> Bool {
  sites = List.filled_by(chosen.size, i => if i == site { tactic.jobs } else { chosen[i].jobs })
  dispatch.equip(@ensemble.survey, sites, @ensemble.days) is not none
}

// A dose that was just enough in the trials may not be on the real ground, so water that's left
// over goes into heavier doses of the same work.
fn Search.spend_spare_water(self, take chosen: List<Tactic>) -> List<Tactic> {
  for site, menu in @menus {
    for tactic in menu {
      if is_heavier_dose(tactic, chosen[site]) and @can_switch(chosen, site, tactic) {
        chosen[site] = tactic
      }
    }
  }

  chosen
}

fn is_heavier_dose(tactic: Tactic, current: Tactic) -> Bool {
  tactic.water_liters() > current.water_liters()
    and tactic.spoil_liters() == current.spoil_liters()
    and tactic.saved_tonnes >= current.saved_tonnes
    and tactic.jobs.map(routed => routed.job.zone) == current.jobs.map(routed => routed.job.zone)
}
