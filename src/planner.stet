// Shares the patrol's water and digging among the sites, by choosing one tactic for each. The
// search is greedy, except for a crew with two sites, so it finds a good plan and not always the
// best.
import ./dispatch
import ./forecast { Ensemble }
import ./means
import ./plan { Plan }
import ./search/merit { Merit }
import ./trial { Scales, Tactic, Trial, worthwhile_tonnes }

// From the least work to the most.
pub table Approach | title: Str        | may_soak: Bool | may_trench: Bool {
  watch            | "Watch only"      | false          | false
  soak             | "Soak"            | true           | false
  trench           | "Trench"          | false          | true
  both             | "Soak and trench" | true           | true
}

// Without a crew, only the peat counts. Work takes a crew's time, so for a crew it's also better to
// save as much with less work.
type Goal = most_peat | most_peat_for_least_work

fn Goal.prefers(self, merit: Merit, other: Merit) -> Bool {
  match self {
    :most_peat => merit.saved_tonnes > other.saved_tonnes
    :most_peat_for_least_work => merit.beats(other)
  }
}

// Whether it's worth changing a site's tactic, if the whole plan would save `gain` tonnes more.
fn Goal.is_improvement(self, gain: F64, current: Tactic, tactic: Tactic) -> Bool {
  if gain >= worthwhile_tonnes { return true }
  self is :most_peat_for_least_work
    and gain >= 0.0
    and tactic.water_liters() < current.water_liters()
}

// Ranking by value can spend on many small fires what one large one needed, and ranking by gain can
// do the opposite, so both are tried.
type Ranking = by_value | by_gain

fn Ranking.score(self, gain: F64, extra_cost: F64) -> F64 {
  match self {
    :by_gain => gain
    :by_value => if extra_cost > 0.0 { gain / extra_cost } else { F64.infinity() }
  }
}

// The sites are in the order that they're worked. Each has a menu of the tactics that the approach
// allows, with what they'd save if it went first.
type Search { ensemble: Ensemble, trials: [Trial], menus: List<List<Tactic>>, scales: Scales }

fn Search.new(ensemble: Ensemble, trials: [Trial], approach: Approach) -> Search {
  menus = trials.map(trial => trial.tactics.filter(tactic => approach.allows(tactic)))
  Search { ensemble, trials, menus, scales: Scales.new(ensemble) }
}

// `unpaired` is the same sites' trials for one pump at once, if the crew can run two. Their jobs
// have no twin lines, so a plan that's made from them pairs no order.
pub fn best_plan(
  ensemble: Ensemble,
  trials: [Trial],
  approach: Approach,
  unpaired: List<Trial>? = none,
) -> Plan {
  claim means.can_carry_out(ensemble.survey, result.orders, ensemble.days)

  var chosen = best_tactics(ensemble, trials, approach)
  if unpaired is some(others) {
    one_at_once = best_tactics(ensemble, others, approach)
    if saves_enough_more(one_at_once, chosen) { chosen = one_at_once }
  }

  dispatch.equip(ensemble.survey, chosen.map(tactic => tactic.jobs), ensemble.days)
    else panic("only choices that fit are kept")
}

// One cell in one of two runs is just 50 kg, which mustn't be lost to the rounding of floats.
const rounding_tonnes = 1e-9

fn saves_enough_more(tactics: [Tactic], others: [Tactic]) -> Bool {
  tactics.sum(tactic => tactic.saved_tonnes) - others.sum(tactic => tactic.saved_tonnes)
    >= worthwhile_tonnes - rounding_tonnes
}

fn best_tactics(ensemble: Ensemble, trials: [Trial], approach: Approach) -> List<Tactic> {
  if ensemble.survey.crew is none {
    choose(ensemble, trials, approach, :most_peat)
  } else if trials.size == 2 {
    choose_for_two(ensemble, trials, approach)
  } else {
    choose_for_many(ensemble, trials, approach)
  }
}

fn choose(ensemble: Ensemble, trials: [Trial], approach: Approach, goal: Goal) -> List<Tactic> {
  var search = Search(ensemble, trials, approach)
  chosen = search.best_greedy(approach, goal)
  search.spend_spare_water(chosen)
}

fn Search.best_greedy(edit self, approach: Approach, goal: Goal) -> List<Tactic> {
  idle = List.filled(@trials.size, Tactic {})
  var starts: List<List<Tactic>> = [idle]
  if approach is :both {
    starts.push(choose(@ensemble, @trials, :soak, goal))
    starts.push(choose(@ensemble, @trials, :trench, goal))
  }

  var best = idle
  for start in starts {
    for ranking in Ranking.all {
      found = @improve(start, goal, ranking)
      if goal.prefers(merit_of(found), merit_of(best)) { best = found }
    }
  }

  best
}

// The site with the most at stake goes first, and those that get no work are tried again last.
fn choose_for_many(ensemble: Ensemble, trials: [Trial], approach: Approach) -> List<Tactic> {
  by_stake = trials.sorted_by(trial => -trial.untreated_tonnes)
  var first = Search(ensemble, by_stake, approach)
  found = first.best_greedy(approach, :most_peat_for_least_work)

  turns = List.filled_by(found.size, site => site).sorted_by(site => found[site].jobs.is_empty())
  reordered = turns.map(site => by_stake[site])
  var search = Search(ensemble, reordered, approach), chosen = turns.map(site => found[site])
  for site in 0..chosen.size {
    if chosen[site].jobs.is_empty() { chosen = search.take_on(chosen, site) }
  }

  search.spend_spare_water(chosen)
}

// Gives a site with no work its best tactic that delays no other order, if it has one. No later
// site has work.
fn Search.take_on(edit self, chosen: [Tactic], site: Size) -> List<Tactic> {
  var best = copy chosen
  for choice in 0..@menus[site].size {
    changed = @switched(chosen, site, choice) else continue
    if delays_any(chosen[..site], changed[..site]) { continue }
    if Merit.of(changed[site]).beats(Merit.of(best[site])) { best = changed }
  }

  best
}

// Each site is weighed going first. If that makes no difference, they keep the survey's order.
fn choose_for_two(ensemble: Ensemble, trials: [Trial], approach: Approach) -> List<Tactic> {
  swapped = trials.reversed()
  var forward = Search(ensemble, trials, approach), backward = Search(ensemble, swapped, approach)
  in_order = forward.best_pair()
  in_reverse = backward.best_pair()
  if merit_of(in_reverse).beats(merit_of(in_order)) {
    backward.spend_spare_water(in_reverse)
  } else {
    forward.spend_spare_water(in_order)
  }
}

// What's best at the first site depends on how long the second can wait, and what's best there on
// how long it has waited. A change to one site at a time would miss that.
fn Search.best_pair(edit self) -> List<Tactic> {
  options = @menus.map(menu => [Tactic {}] + menu)
  merits = options.map(tactics => tactics.map(tactic => Merit.of(tactic)))
  var pairs = List<(Merit, Size, Size)>()
  for i, first in merits[0] {
    for j, second in merits[1] { pairs.push((first.plus(second), i, j)) }
  }

  // Waiting seldom helps, so a pair is only weighed if it would be the best without any.
  pairs.sort_with((a, b) => a.0.beats(b.0))
  var best: List<Tactic> = [Tactic {}, Tactic {}]
  for (without_waiting, i, j) in pairs {
    if not without_waiting.beats(merit_of(best)) { break }
    pair = @weighed([options[0][i], options[1][j]]) else continue
    if merit_of(pair).beats(merit_of(best)) { best = pair }
  }

  best
}

fn merit_of(chosen: [Tactic]) -> Merit {
  var total = Merit {}
  for tactic in chosen { total = total.plus(Merit.of(tactic)) }
  total
}

fn Approach.allows(self, tactic: Tactic) -> Bool {
  (@may_soak or tactic.water_liters() == 0) and (@may_trench or tactic.spoil_liters() == 0)
}

// Its score is what it would be if the change made no site wait.
data Upgrade { site: Size, choice: Size, extra_cost: F64, score: F64 }

// Keeps making the best change to one site that the equipment and the time allow.
fn Search.improve(
  edit self,
  take chosen: List<Tactic>,
  goal: Goal,
  ranking: Ranking,
) -> List<Tactic> {
  loop {
    chosen = @best_change(chosen, goal, ranking) else return chosen
  }
}

fn Search.best_change(edit self, chosen: [Tactic], goal: Goal, ranking: Ranking) -> List<Tactic>? {
  var best: List<Tactic>? = none, best_score = -1.0
  for upgrade in @upgrades(chosen, goal, ranking) {
    // Waiting seldom helps, so the rest aren't worth weighing.
    if upgrade.score <= best_score { break }

    changed = @switched(chosen, upgrade.site, upgrade.choice) else continue
    gain = gain_from(chosen, changed)
    score = ranking.score(gain, upgrade.extra_cost)
    is_better = goal.is_improvement(gain, chosen[upgrade.site], changed[upgrade.site])
    if is_better and score > best_score {
      best = changed
      best_score = score
    }
  }

  best
}

// The best comes first.
fn Search.upgrades(self, chosen: [Tactic], goal: Goal, ranking: Ranking) -> List<Upgrade> {
  var upgrades = List<Upgrade>()
  for site, menu in @menus {
    for choice, tactic in menu {
      gain = tactic.saved_tonnes - chosen[site].saved_tonnes
      if not goal.is_improvement(gain, chosen[site], tactic) { continue }

      extra_cost = @cost(tactic) - @cost(chosen[site])
      upgrades.push(Upgrade { site, choice, extra_cost, score: ranking.score(gain, extra_cost) })
    }
  }

  upgrades.sorted_by(upgrade => -upgrade.score)
}

fn gain_from(chosen: [Tactic], changed: [Tactic]) -> F64 {
  List.filled_by(chosen.size, site => changed[site].saved_tonnes - chosen[site].saved_tonnes).sum()
}

// The share of the patrol's water that a tactic takes, plus the share of its digging.
fn Search.cost(self, tactic: Tactic) -> F64 {
  in_canals = @ensemble.survey.canals.sum(canal => F64(canal.water_liters))
  pumpable = @ensemble.survey.pumps.sum(pump => F64(pump.liters_per_minute * pump.fuel_minutes))
  share(tactic.water_liters(), min(in_canals, pumpable))
    + share(tactic.spoil_liters(), F64(@ensemble.survey.digging_m3 * 1000))
}

fn share(part: Int, whole: F64) -> F64 {
  if part == 0 { 0.0 } else { F64(part) / whole }
}

fn Search.switched(edit self, chosen: [Tactic], site: Size, choice: Size) -> List<Tactic>? {
  @weighed(List.filled_by(chosen.size, i => if i == site {
    @menus[site][choice]
  } else {
    chosen[i]
  }))
}

// Each site's tactic, with what it saves on the days that it's really finished. Returns none if the
// patrol can't do them all, or if one is then not worth doing.
fn Search.weighed(edit self, take chosen: List<Tactic>) -> List<Tactic>? {
  orders = try dispatch.assign(@ensemble.survey, chosen.map(tactic => tactic.jobs), @ensemble.days)
  for site, edit tactic in chosen {
    if not @scales.weigh(@trials[site], edit tactic, orders[site]) { return none }
  }

  chosen
}

// A dose that was just enough in the trials may not be on the real ground, so water that's left
// over goes into heavier doses of the same work, if no order has to wait for them.
fn Search.spend_spare_water(edit self, take chosen: List<Tactic>) -> List<Tactic> {
  for site in 0..chosen.size {
    for choice in 0..@menus[site].size {
      if not is_heavier_dose(@menus[site][choice], chosen[site]) { continue }
      heavier = @switched(chosen, site, choice) else continue
      if gain_from(chosen, heavier) >= 0.0 and not delays_any(chosen, heavier) { chosen = heavier }
    }
  }

  chosen
}

fn delays_any(chosen: [Tactic], changed: [Tactic]) -> Bool {
  before = chosen.flat_map(tactic => tactic.finish_days)
  after = changed.flat_map(tactic => tactic.finish_days)
  any i in 0..before.size { after[i] > before[i] }
}

fn is_heavier_dose(tactic: Tactic, current: Tactic) -> Bool {
  tactic.water_liters() > current.water_liters()
    and tactic.spoil_liters() == current.spoil_liters()
    and tactic.saved_tonnes >= current.saved_tonnes
    and tactic.jobs.map(routed => routed.job.zone) == current.jobs.map(routed => routed.job.zone)
}
