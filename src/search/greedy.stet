// Chooses work for sites whose order is given, by changing one site's tactic at a time. It finds a
// good plan, and not always the best.
import ../approach { Approach }
import ../search { Pick, Search, gain_from, merit_of }
import ../trial { Tactic, worthwhile_tonnes }
import ./merit { Merit }

// Work takes a crew's time, so for a crew it's also better to save as much with less work.
pub type Goal = most_peat | most_peat_for_least_work

fn Goal.prefers(self, merit: Merit, other: Merit) -> Bool {
  match self {
    :most_peat => merit.saved_tonnes > other.saved_tonnes
    :most_peat_for_least_work => merit.beats(other)
  }
}

// Whether it's worth changing a site's tactic, if the whole plan would save `gain` tonnes more.
fn Goal.is_improvement(self, gain: F64, current: Tactic, tactic: Tactic) -> Bool {
  if gain >= worthwhile_tonnes { return true }
  self is :most_peat_for_least_work
    and gain >= 0.0
    and tactic.water_liters() < current.water_liters()
}

// Ranking by value can spend on many small fires what one large one needed, and ranking by gain can
// do the opposite, so both are tried.
type Ranking = by_value | by_gain

fn Ranking.score(self, gain: F64, extra_cost: F64) -> F64 {
  match self {
    :by_gain => gain
    :by_value => if extra_cost > 0.0 { gain / extra_cost } else { F64.infinity() }
  }
}

pub fn choose(edit search: Search, sites: [Size], goal: Goal) -> List<Pick> {
  idle = sites.map(site => Pick { site })
  var starts: List<List<Pick>> = [idle]
  if search.approach is :both {
    starts.push(head_start(search, :soak, sites, goal))
    starts.push(head_start(search, :trench, sites, goal))
  }

  var best = idle
  for start in starts {
    for ranking in Ranking.all {
      found = improve(edit search, start, goal, ranking)
      if goal.prefers(merit_of(found), merit_of(best)) { best = found }
    }
  }

  best
}

// A plan with one kind of work and its spare water spent, to which the other kind may be added.
fn head_start(search: Search, approach: Approach, sites: [Size], goal: Goal) -> List<Pick> {
  var narrower = search.with_approach(approach)
  chosen = choose(edit narrower, sites, goal)
  narrower.spend_spare_water(chosen)
}

// Keeps making the best change to one site that the equipment and the time allow.
fn improve(
  edit search: Search,
  take chosen: List<Pick>,
  goal: Goal,
  ranking: Ranking,
) -> List<Pick> {
  loop {
    chosen = best_change(edit search, chosen, goal, ranking) else return chosen
  }
}

fn best_change(edit search: Search, chosen: [Pick], goal: Goal, ranking: Ranking) -> List<Pick>? {
  var best: List<Pick>? = none, best_score = -1.0
  for upgrade in upgrades(search, chosen, goal, ranking) {
    // Waiting seldom helps, so the rest aren't worth weighing.
    if upgrade.score <= best_score { break }

    changed = search.switched(chosen, upgrade.turn, upgrade.item) else continue
    gain = gain_from(chosen, changed)
    score = ranking.score(gain, upgrade.extra_cost)
    is_better = goal.is_improvement(gain, chosen[upgrade.turn].tactic, changed[upgrade.turn].tactic)
    if is_better and score > best_score {
      best = changed
      best_score = score
    }
  }

  best
}

// Its score is what it would be if the change made no site wait.
data Upgrade { turn: Size, item: Size, extra_cost: F64, score: F64 }

// The best comes first.
fn upgrades(search: Search, chosen: [Pick], goal: Goal, ranking: Ranking) -> List<Upgrade> {
  var found = List<Upgrade>()
  for turn, current in chosen {
    for item, tactic in search.menus[current.site] {
      gain = tactic.saved_tonnes - current.tactic.saved_tonnes
      if not goal.is_improvement(gain, current.tactic, tactic) { continue }

      extra_cost = search.cost(tactic) - search.cost(current.tactic)
      found.push(Upgrade { turn, item, extra_cost, score: ranking.score(gain, extra_cost) })
    }
  }

  found.sorted_by(upgrade => -upgrade.score)
}
