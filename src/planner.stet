// Shares the patrol's water and digging among the sites, by choosing one tactic for each. This
// decides which search to use, and turns what it finds into a plan.
import ./approach { Approach }
import ./dispatch
import ./forecast { Ensemble }
import ./means
import ./plan { Plan }
import ./search { Search }
import ./search/by_stake
import ./search/greedy
import ./search/two_sites
import ./trial { Tactic, Trial, worthwhile_tonnes }

// `unpaired` is the same sites' trials for one pump at once, if the crew can run two. Their jobs
// have no twin lines, so a plan that's made from them pairs no order.
pub fn best_plan(
  ensemble: Ensemble,
  trials: [Trial],
  approach: Approach,
  unpaired: List<Trial>? = none,
) -> Plan {
  claim means.can_carry_out(ensemble.survey, result.orders, ensemble.days)

  var chosen = best_tactics(ensemble, trials, approach)
  if unpaired is some(others) {
    one_at_once = best_tactics(ensemble, others, approach)
    if saves_enough_more(one_at_once, chosen) { chosen = one_at_once }
  }

  dispatch.equip(ensemble.survey, chosen.map(tactic => tactic.jobs), ensemble.days)
    else panic("only choices that fit are kept")
}

// One cell in one of two runs is just 50 kg, which mustn't be lost to the rounding of floats.
const rounding_tonnes = 1e-9

fn saves_enough_more(tactics: [Tactic], others: [Tactic]) -> Bool {
  tactics.sum(tactic => tactic.saved_tonnes) - others.sum(tactic => tactic.saved_tonnes)
    >= worthwhile_tonnes - rounding_tonnes
}

// In the order that the sites are worked.
fn best_tactics(ensemble: Ensemble, trials: [Trial], approach: Approach) -> List<Tactic> {
  var search = Search(ensemble, trials, approach)
  chosen = if ensemble.survey.crew is none {
    greedy.choose(edit search, search.sites(), :most_peat)
  } else if trials.size == 2 {
    two_sites.choose(edit search)
  } else {
    by_stake.choose(edit search)
  }

  search.spend_spare_water(chosen).map(pick => pick.tactic)
}
