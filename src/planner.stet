// Shares the patrol's water and digging among the sites, by choosing one tactic for each. This
// decides which search to use, and turns what it finds into a plan.
import ./approach { Approach }
import ./dispatch
import ./forecast { Ensemble }
import ./means
import ./plan { Plan }
import ./search { Search }
import ./search/by_stake
import ./search/greedy
import ./search/two_sites
import ./survey { Survey }
import ./trial { Tactic, Trial, worthwhile_tonnes }

// For a crew that can run two pumps at once: its survey as if it could run only one, and the trials
// on that survey.
pub data OnePump { survey: Survey, trials: List<Trial> }

pub fn best_plan(
  ensemble: Ensemble,
  trials: [Trial],
  approach: Approach,
  one_pump: OnePump? = none,
) -> Plan {
  claim means.can_carry_out(ensemble.survey, result.orders, ensemble.days)

  usual = propose(ensemble, trials, approach)
  other = one_pump else return usual.plan
  unpaired = propose(Ensemble { ..ensemble, survey: other.survey }, other.trials, approach)
  if not unpaired.saves_enough_more_than(usual) { return usual.plan }

  Plan.checked(ensemble.survey, unpaired.plan.orders, ensemble.days)
    else panic("a crew that can run two pumps at once can run one")
}

// A plan, and what it saves in the trials.
data Proposal { plan: Plan, saved_tonnes: F64 }

// One cell in one of two runs is just 50 kg, which mustn't be lost to the rounding of floats.
const rounding_tonnes = 1e-9

fn Proposal.saves_enough_more_than(self, other: Proposal) -> Bool {
  @saved_tonnes - other.saved_tonnes >= worthwhile_tonnes - rounding_tonnes
}

fn propose(ensemble: Ensemble, trials: [Trial], approach: Approach) -> Proposal {
  claim means.can_carry_out(ensemble.survey, result.plan.orders, ensemble.days)

  tactics = best_tactics(ensemble, trials, approach)
  plan = dispatch.equip(ensemble.survey, tactics.map(tactic => tactic.jobs[..]), ensemble.days)
    else panic("only choices that fit are kept")
  Proposal { plan, saved_tonnes: tactics.sum(tactic => tactic.saved_tonnes) }
}

// In the order that the sites are worked.
fn best_tactics(ensemble: Ensemble, trials: [Trial], approach: Approach) -> List<Tactic> {
  var search = Search(ensemble, trials, approach)
  chosen = if ensemble.survey.crew is none {
    greedy.choose(edit search, search.sites(), :most_peat)
  } else if trials.size == 2 {
    two_sites.choose(edit search)
  } else {
    by_stake.choose(edit search)
  }

  search.spend_spare_water(chosen).map(pick => pick.tactic)
}
