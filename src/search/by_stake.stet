// Chooses a crew's work at any number of sites. The one with the most at stake goes first, and
// those that get no work are tried again last.
import ../search { Pick, Search, delays_any }
import ./greedy
import ./merit { Merit }

pub fn choose(edit search: Search) -> List<Pick> {
  sites = search.sites().sorted_by(site => -search.trials[site].untreated_tonnes)
  found = greedy.choose(edit search, sites, :most_peat_for_least_work)

  var chosen = found.sorted_by(pick => not pick.has_work())
  for turn in 0..chosen.size {
    if not chosen[turn].has_work() { chosen = take_on(edit search, chosen, turn) }
  }

  chosen
}

// Gives a site with no work its best tactic that delays no other order, if it has one. No later
// site has work.
fn take_on(edit search: Search, chosen: [Pick], turn: Size) -> List<Pick> {
  var best = copy chosen
  for item in 0..search.menus[chosen[turn].site].size {
    changed = search.switched(chosen, turn, item) else continue
    if delays_any(chosen[..turn], changed[..turn]) { continue }
    if Merit.of(changed[turn].tactic).beats(Merit.of(best[turn].tactic)) { best = changed }
  }

  best
}
