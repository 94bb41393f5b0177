// Chooses a crew's work at just two sites. What's best at the first depends on how long the second
// can wait, and what's best there on how long it has waited. A change to one site at a time would
// miss that, so pairs of tactics are weighed.
import ../search { Pick, Search, merit_of }
import ./merit { Merit }

// Each site is weighed going first. If that makes no difference, they keep the survey's order.
pub fn choose(edit search: Search) -> List<Pick> {
  require search.trials.size == 2

  in_order = best_pair(edit search, first_site: 0, second_site: 1)
  in_reverse = best_pair(edit search, first_site: 1, second_site: 0)
  if merit_of(in_reverse).beats(merit_of(in_order)) { in_reverse } else { in_order }
}

// A pick for each site, by their positions in its options.
data Pair { first: Size, second: Size, without_waiting: Merit }

fn best_pair(edit search: Search, first_site: Size, second_site: Size) -> List<Pick> {
  (firsts, seconds) = (options(search, first_site), options(search, second_site))
  var best: List<Pick> = [Pick { site: first_site }, Pick { site: second_site }]
  for pair in ranked_pairs(firsts, seconds) {
    // Waiting seldom helps, so a pair is only weighed if it would be the best without any.
    if not pair.without_waiting.beats(merit_of(best)) { break }

    weighed = search.weighed([firsts[pair.first], seconds[pair.second]]) else continue
    if merit_of(weighed).beats(merit_of(best)) { best = weighed }
  }

  best
}

// No work, and then each item on the site's menu.
fn options(search: Search, site: Size) -> List<Pick> {
  [Pick { site }] + search.menus[site].map(tactic => Pick { site, tactic })
}

// The best comes first.
fn ranked_pairs(firsts: [Pick], seconds: [Pick]) -> List<Pair> {
  later = seconds.map(pick => Merit.of(pick.tactic))
  var pairs = List<Pair>()
  for first, pick in firsts {
    earlier = Merit.of(pick.tactic)
    for second, merit in later {
      pairs.push(Pair { first, second, without_waiting: earlier.plus(merit) })
    }
  }

  pairs.sort_with((a, b) => a.without_waiting.beats(b.without_waiting))
  pairs
}
