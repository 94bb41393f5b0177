// Puts a plan's orders in the order that the patrol reads them. A forecast carries out each day's
// orders in that order too.
import ./plan { Order }
import ./routing { Routed }
import ./supply
import ./survey { Survey }

// `assigned` has the order for each job in `sites`.
pub fn listed(survey: Survey, sites: [[Routed]], assigned: [List<Order>]) -> List<Order> {
  if survey.crew is none { in_turns(sites, assigned) } else { by_day(assigned) }
}

// With no days to go by, orders are listed in the turns in which their jobs got water. But those
// turns may shuffle one site's dousings, and where hot spots overlap, another order can leave a
// fire that the trial put out. So a turn only says which site comes next, and goes to that site's
// first order that isn't listed yet. Another site's orders may then lie between two of its own.
fn in_turns(sites: [[Routed]], assigned: [List<Order>]) -> List<Order> {
  var orders = List<Order>(), next = List.filled(sites.size, 0)
  for (site, _) in supply.turns(sites) {
    orders.push(assigned[site][next[site]])
    next[site] += 1
  }

  orders
}

// By finishing day, with each day's trenches first, and otherwise as they're worked.
fn by_day(assigned: [List<Order>]) -> List<Order> {
  assigned
    .flat_map(orders => orders)
    .sorted_by(order => (order.job.finish_day, order.job.method is :soak(_)))
}
