// Shares out the pumps' fuel and the canals' water among jobs whose lines have been laid.
import ./plan { Line, Order, Pumping }
import ./routing { Routed }
import ./survey { Pump, Survey }

// Which pump a line takes first. The fastest saves a crew's time, and the weakest saves the others
// for jobs that only they can reach. `paired` is the fastest two together, or else as `fastest`.
pub type Preference = paired | fastest | weakest

// An order for each job of each site. Returns none if the fuel or the water runs out.
pub fn orders_for(survey: Survey, sites: [[Routed]], preference: Preference) -> List<List<Order>>? {
  var stores = Stores {
    fuel_minutes: survey.pumps.map(pump => Int(pump.fuel_minutes)),
    water_liters: survey.canals.map(canal => Int(canal.water_liters)),
  }

  var orders = sites.map(jobs => jobs.map(routed => Order { job: routed.job, pumpings: [] }))
  for (site, i) in turns(sites) {
    if not stores.supply(edit orders[site][i], sites[site][i], survey, preference) { return none }
  }

  orders
}

// Each job's site, and its position there. A job with fewer canals to choose from chooses first.
pub fn turns(sites: [[Routed]]) -> List<(Size, Size)> {
  var jobs = List<(Size, Size)>()
  for site, routed in sites { jobs.append(List.filled_by(routed.size, i => (site, i))) }
  jobs.sorted_by(((site, i)) => sites[site][i].lines.size)
}

// So many liters in so many minutes. A rate in whole liters would drift over a long pumping.
type Rate { liters: Int, minutes: Int }

fn Rate.through(line: Line, pump: Pump) -> Rate? {
  if line.length_m() > pump.reach_m { return none }
  minutes = 2 * pump.reach_m
  Rate { liters: pump.liters_per_minute * (minutes - line.length_m()), minutes }
}

fn Rate.liters_in(self, minutes: Int) -> Int { Int(i128(minutes) * @liters / @minutes) }
fn Rate.minutes_for(self, liters: Int) -> Int { (liters * @minutes).ceil_div(@liters) }
fn Rate.liters_per_minute(self) -> F64 { F64(@liters) / F64(@minutes) }

// The pumps that can feed a line, in the order that they're used.
fn Preference.pumps_for(self, line: Line, pumps: [Pump]) -> List<(Size, Rate)> {
  var feeding = List<(Size, Rate)>()
  for i, pump in pumps {
    if Rate.through(line, pump) is some(rate) { feeding.push((i, rate)) }
  }

  feeding.sort_by(((i, _)) => pumps[i].reach_m)
  if self is :paired | :fastest { feeding.sort_by(((_, rate)) => -rate.liters_per_minute()) }
  feeding
}

// What's left for each pump, and in each canal.
type Stores { fuel_minutes: List<Int>, water_liters: List<Int> }

// Gives the order its pumpings, and returns whether they bring all the water that it needs.
fn Stores.supply(
  edit self,
  edit order: Order,
  routed: Routed,
  survey: Survey,
  preference: Preference,
) -> Bool {
  if preference is :paired and @pair_for(survey, routed) is some(pair) {
    for pumping in pair { @spend(pumping) }
    order.pumpings = pair
    order.is_paired = true
    return true
  }

  var needed = routed.job.water_liters()
  for line in routed.lines {
    for (pump, rate) in preference.pumps_for(line, survey.pumps) {
      liters = min(needed, min(@water_liters[line.canal], rate.liters_in(@fuel_minutes[pump])))
      if liters == 0 { continue }

      pumping = Pumping { pump, line, minutes: rate.minutes_for(liters), liters }
      @spend(pumping)
      needed -= liters
      order.pumpings.push(pumping)
    }
  }

  needed == 0
}

fn Stores.spend(edit self, pumping: Pumping) {
  @fuel_minutes[pumping.pump] -= pumping.minutes
  @water_liters[pumping.line.canal] -= pumping.liters
}

// The whole job's water from the two fastest pumps at once, the faster first. Returns none if they
// can't deliver it, or if either would have nothing to do.
fn Stores.pair_for(self, survey: Survey, routed: Routed) -> List<Pumping>? {
  (line, twin) = try routed.twin_lines
  needed = routed.job.water_liters()
  if needed > @water_liters[line.canal] { return none }

  fueled =
    Preference.paired.pumps_for(line, survey.pumps).filter(((pump, _)) => @fuel_minutes[pump] > 0)
  [(faster, fast_rate), (other, other_rate), ..] = fueled else return none

  longest = max(@fuel_minutes[faster], @fuel_minutes[other])
  together = (longest + 1).partition_point(
    minutes => @liters_in(minutes, faster, fast_rate) + @liters_in(minutes, other, other_rate)
      < needed
  )

  liters = @liters_in(together, faster, fast_rate)
  if together > longest or liters == 0 or liters >= needed { return none }

  rest = needed - liters
  [
    Pumping { pump: faster, line, minutes: fast_rate.minutes_for(liters), liters },
    Pumping { pump: other, line: twin, minutes: other_rate.minutes_for(rest), liters: rest },
  ]
}

// The pump stops if its fuel runs out.
fn Stores.liters_in(self, minutes: Int, pump: Size, rate: Rate) -> Int {
  rate.liters_in(min(minutes, @fuel_minutes[pump]))
}
