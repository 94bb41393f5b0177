// Finds the pumps, hoses and canals with which to do a list of jobs.
import ./coupling { couple, couple_two }
import ./grid { Column, Point, nearest_on_path }
import ./job { Job }
import ./means
import ./plan { Line, Order, Plan, Pumping }
import ./schedule
import ./survey { Pump, Survey }

// A job, and the lines that could bring it water, shortest first.
pub type Routed {
  pub readonly job: Job,
  pub readonly lines: List<Line>,
  // Two lines like the shortest, if the crew can run two pumps and has the hose for both.
  twin_lines: (Line, Line)? = none,
}

pub fn Routed.finish_on(edit self, day: Size) { @job.finish_day = day }

pub fn route(survey: Survey, job: Job) -> Routed {
  var lines = List<Line>()
  if job.method is :trench { return Routed { job, lines } }

  reach_m = survey.pumps.map(pump => Int(pump.reach_m)).max() else 0
  for canal, source in survey.canals {
    intake = best_intake(source.path, job.columns, reach_m)
    hoses = couple(survey.hoses, max(farthest_m(job.columns, intake), 1), reach_m) else continue
    lines.push(Line { canal, intake, hoses })
  }

  lines.sort_by(line => line.length_m())
  Routed { job, lines, twin_lines: twin_lines(survey, lines) }
}

fn can_pair(survey: Survey) -> Bool { survey.crew?.pumps_at_once == 2 }

fn twin_lines(survey: Survey, lines: [Line]) -> (Line, Line)? {
  if not can_pair(survey) { return none }
  shortest = try lines.first()
  (first, second) = try couple_two(survey.hoses, shortest.hoses)
  (Line { ..shortest, hoses: first }, Line { ..shortest, hoses: second })
}

// The place on a canal from which the least hose reaches every column. That's opposite their middle
// unless they're lopsided. Places beyond the pumps' reach aren't searched.
fn best_intake(path: [Point], columns: [Column], reach_m: Int) -> Point {
  middle = grid.middle_of(columns)
  opposite = Point.nearest(nearest_on_path(path, middle))

  // A line that reaches every column also reaches their middle.
  others = grid.points_on_path(path, middle, min(farthest_m(columns, opposite), reach_m))
  ([opposite] + others).min_by(intake => farthest_m(columns, intake)) else panic("there's one")
}

fn farthest_m(columns: [Column], intake: Point) -> Int {
  columns.map(column => column.whole_meters_to(intake)).max() else panic("a job has columns")
}

// Takes the jobs for each site, in the order that a crew would work them. Returns none if the
// equipment or the time runs out.
pub fn equip(survey: Survey, sites: [List<Routed>], last_day: Size) -> Plan? {
  claim if result is some(equipped) { means.can_carry_out(survey, equipped.orders, last_day) }

  assigned = try assign(survey, sites, last_day)
  orders = if survey.crew is none { in_turns(sites, assigned) } else { schedule.listed(assigned) }
  Plan.checked(survey, orders, last_day)
    else panic("a plan was given equipment or time that the patrol doesn't have")
}

// The order for each job of each site, which nothing has checked yet.
pub fn assign(survey: Survey, sites: [List<Routed>], last_day: Size) -> List<List<Order>>? {
  spoil_liters = sites.sum(jobs => jobs.sum(routed => routed.job.spoil_liters()))
  if not plan.can_dig(survey, spoil_liters) { return none }

  crew = survey.crew else return supply_all(survey, sites, :weakest)
  for preference in Preference.all {
    if preference is :paired and not can_pair(survey) { continue }
    supplied = supply_all(survey, sites, preference) else continue
    if schedule.with_days(crew, supplied, last_day) is some(scheduled) { return scheduled }
  }

  none
}

// Which pump a line takes first. The fastest saves a crew's time, and the weakest saves the others
// for jobs that only they can reach. `paired` is the fastest two together, or else as `fastest`.
type Preference = paired | fastest | weakest

fn supply_all(survey: Survey, sites: [List<Routed>], preference: Preference) -> List<List<Order>>? {
  var stores = Stores {
    fuel_minutes: survey.pumps.map(pump => Int(pump.fuel_minutes)),
    water_liters: survey.canals.map(canal => Int(canal.water_liters)),
  }

  var supplies = sites.map(jobs => List.filled(jobs.size, Supply {}))
  for (site, i) in turns(sites) {
    supplies[site][i] = try stores.supply(survey, sites[site][i], preference)
  }

  List.filled_by(sites.size, site => List.filled_by(sites[site].size, i => Order {
    job: sites[site][i].job,
    pumpings: supplies[site][i].pumpings,
    is_paired: supplies[site][i].is_paired,
  }))
}

// Each job's site, and its position there. A job with fewer canals to choose from chooses first.
fn turns(sites: [List<Routed>]) -> List<(Size, Size)> {
  var jobs = List<(Size, Size)>()
  for site, routed in sites { jobs.append(List.filled_by(routed.size, i => (site, i))) }
  jobs.sorted_by(((site, i)) => sites[site][i].lines.size)
}

// The sites take the same turns in the orders, but each one's jobs stay as they were listed.
fn in_turns(sites: [List<Routed>], assigned: [List<Order>]) -> List<Order> {
  var orders = List<Order>(), listed = List.filled(sites.size, 0)
  for (site, _) in turns(sites) {
    orders.push(assigned[site][listed[site]])
    listed[site] += 1
  }

  orders
}

// So many liters in so many minutes. A rate in whole liters would drift over a long pumping.
type Flow { liters: Int, minutes: Int }

fn Flow.through(line: Line, pump: Pump) -> Flow? {
  if line.length_m() > pump.reach_m { return none }
  minutes = 2 * pump.reach_m
  Flow { liters: pump.liters_per_minute * (minutes - line.length_m()), minutes }
}

fn Flow.liters_in(self, minutes: Int) -> Int { Int(i128(minutes) * @liters / @minutes) }
fn Flow.minutes_for(self, liters: Int) -> Int { (liters * @minutes).ceil_div(@liters) }
fn Flow.liters_per_minute(self) -> F64 { F64(@liters) / F64(@minutes) }

// The pumps that can feed a line, in the order that they're used.
fn Preference.pumps_for(self, line: Line, pumps: [Pump]) -> List<(Size, Flow)> {
  var feeding = List<(Size, Flow)>()
  for i, pump in pumps {
    if Flow.through(line, pump) is some(flow) { feeding.push((i, flow)) }
  }

  feeding.sort_by(((i, _)) => pumps[i].reach_m)
  if self is :paired | :fastest { feeding.sort_by(((_, flow)) => -flow.liters_per_minute()) }
  feeding
}

// What's left for each pump, and in each canal.
type Stores { fuel_minutes: List<Int>, water_liters: List<Int> }

// How one job gets its water.
data Supply { pumpings: List<Pumping> = [], is_paired: Bool = false }

fn Stores.supply(edit self, survey: Survey, routed: Routed, preference: Preference) -> Supply? {
  if preference is :paired and @pair_for(survey, routed) is some(pair) {
    for pumping in pair { @spend(pumping) }
    return Supply { pumpings: pair, is_paired: true }
  }

  var pumpings = List<Pumping>(), needed = routed.job.water_liters()
  for line in routed.lines {
    for (pump, flow) in preference.pumps_for(line, survey.pumps) {
      liters = min(needed, min(@water_liters[line.canal], flow.liters_in(@fuel_minutes[pump])))
      if liters == 0 { continue }

      pumping = Pumping { pump, line, minutes: flow.minutes_for(liters), liters }
      @spend(pumping)
      needed -= liters
      pumpings.push(pumping)
    }
  }

  if needed == 0 { Supply { pumpings } } else { none }
}

fn Stores.spend(edit self, pumping: Pumping) {
  @fuel_minutes[pumping.pump] -= pumping.minutes
  @water_liters[pumping.line.canal] -= pumping.liters
}

// The whole job's water from the two fastest pumps at once, the faster first. Returns none if they
// can't deliver it, or if either would have nothing to do.
fn Stores.pair_for(self, survey: Survey, routed: Routed) -> List<Pumping>? {
  (line, twin) = try routed.twin_lines
  needed = routed.job.water_liters()
  if needed > @water_liters[line.canal] { return none }

  fueled =
    Preference.paired.pumps_for(line, survey.pumps).filter(((pump, _)) => @fuel_minutes[pump] > 0)
  [(faster, fast_flow), (other, other_flow), ..] = fueled else return none

  longest = max(@fuel_minutes[faster], @fuel_minutes[other])
  together = (longest + 1).partition_point(
    minutes => @liters_in(minutes, faster, fast_flow) + @liters_in(minutes, other, other_flow)
      < needed
  )

  liters = @liters_in(together, faster, fast_flow)
  if together > longest or liters == 0 or liters >= needed { return none }

  rest = needed - liters
  [
    Pumping { pump: faster, line, minutes: fast_flow.minutes_for(liters), liters },
    Pumping { pump: other, line: twin, minutes: other_flow.minutes_for(rest), liters: rest },
  ]
}

// The pump stops if its fuel runs out.
fn Stores.liters_in(self, minutes: Int, pump: Size, flow: Flow) -> Int {
  flow.liters_in(min(minutes, @fuel_minutes[pump]))
}
