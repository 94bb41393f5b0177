// Orders for the patrol, and the check that it can carry them out. A Plan can only be made by
// passing that check, so the code that searches for plans doesn't have to be trusted.
import ./grid { Column, Point }
import ./job { Job }
import ./means
import ./survey { Hoses, Survey }

// Hose that's laid from a canal, which is named by its position in the survey, as a pump is.
pub data Line { canal: Size, intake: Point, hoses: List<Hoses> }

pub data Pumping { pump: Size, line: Line, minutes: Size, liters: Size }

// A paired order's two pumpings start together. Any other's are done one after another.
pub data Order { job: Job, pumpings: List<Pumping>, is_paired: Bool = false }

// Soakings are done one after another, so each can lay the same hoses again.
pub type Plan { pub readonly orders: List<Order> }

pub fn Plan.checked(survey: Survey, orders: [Order], last_day: Size) -> Plan? {
  // Orders pass just when the patrol can carry them out, and they pass unchanged.
  claim (result is not none) == means.can_carry_out(survey, orders, last_day)
  claim if result is some(plan) { plan.orders == orders }

  pumpings = orders.flat_map(order => order.pumpings)
  is_possible = orders.all(order => is_supplied(order))
    and pumpings.all(pumping => can_lay(survey, pumping.line) and can_pump(survey, pumping))
    and orders.all(order => not order.is_paired or can_run_together(survey, order.pumpings))
    and has_fuel_and_water(survey, pumpings)
    and can_dig(survey, orders.sum(order => order.job.spoil_liters()))
    and orders.all(order => is_in_time(survey, orders, order.job.finish_day, last_day))
  if is_possible { Plan { orders: copy orders } } else { none }
}

pub fn Plan.jobs(self) -> List<Job> { @orders.map(order => order.job) }
pub fn Plan.water_liters(self) -> Int { @orders.sum(order => order.job.water_liters()) }
pub fn Plan.spoil_liters(self) -> Int { @orders.sum(order => order.job.spoil_liters()) }
pub fn Plan.done_day(self) -> Size? { @orders.map(order => order.job.finish_day).max() }

// What the order takes from the crew's day.
pub fn Order.pump_minutes(self) -> Int {
  claim result == means.crew_minutes(self)

  if @is_paired and @pumpings is [first, second] { return max(first.minutes, second.minutes) }
  @pumpings.sum(pumping => pumping.minutes)
}

pub fn Line.length_m(self) -> Int { @hoses.sum(hoses => hoses.length_m * hoses.count) }

pub fn can_dig(survey: Survey, spoil_liters: Int) -> Bool {
  spoil_liters <= survey.digging_m3 * 1000
}

fn is_in_time(survey: Survey, orders: [Order], day: Size, last_day: Size) -> Bool {
  claim result == means.is_in_time(survey, orders, day, last_day)

  crew = survey.crew else return day == 0
  due = orders.filter(order => order.job.finish_day <= day)
  days = day + 1 - crew.start_day
  crew.start_day <= day <= last_day
    and due.sum(order => order.pump_minutes()) <= days * crew.pump_minutes_per_day
    and due.sum(order => order.job.spoil_liters()) <= days * 1000 * crew.digging_m3_per_day
}

// The job gets just the water that it needs, from lines that reach every part of it.
fn is_supplied(order: Order) -> Bool {
  claim result == means.is_supplied(order)

  order.pumpings.sum(pumping => pumping.liters) == order.job.water_liters()
    and order.pumpings.all(
      pumping => order.job.columns.all(column => reaches(pumping.line, column))
    )
}

fn reaches(line: Line, column: Column) -> Bool {
  claim result == means.reaches(line, column)

  squared(column.east_m() - line.intake.east, column.north_m() - line.intake.north)
    <= squared(line.length_m(), 0)
}

fn squared(east: i128, north: i128) -> i128 { east * east + north * north }

fn can_lay(survey: Survey, line: Line) -> Bool {
  claim result == means.can_lay(survey, line)

  canal = survey.canals.get(line.canal) else return false
  (any i in 1..canal.path.size { is_beside(line.intake, canal.path[i - 1], canal.path[i]) })
    and has_hoses(survey, line.hoses)
}

fn can_run_together(survey: Survey, pumpings: [Pumping]) -> Bool {
  claim result == means.can_run_together(survey, pumpings)

  [first, second] = pumpings else return false
  survey.crew?.pumps_at_once == 2
    and first.pump != second.pump
    and has_hoses(survey, first.line.hoses + second.line.hoses)
}

fn has_hoses(survey: Survey, laid: [Hoses]) -> Bool {
  claim result == every length: Int {
    means.pieces(laid, length) <= means.pieces(survey.hoses, length)
  }

  laid.all(kind => pieces(laid, kind.length_m) <= pieces(survey.hoses, kind.length_m))
}

// Whether the point is within a meter of the stretch from `start` to `end`.
fn is_beside(point: Point, start: Point, end: Point) -> Bool {
  claim result == means.is_beside(point, start, end)

  proof means.nearest_point_decides(point, start, end)
  (east, north) = (point.east - start.east, point.north - start.north)
  (run_east, run_north) = (end.east - start.east, end.north - start.north)
  run_squared = squared(run_east, run_north)
  along = east * run_east + north * run_north
  if along <= 0 { return squared(east, north) <= 1 }
  if along >= run_squared { return squared(east - run_east, north - run_north) <= 1 }
  squared(east * run_north - north * run_east, 0) <= run_squared
}

fn pieces(hoses: [Hoses], length_m: Int) -> Int {
  hoses.sum(kind => if kind.length_m == length_m { kind.count } else { 0 })
}

// Friction takes half of a pump's flow at its full reach, and it delivers nothing beyond that.
fn can_pump(survey: Survey, pumping: Pumping) -> Bool {
  claim result == means.can_pump(survey, pumping)

  pump = survey.pumps.get(pumping.pump) else return false
  length_m = pumping.line.length_m()
  without_friction = i128(pumping.minutes) * pump.liters_per_minute
  length_m <= pump.reach_m
    and 0
      < i128(pumping.liters) * 2 * pump.reach_m
      <= without_friction * (2 * pump.reach_m - length_m)
}

fn has_fuel_and_water(survey: Survey, pumpings: [Pumping]) -> Bool {
  claim result == means.has_fuel_and_water(survey, pumpings)

  for i, pump in survey.pumps {
    minutes = pumpings.sum(pumping => if pumping.pump == i { pumping.minutes } else { 0 })
    if minutes > pump.fuel_minutes { return false }
  }

  for i, canal in survey.canals {
    liters = pumpings.sum(pumping => if pumping.line.canal == i { pumping.liters } else { 0 })
    if liters > canal.water_liters { return false }
  }

  true
}
