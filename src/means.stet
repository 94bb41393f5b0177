// What it means for orders to be within the patrol's means. The arithmetic is exact, and nothing
// here calls the code that it judges, so a slip in one of that code's helpers can't hide.
part proofs/beside

import ./grid { Column, Point }
import ./job { Job }
import ./plan { Line, Order, Pumping }
import ./survey { Hoses, Survey }

pub spec fn can_carry_out(survey: Survey, orders: [Order], last_day: Int) -> Bool {
  pumpings = orders.flat_map(order => order.pumpings)
  (every order in orders { is_supplied(order) })
    and (every pumping in pumpings { can_lay(survey, pumping.line) and can_pump(survey, pumping) })
    and (every order in orders {
      not order.is_paired or can_run_together(survey, order.pumpings)
    })
    and has_fuel_and_water(survey, pumpings)
    and orders.sum(order => dug_liters(order.job)) <= 1000 * survey.digging_m3
    and every order in orders { is_in_time(survey, orders, order.job.finish_day, last_day) }
}

// Work can be finished on this day, and all that's due by then fits in the crew's days so far.
pub spec fn is_in_time(survey: Survey, orders: [Order], day: Int, last_day: Int) -> Bool {
  crew = survey.crew else return day == 0
  due = orders.filter(order => order.job.finish_day <= day)
  days_worked = day + 1 - crew.start_day
  crew.start_day <= day <= last_day
    and due.sum(order => crew_minutes(order)) <= days_worked * crew.pump_minutes_per_day
    and due.sum(order => dug_liters(order.job)) <= days_worked * 1000 * crew.digging_m3_per_day
}

// The minutes in which any of the order's pumps is running. Those that a pair shares count once.
pub spec fn crew_minutes(order: Order) -> Int {
  shared = if order.is_paired and order.pumpings is [first, second] {
    min(first.minutes, second.minutes)
  } else {
    0
  }

  order.pumpings.sum(pumping => pumping.minutes) - shared
}

// The crew can mind two pumps, these are two different ones, and there's hose for both lines at
// once.
pub spec fn can_run_together(survey: Survey, pumpings: [Pumping]) -> Bool {
  survey.crew is some(crew)
    and crew.pumps_at_once == 2
    and pumpings is [first, second]
    and first.pump != second.pump
    and every length: Int {
      pieces(first.line.hoses, length) + pieces(second.line.hoses, length)
        <= pieces(survey.hoses, length)
    }
}

// The job gets just the water that it needs, from lines that reach the middle of each column.
pub spec fn is_supplied(order: Order) -> Bool {
  order.pumpings.sum(pumping => pumping.liters) == poured_liters(order.job)
    and every pumping in order.pumpings {
      every column in order.job.columns { reaches(pumping.line, column) }
    }
}

spec fn poured_liters(job: Job) -> Int {
  if job.method is :soak(liters_per_column) { liters_per_column * job.columns.size } else { 0 }
}

// A trench takes 2 m by 50 cm by 25 cm from each cell.
pub spec fn dug_liters(job: Job) -> Int {
  if job.method is :trench { 250 * job.columns.size * job.layers } else { 0 }
}

pub spec fn length_m(line: Line) -> Int { line.hoses.sum(hoses => hoses.count * hoses.length_m) }

pub spec fn squared(east: Int, north: Int) -> Int { east * east + north * north }

pub spec fn reaches(line: Line, column: Column) -> Bool {
  squared(2 * column.x - line.intake.east, 2 * column.y - line.intake.north)
    <= length_m(line) * length_m(line)
}

// The line starts on one of the patrol's canals, and has no more pieces of any length than it owns.
pub spec fn can_lay(survey: Survey, line: Line) -> Bool {
  survey.canals.get(line.canal) is some(canal)
    and (any i in 1..canal.path.size { is_beside(line.intake, canal.path[i - 1], canal.path[i]) })
    and every length: Int { pieces(line.hoses, length) <= pieces(survey.hoses, length) }
}

pub spec fn pieces(hoses: [Hoses], length: Int) -> Int {
  hoses.sum(kind => if kind.length_m == length { kind.count } else { 0 })
}

// Some point on the stretch is within a meter. An intake is in whole meters, so it may be that far.
pub spec fn is_beside(point: Point, start: Point, end: Point) -> Bool {
  any along: Fraction { is_within_a_meter(point, start, end, along) }
}

pub spec data Fraction { part: Int, whole: Int }

// Both sides are multiplied by the fraction's denominator.
pub spec fn is_within_a_meter(point: Point, start: Point, end: Point, along: Fraction) -> Bool {
  east = along.whole * (point.east - start.east) - along.part * (end.east - start.east)
  north = along.whole * (point.north - start.north) - along.part * (end.north - start.north)
  0 <= along.part <= along.whole
    and along.whole > 0
    and squared(east, north) <= along.whole * along.whole
}

// The pump is one of the patrol's, and the line is within its reach. It delivers no more than its
// rated flow, less a share that grows evenly to a half at its full reach.
pub spec fn can_pump(survey: Survey, pumping: Pumping) -> Bool {
  pump = survey.pumps.get(pumping.pump) else return false
  rated = pumping.minutes * pump.liters_per_minute
  length_m(pumping.line) <= pump.reach_m
    and pumping.liters > 0
    and rated * length_m(pumping.line) <= 2 * pump.reach_m * (rated - pumping.liters)
}

pub spec fn has_fuel_and_water(survey: Survey, pumpings: [Pumping]) -> Bool {
  (every i, pump in survey.pumps {
    pumpings.sum(pumping => if pumping.pump == i { pumping.minutes } else { 0 })
      <= pump.fuel_minutes
  })
    and every i, canal in survey.canals {
      pumpings.sum(pumping => if pumping.line.canal == i { pumping.liters } else { 0 })
        <= canal.water_liters
    }
}
