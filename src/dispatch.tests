import ./fixtures { canal_at, crew_of, peatland, point, pump, two_at_once }
import ./grid { Point }
import ./job { Job }
import ./routing { route }
import ./survey { Canal, Crew, Hoses, Pump }

type Few = Int where 0 <= it <= 4
type Step = Int where -3 <= it <= 3
type Layers = Int where 1 <= it <= 12
type Small = Int where 1 <= it <= 90

fn plan_for(survey: Survey, sites: [List<Routed>], last_day: Size = 14) -> Plan? {
  equip(survey, sites.map(jobs => jobs[..]), last_day)
}

fn soaking(survey: Survey, east: Int, liters: Size) -> Routed {
  route(survey, Job {
    zone: "here",
    method: :soak(liters),
    columns: [point(east, 0).column()],
    layers: 2,
  })
}

fn two_pumps_and_two_canals() -> Survey {
  Survey {
    ..peatland(80),
    canals: [canal_at(-40, water_liters: 5_000), canal_at(10, water_liters: 2_000)],
    pumps: [pump("Strong", 100, 40, reach_m: 100), pump("Weak", 100, 20, reach_m: 20)],
    hoses: [Hoses { length_m: 20, count: 2 }],
  }
}

test "a large job moves on to the next pump and the next canal" {
  survey = two_pumps_and_two_canals()
  equipped = try plan_for(survey, [[soaking(survey, 0, 4_000)]])
  expect equipped.orders[0].pumpings.map(
    run => "{run.pump} {run.line.canal} {run.minutes} {run.liters}"
  ) == ["1 1 20 1000", "0 1 12 1000", "0 0 25 2000"]
}

test "a job that's beyond the hoses or the fuel gets no plan" {
  survey = two_pumps_and_two_canals()
  expect plan_for(survey, [[soaking(survey, 50, 10)]]) is not none
  expect plan_for(survey, [[soaking(survey, 52, 10)]]) is none
  expect plan_for(survey, [[soaking(survey, 0, 4_240)]]) is not none
  expect plan_for(survey, [[soaking(survey, 0, 4_241)]]) is none
}

test "a flow isn't rounded up, which would promise more water than the fuel can pump" {
  var survey = two_pumps_and_two_canals()
  survey.pumps = [pump("P", 25, 100, reach_m: 20)]
  expect plan_for(survey, [[soaking(survey, 0, 1_250)]]) is not none
  expect plan_for(survey, [[soaking(survey, 0, 1_251)]]) is none
}

test "a canal is kept for the job that has no other" {
  survey = two_pumps_and_two_canals()
  (near, far) = (soaking(survey, 0, 2_000), soaking(survey, 20, 2_000))
  expect plan_for(survey, [[near], [far]]) is not none
  expect (try plan_for(survey, [[near, far]])).jobs() == [near.job, far.job]
}

// Besides what this expects, `equip` panics if its plan fails the check.
test "any equipment gives a possible plan, or none" (
  pumps: [(Small, Small, Small); 2],
  canals: [(Small, u16); 2],
  hose_m: Small,
  jobs: [(Small, u8); 3],
) {
  survey = Survey {
    ..peatland(80),
    crew: each(none, crew_of(1, 5, 0), two_at_once(1, 5)),
    pumps: pumps.map(((flow, fuel_minutes, reach_m)) => pump("P", flow, fuel_minutes, reach_m)),
    canals: canals.map(((east, liters)) => canal_at(east, water_liters: liters)),
    hoses: [Hoses { length_m: hose_m, count: 4 }],
  }

  equipped =
    plan_for(survey, [jobs.map(((east, liters)) => soaking(survey, east, liters))]) else return
  expect equipped.orders.size == 3 and equipped.water_liters() == jobs.sum(job => Int(job.1))
}

// Lines are laid out with floats, and `equip` checks them exactly.
test "a line from a canal with any bends passes the check" (
  path: [(i8, i8); 3],
  middle: (i8, i8),
  reach: Few,
) {
  origin = each(0, 19_999_000)
  bends = path.map(((east, north)) => point(origin + east, north - origin))
  survey = Survey {
    ..peatland(80),
    canals: [Canal { ..canal_at(0), path: copy bends }],
    pumps: [pump("P", 7, 1_000, reach_m: 400)],
    hoses: [Hoses { length_m: 1, count: 400 }],
  }

  columns = point(origin + middle.0, middle.1 - origin).column().square(reach)
  expect plan_for(survey, [
    [route(survey, Job { zone: "here", method: :soak(9), columns, layers: 1 })],
  ]) is not none
}

test "a line is found if the hose would reach the job from any place on the canal" (
  step: (Step, Step),
  before: Small,
  after: Small,
  bend: (i8, i8),
  targets: [(i8, i8); 3],
) {
  origin = each(0, 19_999_000)
  intake = point(origin, -origin)
  path: List<Point> = [
    point(origin + bend.0, bend.1 - origin),
    point(origin - before * step.0, -before * step.1 - origin),
    point(origin + after * step.0, after * step.1 - origin),
  ]

  columns = targets.map(((east, north)) => point(origin + east, north - origin).column())
  hose_m = max(try columns.map(column => column.whole_meters_to(intake)).max(), 1)
  survey = Survey {
    ..peatland(80),
    canals: [Canal { ..canal_at(0), path }],
    pumps: [pump("P", 7, 1_000, reach_m: hose_m)],
    hoses: [Hoses { length_m: 1, count: hose_m }],
  }

  job = Job { zone: "here", method: :soak(9), columns: copy columns, layers: 1 }
  expect plan_for(survey, [[route(survey, job)]]) is not none
}

// The pump gives 50 L a minute through its one hose.
fn with_crew(crew: Crew) -> Survey {
  Survey {
    ..peatland(80),
    canals: [canal_at(10)],
    pumps: [pump("P", 100, 1_000, reach_m: 20)],
    hoses: [Hoses { length_m: 20, count: 1 }],
    digging_m3: 100,
    crew,
  }
}

// Four layers are a cubic meter.
fn trench(survey: Survey, layers: Size) -> Routed {
  route(survey, Job { zone: "here", method: :trench, columns: [point(0, 0).column()], layers })
}

test "the next order gets the rest of a day, and each day's trenches are listed first" {
  survey = with_crew(crew_of(1, 10, 1))
  equipped = try plan_for(survey, [
    [soaking(survey, 0, 300), soaking(survey, 0, 151)],
    [trench(survey, 5), soaking(survey, 0, 1)],
    [trench(survey, 3)],
  ])

  expect equipped.jobs().map(job => (job.finish_day, job.water_liters(), job.spoil_liters()))
    == [(1, 300, 0), (1, 151, 0), (2, 0, 1_250), (2, 0, 750), (2, 1, 0)]
}

// The model hands out each day's minutes and layers one at a time.
test "each order is finished on the day that working through them would reach" (
  start_day: Few,
  minutes_per_day: Few,
  m3_per_day: Few,
  work: [(Bool, Layers); 4],
  last_day: Layers,
) {
  survey = with_crew(crew_of(start_day, 3 * minutes_per_day, m3_per_day))

  var left = work.map(job => Int(job.1)), expected = List<Job>()
  jobs = work.map(((is_trench, size)) => if is_trench {
    trench(survey, size)
  } else {
    soaking(survey, 0, 50 * size - 7)
  })

  for day in start_day..=last_day {
    for (is_digging, units) in [(true, 4 * m3_per_day), (false, 3 * minutes_per_day)] {
      for _ in 0..units {
        next = [0, 1, 2, 3].find_where(i => work[i].0 == is_digging and left[i] > 0) else break
        left[next] -= 1
        if left[next] == 0 { expected.push(Job { ..jobs[next].job, finish_day: day }) }
      }
    }
  }

  equipped = equip(survey, [copy jobs[..1], copy jobs[1..]], last_day)
  expect equipped?.jobs() == if expected.size == 4 { expected } else { none }
}

// Short is the faster through 20 m of hose, and Long through 40 m. Only Long can feed 60 m.
fn short_and_long_pumps(minutes_per_day: Int) -> Survey {
  Survey {
    ..with_crew(crew_of(0, minutes_per_day, 0)),
    pumps: [pump("Long", 100, 20, reach_m: 100), pump("Short", 140, 100, reach_m: 40)],
    hoses: [Hoses { length_m: 20, count: 3 }],
  }
}

fn pumps_used(survey: Survey, jobs: [(Int, Size)], last_day: Size = 0) -> Text? {
  equipped =
    try plan_for(survey, jobs.map(((east, liters)) => [soaking(survey, east, liters)]), last_day)
  equipped.orders
    .map(
      order => order.pumpings
        .map(pumping => "{survey.pumps[pumping.pump].name} {pumping.minutes}")
        .join(if order.is_paired { " with " } else { ", " })
    )
    .join(", ")
}

test "with a crew, each line takes the pump that's fastest through it, and then the next" {
  survey = short_and_long_pumps(100)
  expect pumps_used(survey, [(0, 1_050), (40, 800)]) == "Short 10, Long 10"
  expect pumps_used(survey, [(40, 2_300)]) == "Long 20, Short 10"
  expect pumps_used(Survey { ..survey, crew: none }, [(40, 700)]) == "Short 10"
}

test "the weakest pumps go first if the fastest would leave a job short" {
  survey = short_and_long_pumps(100)
  expect pumps_used(survey, [(40, 800), (60, 700)]) == "Long 10, Long 10"
  expect pumps_used(survey, [(40, 840), (60, 700)]) == "Short 12, Long 10"
}

test "the weakest pumps go first if the fastest would leave the crew short of time" {
  var survey = short_and_long_pumps(50)
  survey.pumps.push(pump("Slow", 10, 900, reach_m: 150))
  jobs = [(40, Size(1_600)), (60, Size(1_400))]
  expect pumps_used(survey, jobs, last_day: 3) == "Long 20, Slow 175"
  expect pumps_used(survey, jobs, last_day: 2) == "Short 23, Long 20"
}

// A job at the origin takes a line of 20 m, which halves the flow of a pump with that reach.
fn pairing_patrol(pumps: [Pump], minutes_per_day: Int = 1_440) -> Survey {
  Survey {
    ..with_crew(two_at_once(0, minutes_per_day)),
    pumps: copy pumps,
    hoses: [Hoses { length_m: 20, count: 4 }],
  }
}

test "two pumps run together only if there's hose for both lines" {
  var survey = pairing_patrol([pump("Small", 100, 99), pump("Big", 200, 99)])
  survey.hoses = [Hoses { length_m: 20, count: 1 }, Hoses { length_m: 10, count: 2 }]
  equipped = try plan_for(survey, [[soaking(survey, -10, 1_500)]])
  expect equipped.orders[0].pumpings.map(pumping => pumping.line.hoses)
    == survey.hoses.map(kind => List.filled(1, kind))
  expect pumps_used(survey, [(-10, 1_500), (-10, 300)])
    == "Big 10 with Small 10, Big 2 with Small 2"

  survey.hoses[1].count = 1
  expect pumps_used(survey, [(-10, 1_500)]) == "Big 15"
}

test "a pair takes its longer time from the day, and the next order gets the rest" {
  survey = pairing_patrol([pump("Big", 200, 4), pump("Small", 100, 99)], minutes_per_day: 12)
  expect pumps_used(survey, [(0, 900), (0, 100)]) == "Big 4 with Small 10, Small 2"
  expect pumps_used(survey, [(0, 900), (0, 101)]) is none
}

test "a pump that's out of fuel is passed over, and ties go to the least reach" {
  survey = pairing_patrol([
    pump("Long", 80, 99, reach_m: 40),
    pump("Big", 200, 2),
    pump("Short", 120, 99),
    pump("Twin", 120, 1),
  ])

  expect pumps_used(survey, [(0, 320), (0, 120), (0, 120)])
    == "Big 2 with Short 2, Short 1 with Twin 1, Short 1 with Long 1"
}

test "an order isn't paired if the faster needs no help, or the two can't do it all" {
  survey = pairing_patrol([pump("Big", 200, 10), pump("Small", 100, 10), pump("Spare", 20, 99)])
  expect pumps_used(survey, [(0, 200)]) == "Big 2"
  expect pumps_used(survey, [(0, 201)]) == "Big 2 with Small 1"
  expect pumps_used(survey, [(0, 1_500)]) == "Big 10 with Small 10"
  expect pumps_used(survey, [(0, 1_501)]) == "Big 10, Small 10, Spare 1"
}

test "a pair draws only from the canal of the shortest line, and only what's left in it" {
  var survey =
    pairing_patrol([pump("Big", 200, 99, reach_m: 40), pump("Small", 100, 99, reach_m: 40)])
  survey.canals = [canal_at(-40), canal_at(10, water_liters: 900)]
  expect pumps_used(survey, [(0, 450), (0, 450), (0, 450)])
    == "Big 2 with Small 2, Big 2 with Small 2, Big 5"
  expect pumps_used(survey, [(0, 450), (0, 451)]) == "Big 2 with Small 2, Big 3, Big 1"
}

test "a pump with too little fuel for one liter isn't given a line" {
  survey = pairing_patrol([pump("Last drop", 1, 1), pump("Trickle", 1, 99)])
  expect pumps_used(survey, [(0, 5)]) == "Trickle 10"
}

test "the largest pumps with the most fuel can be paired" {
  survey =
    pairing_patrol(["A", "B"].map(name => pump(name, 1_000_000, 1_000_000_000, reach_m: 10_000)))
  large = Survey { ..survey, canals: [canal_at(10, water_liters: 1_000_000_000)] }
  expect pumps_used(large, [(0, 1_000_000_000)]) == "A 501 with B 501"
}

// Long is the second fastest through 20 m, and only it and Slow can feed 60 m.
test "no order is paired if pairing would leave the plan short of fuel or of time" {
  var survey = pairing_patrol(short_and_long_pumps(0).pumps, minutes_per_day: 50)
  expect pumps_used(survey, [(0, 1_950), (60, 700)]) == "Short 10 with Long 10, Long 10"

  jobs = [(0, Size(1_950)), (60, Size(1_400))]
  expect pumps_used(survey, jobs, last_day: 9) == "Short 19, Long 20"

  survey.pumps.push(pump("Slow", 10, 900, reach_m: 150))
  expect pumps_used(survey, jobs, last_day: 2) == "Short 10 with Long 10, Long 10, Slow 88"
  expect pumps_used(survey, jobs, last_day: 1) == "Short 19, Long 20"
}

// The model runs both pumps a minute at a time. Each gives half of its rated flow.
test "a pair shares the water as running both pumps by the minute would" (
  pumps: [(Small, Small); 2],
  needed: u8,
) {
  survey = pairing_patrol(pumps.map(((flow, fuel_minutes)) => pump("P", flow, fuel_minutes)))
  order = plan_for(survey, [[soaking(survey, 0, needed)]]).map(found => found.orders[0])

  (faster, other) = if pumps[1].0 > pumps[0].0 { (1, 0) } else { (0, 1) }
  var half_liters = [0, 0], minutes = 0
  while half_liters[0] / 2 + half_liters[1] / 2 < needed and minutes <= 90 {
    minutes += 1
    for i, (flow, fuel_minutes) in pumps {
      if minutes <= fuel_minutes { half_liters[i] += flow }
    }
  }

  liters = half_liters[faster] / 2
  if minutes <= 90 and 0 < liters < needed {
    paired = try order
    expect paired.is_paired and paired.pump_minutes() == minutes
    expect paired.pumpings.map(pumping => (pumping.pump, Int(pumping.liters)))
      == [(faster, liters), (other, needed - liters)]
  } else {
    alone = try survey.with_one_pump_at_once()
    expect order == plan_for(alone, [[soaking(alone, 0, needed)]]).map(found => found.orders[0])
  }
}

// Besides what this expects, `equip` panics if its plan fails the check.
test "a second pump never loses the crew a plan, and changes one only by pairing" (
  pumps: [(Small, Layers, Few); 3],
  pieces: [Few; 2],
  jobs: [(Layers, u8); 3],
  minutes_per_day: Layers,
) {
  var two = pairing_patrol(
    pumps.map(((flow, fuel, reach)) => pump("P", flow, fuel, reach_m: 20 + 20 * reach)),
    minutes_per_day,
  )

  two.hoses = [Hoses { length_m: 20, count: pieces[0] }, Hoses { length_m: 10, count: pieces[1] }]
  [slow, quick] = [try two.with_one_pump_at_once(), two].map(
    survey => plan_for(
      survey,
      jobs.map(((steps, liters)) => [soaking(survey, 4 * steps, liters)]),
      last_day: 2,
    )
  ) else panic("there are two")

  before = slow else return
  after = try quick
  expect before.orders.all(order => not order.is_paired)
  if after.orders.all(order => not order.is_paired) { expect after.orders == before.orders }
}
