import ./fixtures { canal_at, crew_of, peatland, point, pump, two_at_once }
import ./survey { Pump }

// A patrol that has exactly what `two_soakings_and_a_trench` needs.
fn just_enough() -> Survey {
  Survey {
    ..peatland(80),
    canals: [canal_at(40, water_liters: 2_000)],
    pumps: [pump("P", 200, 20, reach_m: 40)],
    hoses: [Hoses { length_m: 20, count: 2 }],
    digging_m3: 1,
  }
}

fn two_soakings_and_a_trench() -> List<Order> {
  line = Line { canal: 0, intake: point(40, 0), hoses: [Hoses { length_m: 20, count: 2 }] }
  soaking = Order {
    job: Job { zone: "here", method: :soak(1_000), columns: [point(0, 0).column()], layers: 2 },
    pumpings: [Pumping { pump: 0, line, minutes: 10, liters: 1_000 }],
  }

  [soaking, soaking, Order { job: Job { ..soaking.job, method: :trench, layers: 4 }, pumpings: [] }]
}

expect Plan.checked(just_enough(), two_soakings_and_a_trench(), last_day: 1) is not none
expect Plan.checked(peatland(80), [], last_day: 1) is not none

type Shortage = pump | flow | fuel | reach | hose | hose_length | canal | water | digging

test "a plan is refused if the patrol has any less" {
  var survey = just_enough()
  match each(Shortage.all) {
    :pump => survey.pumps.clear()
    :flow => survey.pumps[0].liters_per_minute -= 1
    :fuel => survey.pumps[0].fuel_minutes -= 1
    :reach => survey.pumps[0].reach_m -= 1
    :hose => survey.hoses[0].count -= 1
    :hose_length => survey.hoses[0].length_m = 40
    :canal => survey.canals.clear()
    :water => survey.canals[0].water_liters -= 1
    :digging => survey.digging_m3 -= 1
  }

  expect Plan.checked(survey, two_soakings_and_a_trench(), last_day: 1) is none
}

type Cheat = lists_hoses_twice | draws_from_dry_land | falls_short | brings_too_little

test "a plan is refused if a pumping cheats" {
  var survey = just_enough(), orders = two_soakings_and_a_trench()
  survey.pumps[0].reach_m = 1_000
  edit pumping = orders[1].pumpings[0]
  match each(Cheat.all) {
    :lists_hoses_twice => pumping.line.hoses.push(Hoses { length_m: 20, count: 1 })
    :draws_from_dry_land => pumping.line.intake = point(38, 0)
    :falls_short => pumping.line.intake = point(40, 1)
    :brings_too_little => pumping.liters -= 1
  }

  expect Plan.checked(survey, orders, last_day: 1) is none
}

// The first day holds one soaking and the trench, and the next holds the other soaking.
type Haste = late_start | short_pumping | short_digging | early_finish | past_the_end | no_crew

test "a plan is refused if any day asks for more than the crew can do" {
  var crew = crew_of(2, 10, 1)
  var orders = two_soakings_and_a_trench(), last_day = 3
  for i, day in [3, 2, 2] { orders[i].job.finish_day = day }
  expect Plan.checked(Survey { ..just_enough(), crew }, orders, last_day) is not none

  haste = each(Haste.all)
  match haste {
    :late_start => crew.start_day += 1
    :short_pumping => crew.pump_minutes_per_day -= 1
    :short_digging => crew.digging_m3_per_day -= 1
    :early_finish => orders[0].job.finish_day -= 1
    :past_the_end => last_day -= 1
    :no_crew => {}
  }

  survey = Survey { ..just_enough(), crew: if haste is :no_crew { none } else { crew } }
  expect Plan.checked(survey, orders, last_day) is none
}

type Strain = one_at_once | no_crew | same_pump | shared_hose | third_pump | short_day | not_paired

test "a pair takes its longer time once, and needs a crew, two pumps and hose for both lines" {
  var crew = two_at_once(0, 6)
  var survey = just_enough(), order = two_soakings_and_a_trench()[0]
  survey.pumps = ["P", "Q", "R"].map(name => Pump { ..survey.pumps[0], name }).list()
  survey.hoses[0].count = 4
  line = copy order.pumpings[0].line
  order.is_paired = true
  order.pumpings = [
    Pumping { pump: 0, line, minutes: 4, liters: 400 },
    Pumping { pump: 1, line, minutes: 6, liters: 600 },
  ]

  if each(false, true) { order.pumpings.reverse() }
  expect Plan.checked(Survey { ..survey, crew }, [order], last_day: 0) is not none

  strain = each(Strain.all)
  match strain {
    :one_at_once => crew.pumps_at_once = 1
    :no_crew => {}
    :same_pump => order.pumpings[1].pump = order.pumpings[0].pump
    :shared_hose => survey.hoses[0].count -= 1
    :third_pump => {
      (survey.hoses[0].count, crew.pump_minutes_per_day) = (6, 100)
      order.pumpings[0].liters -= 1
      order.pumpings.push(Pumping { pump: 2, line, minutes: 1, liters: 1 })
    }
    :short_day => crew.pump_minutes_per_day -= 1
    :not_paired => order.is_paired = false
  }

  survey.crew = if strain is :no_crew { none } else { crew }
  expect Plan.checked(survey, [order], last_day: 0) is none
}
