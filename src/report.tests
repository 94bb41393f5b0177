import ./briefing { Request }
import ./fixtures { buried_spot, crew_of, equipped_patrol, point }
import ./replay { Replay }
import ./survey { Crew, HotSpot }

type Percent = Int where 60 <= it <= 260
type East = Int where 0 <= it <= 16
type Depth = Int where 0 <= it <= 60
type Deep = Int where 0 <= it <= 200
type Few = Int where 1 <= it <= 3
type Minutes = Int where 0 <= it <= 60
type Liters = Int where 0 <= it <= 9_000

// Two fires that may meet, in peat that may be too wet for them, with water for one, both or
// neither.
data Scene { seed: u64, percent: Percent, east: East, from_cm: Depth, liters: Liters }

const days = 8
const runs = 3

fn briefing_of(scene: Scene, crew: Crew?) -> Briefing {
  var survey = Survey { ..equipped_patrol(scene.liters, 10), crew }
  survey.moisture_samples[0].percent = scene.percent
  survey.hot_spots.push(HotSpot {
    ..buried_spot("B", 0),
    at: point(scene.east, 1),
    radius_m: 1,
    from_cm: scene.from_cm,
    to_cm: scene.from_cm + 20,
  })

  Briefing.new(survey, Request { days, runs, seed: scene.seed })
}

fn replay_of(briefing: Briefing, assessment: Assessment) -> Replay {
  Replay(briefing.request.ensemble(briefing.survey), assessment.plan.jobs())
}

// The lines below a heading, each with its words one space apart.
fn section(report: Str, heading: Str) -> List<Text> {
  part = report.split_text("\n\n").first_where(each_part => each_part.starts_with(heading))
    else panic("the report has this heading")
  part.lines()[1..].map(line => line.words().list().join(" "))
}

fn date(day: Int) -> Str {
  [
    "2026-09-28", "2026-09-29", "2026-09-30", "2026-10-01", "2026-10-02", "2026-10-03",
    "2026-10-04", "2026-10-05", "2026-10-06",
  ][day]
}

fn expect_comparison(briefing: Briefing, rows: [Text]) {
  for i, assessment in briefing.assessments {
    replay = replay_of(briefing, assessment)
    burned = replay.burned_tonnes()
    out = briefing.survey.hot_spots.count(spot => replay.runs_alive(spot, days) == 0)
    last_day = assessment.plan.jobs().map(job => job.finish_day).max()
    done = if briefing.survey.crew is none {
      ""
    } else {
      last_day.map(day => " day {day}") else " -"
    }

    row = rows[i + 1].strip_suffix(done) else panic("a row ends with its last day")
    [.., mean, "t", worst, "t", area, "m²", count, "of", "2"] =
      row.words().list() else panic("a row has its columns")

    expect rows[i + 1].starts_with(assessment.approach.title)
    expect mean.to_float() is some(shown) and (shown - burned.sum() / F64(runs)).abs() < 0.0501
    expect worst.to_float() is some(shown)
      and burned.max() is some(most)
      and (shown - most).abs() < 0.0501
    expect area.to_int() == (4 * replay.breakouts()).ceil_div(runs)
    expect count.to_int() == out
  }
}

fn expected_status(replay: Replay, spot: HotSpot) -> Text {
  alive = List.filled_by(days + 1, day => replay.runs_alive(spot, day))
  if alive[days] > 0 {
    return "NOT OUT: still smolders on day 8 in {alive[days]} of 3 runs"
  }

  day = alive.find_last_where(count => count > 0).map(last => last + 1) else 0
  "out in every run by {date(day)} (day {day})"
}

fn expect_recheck(replay: Replay, row: Str) {
  [_, printed_date, _, east, north, count, "of", "3", ..] =
    row.words().list() else panic("a row has its columns")
  (last_visit, day) = [(0, 3), (3, 7), (7, 8)].first_where(visit => date(visit.1) == printed_date)
    else panic("it's a day for a visit")
  (some(east_m), some(north_m)) = (east.to_int(), north.to_int()) else panic("they're numbers")
  column = point(east_m, north_m).column()
  with_embers = replay.runs_with_embers(column, day)
  if row.ends_with("look for a new breakout") {
    expect count.to_int() == replay.runs_with_breakout(column, last_visit, day)
  } else if with_embers > 0 {
    expect replay.burning_depth_cm(column) is some(depth_cm)
      and row.ends_with(" {with_embers} of 3 probe to {depth_cm} cm for embers")
  } else {
    [.., "probe", "to", depth, "cm", "to", "be", "sure", "it's", "cold"] =
      row.words().list() else panic("it's a probe of cold ground")
    expect count == "0"
    expect depth.to_int() is some(depth_cm) and depth_cm >= (replay.burning_depth_cm(column) else 0)
  }
}

// Returns the number of runs in which fire is there first, for each trench in the orders.
fn expect_warnings(briefing: Briefing) -> List<Int> {
  replay = replay_of(briefing, briefing.chosen())
  lines = section(write(briefing), "ORDERS FOR")
  var counts = List<Int>()
  for i, job in briefing.chosen().plan.jobs() {
    if job.method is not :trench { continue }
    count = replay.runs_caught(job.columns, job.finish_day)
    counts.push(count)
    if count == 0 { continue }

    at = lines.find_where(line => line.starts_with("{i + 1}. Trench")) else panic("it's listed")
    expect lines[at + 2].starts_with("Finish on")
    expect lines.get(at + 3)
      == "Fire reaches this line first in {count} of 3 runs. Probe before you dig."
  }

  expect lines.count(line => line.contains("Fire reaches")) == counts.count(count => count > 0)
  counts
}

fn expect_true_report(scene: Scene, crew: Crew? = none) -> Text {
  briefing = briefing_of(scene, crew)
  report = write(briefing)
  expect_comparison(briefing, section(report, "PLANS COMPARED"))

  replay = replay_of(briefing, briefing.chosen())
  expect section(report, "FIRES")
    == briefing.survey.hot_spots.map(spot => "{spot.name} {expected_status(replay, spot)}")

  _ = expect_warnings(briefing)

  rows = section(report, "SPOTS TO CHECK AGAIN")
  expect rows.size >= 8
  for row in rows[1..rows.size - 1] { expect_recheck(replay, row) }
  report
}

test "the report's numbers and words agree with the cells of every run" (scene: Scene) {
  set_time_limit(120s)
  _ = expect_true_report(scene)
}

test "they still agree when the work takes days" (
  scene: Scene,
  start: Few,
  minutes: Minutes,
  digging: Few,
) {
  set_time_limit(120s)
  _ = expect_true_report(scene, crew_of(start - 1, minutes, 3 * digging))
}

// There's water for one fire at most, and digging for both. Either may reach the other's trench.
fn trenches_for(scene: Scene, crew: Crew?) -> Briefing {
  var survey = Survey { ..equipped_patrol(scene.liters / 3, 60), crew }
  survey.moisture_samples[0].percent = scene.percent / 2 + 20
  survey.hot_spots.push(HotSpot {
    ..buried_spot("B", 14 + scene.east / 2),
    radius_m: 1,
    from_cm: scene.from_cm,
    to_cm: scene.from_cm + 20,
  })

  Briefing.new(survey, Request { days, runs, seed: scene.seed, approach: :both })
}

test "a trench has a warning just when fire has been under its line by its finishing day" (
  scene: Scene,
  start: Few,
  digging: Few,
) {
  set_time_limit(120s)
  _ = expect_warnings(trenches_for(scene, crew_of(2 * start - 2, 60, 5 * digging)))
}

test "fire may reach a trench first in every run, in some or in none" {
  set_time_limit(120s)
  scene = Scene { seed: 1, percent: 120, east: 8, from_cm: 30, liters: 0 }
  counts = [0, 2].map(start => expect_warnings(trenches_for(scene, crew_of(start, 0, 10))))
  expect counts == [[0, 2], [3, 3]]
  expect expect_warnings(trenches_for(scene, none)) == [0, 0]
}

test "a fire that dies in some runs is reported with the number in which it doesn't" {
  report = expect_true_report(Scene { seed: 1, percent: 155, east: 16, from_cm: 30, liters: 0 })
  expect section(report, "FIRES") == [
    "A out in every run by 2026-10-02 (day 4)",
    "B NOT OUT: still smolders on day 8 in 1 of 3 runs",
  ]
}

test "equipment is never blamed when it would douse the whole fire" (
  seed: u64,
  percent: Percent,
  from_cm: Deep,
  radius_m: Few,
  forecast_days: Few,
) {
  var survey = equipped_patrol(100_000, 0)
  survey.moisture_samples[0].percent = percent
  survey.hot_spots = [HotSpot { name: "A", at: point(0, 0), radius_m, from_cm, to_cm: from_cm + 1 }]
  briefing = Briefing.new(survey, Request { days: forecast_days, runs: 1, seed })
  [_, row] = section(write(briefing), "WHERE WATER") else panic("there's one site")
  expect not row.contains("hose")
  expect row.ends_with("the fire at A") == (briefing.chosen().plan.orders.size > 0)
}

// The hose reaches 80 m east of the origin, so some of these sites get no soaking.
test "sites are listed by the peat that they save per liter, and those with no soaking last" (
  seed: u64,
  sites: [(Bool, Few, Deep); 4],
) {
  set_time_limit(120s)
  var survey = equipped_patrol(100_000, 0)
  survey.hot_spots = List.filled_by(4, i => {
    (is_far, radius_m, from_cm) = sites[i]
    HotSpot {
      name: "S{i}",
      at: point(if is_far { 200 } else { 0 }, 30 * i),
      radius_m,
      from_cm,
      to_cm: from_cm + 1,
    }
  })

  briefing = Briefing.new(survey, Request { days: 3, runs: 1, seed })
  names = section(write(briefing), "WHERE WATER")[1..].map(row => "{row.cut(' ').0}")
  expect names.sorted() == ["S0", "S1", "S2", "S3"]

  tonnes_per_liter = names.map(name => {
    trial = briefing.trials.first_where(each_trial => each_trial.site.name() == name)
      else panic("each row is a site")
    soaking = trial.best_soaking() else return -1.0
    soaking.saved_tonnes / F64(soaking.water_liters())
  })

  // The margin is for the rounding of two that tie.
  for i in 1..4 {
    expect tonnes_per_liter[i] <= tonnes_per_liter[i - 1] + 1e-15
  }
}
