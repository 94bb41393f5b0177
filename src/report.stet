// Puts a briefing into words for the terminal.
import unicode
import ./briefing { Assessment, Briefing }
import ./grid { Bounds, Column, column_area_m2, column_width_m }
import ./job { trench_width_cm }
import ./plan { Order, Pumping }
import ./site { Site, margin_words }
import ./survey { Survey }
import ./text_map
import ./trial { Tactic, Trial, worthwhile_tonnes }

pub fn write(briefing: Briefing) -> Text uses nothing {
  [
    heading(briefing),
    comparison(briefing),
    water_ranking(briefing),
    orders(briefing),
    fires(briefing),
    text_map.draw(briefing),
    rechecks(briefing),
  ].join("\n")
}

fn heading(briefing: Briefing) -> Text {
  request = briefing.request
  """
    {briefing.survey.name}, surveyed on {briefing.survey.date}
    {request.days}-day forecast with no rain, from {request.runs.with_noun("run", "runs")} with seed {request.seed}

    """
}

fn comparison(briefing: Briefing) -> Text {
  var rows: List<List<Text>> = [
    ["Plan", "Water", "Digging", "Peat burned", "Worst run", "Breakouts", "Fires out"],
  ]
  has_crew = briefing.survey.crew is not none
  if has_crew { rows[0].push("Done") }
  for assessment in briefing.assessments {
    forecast = assessment.forecast
    marker = if assessment.approach == briefing.best() { " (best)" } else { "" }
    var row: List<Text> = [
      "{assessment.approach.title}{marker}",
      liters(assessment.plan.water_liters()),
      cubic_meters(assessment.plan.spoil_liters()),
      tonnes(forecast.mean_tonnes()),
      tonnes(forecast.worst_tonnes()),
      "{forecast.mean_breakout_m2().ceil()} m²",
      fires_out(briefing, assessment),
    ]
    if has_crew {
      row.push(assessment.plan.done_day().map(day => "day {day}") else "-")
    }

    rows.push(row)
  }

  "PLANS COMPARED\n"
    + unicode.format_table(rows, [:left, :right, :right, :right, :right, :right, :right, :right])
}

fn fires_out(briefing: Briefing, assessment: Assessment) -> Text {
  proved require any known in briefing.assessments { identical(known, assessment) }

  // The count is never more than the fires that are out on the last day.
  spec hot_spots = briefing.survey.hot_spots
  claim any count: Int {
    result == "{count} of {hot_spots.size}"
      and count <= range_list(0, hot_spots.size)
        .count(i => briefing.is_out_from(briefing.request.days, hot_spots[i], assessment))
  }

  forecast = assessment.forecast
  prove every i in 0..hot_spots.size {
    if forecast.calls_out(i) {
      briefing.is_out_from(briefing.request.days, hot_spots[i], assessment)
    }
  }

  out = forecast.fires_out()
  "{out} of {briefing.survey.hot_spots.size}"
}

fn water_ranking(briefing: Briefing) -> Text {
  var rows: List<List<Text>> = [
    ["Site", "At stake", "Saves", "Water", "Per 1,000 L", "Best soaking"],
  ]
  for trial in briefing.trials.sorted_by(ranked => -tonnes_per_kiloliter(ranked)) {
    var row: List<Text> = [trial.site.name(), tonnes(trial.untreated_tonnes)]
    if trial.best_soaking() is some(soaking) {
      row.extend([
        tonnes(soaking.saved_tonnes),
        liters(soaking.water_liters()),
        tonnes(tonnes_per_kiloliter(trial)),
        soaking_name(trial.site, soaking),
      ])
    } else {
      row.grow_by(3, "-")
      row.push(why_no_soaking(briefing.survey, trial))
    }

    rows.push(row)
  }

  "WHERE WATER DOES THE MOST GOOD, from trials of each site alone\n"
    + unicode.format_table(rows, [:left, :right, :right, :right, :right])
}

fn soaking_name(site: Site, soaking: Tactic) -> Text {
  if soaking.jobs is [only] { return only.job.zone }
  margin = margin_words(soaking.dousing_margin)
  if soaking.doused.size == site.hot_spots.size { return "each hot spot in turn{margin}" }
  names = soaking.doused.map(spot => "{site.hot_spots[spot].name}")
  "{names.join(" + ")} in turn{margin}"
}

// A prompt, full dousing saves all that's at stake. So if that's worth having, something fell
// short.
fn why_no_soaking(survey: Survey, trial: Trial) -> Str {
  if trial.untreated_tonnes < worthwhile_tonnes { return "too little burns in this forecast" }
  if not trial.is_in_reach { return "no hose line covers it" }
  if survey.crew is none {
    "too little water, fuel or hose"
  } else {
    "too little water, fuel, hose or time"
  }
}

fn tonnes_per_kiloliter(trial: Trial) -> F64 {
  soaking = trial.best_soaking() else return 0.0
  soaking.tonnes_per_kiloliter()
}

fn orders(briefing: Briefing) -> Text {
  chosen = briefing.chosen()
  crew = briefing.survey.crew
  var text = "ORDERS FOR {briefing.date_of(crew?.start_day else 0)}: {chosen.approach.title}\n"
  if chosen.plan.orders.is_empty() { text.add("No soaking or digging.\n") }
  for i, order in chosen.plan.orders {
    text.add("{i + 1}. {instruction(order)}\n   Lies {extent(order.job.columns)}.\n")
    if crew is not none {
      day = order.job.finish_day
      text.add("   Finish on {briefing.date_of(day)} (day {day}).\n")
    }

    text.add(trench_warning(briefing, i))
    for pumping in order.pumpings { text.add(pumping_lines(briefing.survey, pumping)) }
    if order.is_paired {
      text.add("   Start both together, and allow {order.pump_minutes()} min.\n")
    }
  }

  if chosen.plan.orders.any(order => order.is_paired) {
    text.add("Run one pump at a time, unless an order says otherwise.\n")
  } else if chosen.plan.orders.sum(order => order.pumpings.size) > 1 {
    text.add("Run one pump at a time, since the lines share hoses.\n")
  }

  text
}

fn trench_warning(briefing: Briefing, index: Size) -> Text {
  require index < briefing.chosen().plan.orders.size

  // A trench has a warning just if fire gets to its line first in some run, and it says how many.
  spec jobs = briefing.chosen().jobs()
  spec overrun = briefing.request.ensemble(briefing.survey)
    .runs_overrun(jobs[index], briefing.survey.hot_spots, jobs)
  claim result.is_empty() == (overrun == 0)
  claim result.is_empty() or any count: Int {
    count == overrun and result.starts_with("   Fire reaches this line first in {count} of ")
  }

  runs = briefing.chosen().forecast.runs_overrun[index]
  if runs == 0 { return "" }
  "   Fire reaches this line first in {runs} of {briefing.request.runs} runs. Probe before you dig.\n"
}

fn instruction(order: Order) -> Text {
  job = order.job
  match job.method {
    :soak(_) => "Soak {job.zone}: {liters(job.water_liters())} over {job.columns.size * column_area_m2} m², down to {job.depth_cm()} cm."
    :trench => "Trench {job.zone}: {job.length_m()} m long, {trench_width_cm} cm wide and {job.depth_cm()} cm deep."
  }
}

fn extent(columns: [Column]) -> Text {
  bounds = Bounds.around(columns)
  "from east {bounds.west * column_width_m} to {bounds.east * column_width_m}, "
    + "and north {bounds.south * column_width_m} to {bounds.north * column_width_m}"
}

fn pumping_lines(survey: Survey, pumping: Pumping) -> Text {
  line = pumping.line
  hoses = line.hoses.map(kind => "{kind.count} x {kind.length_m} m").join(" + ")
  "   {survey.pumps[pumping.pump].name}: {liters(pumping.liters)} in {pumping.minutes} min, through {hoses} of hose\n"
    + "     from {survey.canals[line.canal].name} at east {line.intake.east}, north {line.intake.north}.\n"
}

fn fires(briefing: Briefing) -> Text {
  rows = List.filled_by(briefing.survey.hot_spots.size, spot => fire_row(briefing, spot))
  "FIRES, if those orders are carried out\n" + unicode.format_table(rows, [])
}

fn fire_row(briefing: Briefing, index: Size) -> List<Text> {
  require index < briefing.survey.hot_spots.size

  // A fire is never called out while any connected buried cell still smolders.
  spec hot_spot = briefing.survey.hot_spots[index]
  claim result.size == 2 and result[0] == hot_spot.name
  claim result[1].starts_with("NOT OUT") or any day: Int {
    briefing.is_out_from(day, hot_spot, briefing.chosen())
      and result[1] == "out in every run by {briefing.date_of(day)} (day {day})"
  }

  forecast = briefing.chosen().forecast
  status = if forecast.out_day(index) is some(day) {
    "out in every run by {briefing.date_of(day)} (day {day})"
  } else {
    "NOT OUT: still smolders on day {briefing.request.days} in {forecast.runs_alive(index)} of {forecast.runs()} runs"
  }

  [briefing.survey.hot_spots[index].name, status]
}

fn rechecks(briefing: Briefing) -> Text {
  var rows: List<List<Text>> = [["No.", "Date", "Near", "East", "North", "Runs", "What to do"]]
  for i, recheck in briefing.rechecks() {
    rows.push([
      "{i + 1}",
      "{briefing.date_of(recheck.day)}",
      briefing.survey.hot_spots[recheck.hot_spot].name,
      "{recheck.column.east_m()}",
      "{recheck.column.north_m()}",
      "{recheck.runs} of {briefing.request.runs}",
      match recheck.concern {
        :embers(depth_cm) => "probe to {depth_cm} cm for embers"
        :breakout => "look for a new breakout"
        :should_be_cold(depth_cm) => "probe to {depth_cm} cm to be sure it's cold"
      },
    ])
  }

  "SPOTS TO CHECK AGAIN\n"
    + unicode.format_table(rows, [:right, :left, :left, :right, :right, :right])
    + "This is a forecast. Only probing on the ground can show that a fire is out.\n"
}

fn liters(amount: Int) -> Text { "{amount.with_commas()} L" }
fn tonnes(amount: F64) -> Text { "{amount.to_fixed(1)} t" }
fn cubic_meters(spoil_liters: Int) -> Text { "{(F64(spoil_liters) / 1000.0).to_fixed(1)} m³" }
