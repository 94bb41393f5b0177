// Puts a briefing into words for the terminal.
import unicode
import ./briefing { Briefing }

pub fn write(briefing: Briefing) -> Text { [heading(briefing), fires(briefing)].join("\n") }

fn heading(briefing: Briefing) -> Text {
  request = briefing.request
  """
    {briefing.survey.name}, surveyed on {briefing.survey.date}
    {request.days}-day forecast with no rain, from {request.runs.with_noun("run", "runs")} with seed {request.seed}

    """
}

fn fires(briefing: Briefing) -> Text {
  forecast = briefing.forecast
  var rows = List<List<Text>>()
  for i, spot in briefing.survey.hot_spots {
    status = if forecast.out_day(i) is some(day) {
      "out in every run by {briefing.date_of(day)} (day {day})"
    } else {
      "NOT OUT: still smolders on day {briefing.request.days} in {forecast.runs_alive(i)} of {forecast.runs()} runs"
    }

    rows.push([spot.name, status])
  }

  "FIRES\n" + unicode.format_table(rows, [])
}
