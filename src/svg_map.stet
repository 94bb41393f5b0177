// Draws a sheet to print or to send: the chosen plan's map, and a small one for every plan.
import markup
import ./briefing { Assessment, Briefing }
import ./captions { Area, Leader, Pin }
import ./grid { Bounds, Column, Position, column_width_m }
import ./recheck { Recheck }
import ./survey { HotSpot, Survey }

const sheet_width = 1000
const margin = 64
const map_width = sheet_width - 2 * margin
const map_height = 560
const small_gap = 16

const ground_color = "#f3efe2"
const buried_color = "#5b4636"
const breakout_color = "#f4511e"
const canal_color = "#8fbfe0"
const soaked_color = "#1565c0"
const trench_color = "#111111"

// A map's size in pixels, and the ground that it shows.
type Frame { width: Int, height: Int, middle: Position, pixels_per_m: F64 }

fn Frame.new(bounds: Bounds, width: Int, height: Int) -> Frame {
  corners = [Column { x: bounds.west, y: bounds.south }, Column { x: bounds.east, y: bounds.north }]
  pixels_per_column = min(F64(width) / F64(bounds.width()), F64(height) / F64(bounds.height()))
  Frame {
    width,
    height,
    middle: grid.middle_of(corners),
    pixels_per_m: pixels_per_column / F64(column_width_m),
  }
}

fn Frame.pixels(self, meters: F64) -> F64 { (meters * @pixels_per_m * 8.0).round() / 8.0 }
fn Frame.x(self, east: F64) -> F64 { F64(@width / 2) + @pixels(east - @middle.x) }
fn Frame.y(self, north: F64) -> F64 { F64(@height / 2) - @pixels(north - @middle.y) }
fn Frame.at(self, position: Position) -> (F64, F64) { (@x(position.x), @y(position.y)) }

pub fn draw(briefing: Briefing) -> Text uses nothing {
  survey = briefing.survey
  bounds = extent(briefing)
  frame = Frame(bounds, map_width, map_height)
  sheet: Html = """
    <svg xmlns="http://www.w3.org/2000/svg" viewBox="0 0 {sheet_width} {map_height + 390}" font-family="sans-serif" font-size="13">
    <rect width="100%" height="100%" fill="white"/>
    <text x="{margin}" y="40" font-size="22" font-weight="bold">{survey.name}: {briefing.chosen().approach.title}</text>
    <text x="{margin}" y="62">From {survey.date} to {briefing.date_of(briefing.request.days)}, with no rain. A stronger color is likelier. The grid is in meters, and north is up.</text>
    <g transform="translate({margin} 80)">
    {terrain(frame, survey, briefing.chosen())}
    {grid_lines(frame)}
    {hot_spots(frame, survey)}
    {pins(frame, briefing.rechecks(), survey.hot_spots)}
    </g>
    <g transform="translate({margin} {map_height + 116})">{legend()}</g>
    <g transform="translate({margin} {map_height + 180})">{comparison(briefing, bounds)}</g>
    </svg>

    """
  sheet.xml()
}

// Every plan's map shows the same ground, so that they can be compared by eye.
fn extent(briefing: Briefing) -> Bounds {
  var columns = List<Column>()
  for assessment in briefing.assessments {
    columns.extend(assessment.forecast.histories.keys())
    for job in assessment.plan.jobs() { columns.extend(job.columns) }
  }

  Bounds.around(columns, margin: 5)
}

fn terrain(frame: Frame, survey: Survey, assessment: Assessment) -> Html {
  var shapes = List<Html>()
  for canal in survey.canals {
    points =
      canal.path.map(point => frame.at(point.position())).map(((x, y)) => "{x},{y}").join(" ")
    width = max(frame.pixels(F64(canal.width_m)), 1.0)
    shapes.push(
      "<polyline points='{points}' fill='none' stroke='{canal_color}' stroke-width='{width}' stroke-linejoin='round'/>\n"
    )
  }

  var cells = List<Html>()
  for job in assessment.plan.jobs() {
    color = if job.method is :trench { trench_color } else { soaked_color }
    for column in job.columns { cells.push(square(frame, column, color, 1.0)) }
  }

  runs = F64(assessment.forecast.runs())
  worked = Set.of(assessment.plan.jobs().flat_map(job => job.columns))
  for column, histories in assessment.forecast.histories {
    breakouts = histories.count(history => history.is_breakout())
    if not worked.has(column) {
      cells.push(square(frame, column, buried_color, 0.1 + 0.5 * F64(histories.size) / runs))
    }

    if breakouts > 0 {
      cells.push(square(frame, column, breakout_color, 0.2 + 0.7 * F64(breakouts) / runs))
    }
  }

  """
    <svg width="{frame.width}" height="{frame.height}">
    <rect width="100%" height="100%" fill="{ground_color}"/>
    {shapes}<g shape-rendering="crispEdges">{cells}</g>
    </svg>
    """
}

// A column stays visible however much ground the map covers.
fn square(frame: Frame, column: Column, color: Str, opacity: F64) -> Html {
  half_m = F64(column_width_m) / 2.0
  middle = column.position()
  left = frame.x(middle.x - half_m)
  top = frame.y(middle.y + half_m)
  width = max(frame.x(middle.x + half_m) - left, 1.0)
  height = max(frame.y(middle.y - half_m) - top, 1.0)
  "<rect x='{left}' y='{top}' width='{width}' height='{height}' fill='{color}' opacity='{opacity.to_fixed(2)}'/>\n"
}

fn grid_lines(frame: Frame) -> List<Html> {
  var lines = List<Html>()
  for east in frame.ticks(frame.middle.x, frame.width) {
    x = frame.x(east)
    lines.push("<path d='M{x} 0v{frame.height}' stroke='black' opacity='0.1'/>")
    lines.push(
      "<text x='{x}' y='{frame.height + 16}' text-anchor='middle' font-size='11'>{east}</text>\n"
    )
  }

  for north in frame.ticks(frame.middle.y, frame.height) {
    y = frame.y(north)
    lines.push("<path d='M0 {y}h{frame.width}' stroke='black' opacity='0.1'/>")
    lines.push("<text x='-6' y='{y + 4.0}' text-anchor='end' font-size='11'>{north}</text>\n")
  }

  lines
}

// Round numbers of meters along one side of the map, with room for a label between them.
fn Frame.ticks(self, middle_m: F64, side_pixels: Int) -> List<F64> {
  least_m = 70.0 / @pixels_per_m
  decade = F64(10).pow(least_m.log10().floor())
  step_m = [2.0, 5.0].map(factor => factor * decade).first_where(step => step >= least_m)
    else (10.0 * decade)
  half_m = F64(side_pixels) / 2.0 / @pixels_per_m

  var ticks = List<F64>(), tick = ((middle_m - half_m) / step_m).floor() * step_m + step_m
  while tick < middle_m + half_m {
    ticks.push(tick)
    tick += step_m
  }

  ticks
}

fn hot_spots(frame: Frame, survey: Survey) -> List<Html> {
  var shapes = List<Html>()
  for spot in survey.hot_spots {
    (x, y) = frame.at(spot.at.position())
    radius = frame.radius_of(spot)
    shapes.push(
      "<circle cx='{x}' cy='{y}' r='{radius}' fill='none' stroke='#ffd600' stroke-width='2.5'/>"
    )
    shapes.push(label(x, frame.name_area(spot).y + 5.0, spot.name, size: 15))
  }

  shapes
}

fn Frame.radius_of(self, spot: HotSpot) -> F64 { max(@pixels(F64(spot.radius_m)), 4.0) }

fn Frame.name_area(self, spot: HotSpot) -> Area {
  (x, y) = @at(spot.at.position())
  Area {
    x,
    y: y - @radius_of(spot) - 17.0,
    width: 10.0 * F64(spot.name.char_count()),
    height: 16.0,
  }
}

// A pin has the numbers of its rows in the report's list of spots to check again.
fn pins(frame: Frame, rechecks: [Recheck], spots: [HotSpot]) -> List<Html> {
  var numbers = Map<Column, List<Int>>()
  for i, recheck in rechecks { numbers.get_or_insert(recheck.column, []).push(i + 1) }

  placed = numbers.map((column, listed) => {
    (x, y) = frame.at(column.position())
    Pin { x, y, numbers: listed }
  })

  names = spots.map(spot => frame.name_area(spot))
  arranged = captions.arrange(placed, names, F64(frame.width), F64(frame.height))

  var shapes = List<Html>()
  for caption in arranged {
    Leader { x1, y1, x2, y2 } = caption.leader else continue
    shapes.push("<line x1='{x1}' y1='{y1}' x2='{x2}' y2='{y2}' stroke='black' stroke-width='0.5'/>")
  }

  for pin in placed {
    shapes.push(
      "<circle cx='{pin.x}' cy='{pin.y}' r='4' fill='white' stroke='black' stroke-width='2'/>"
    )
  }

  for caption in arranged {
    shapes.push(label(caption.area.x, caption.area.y + 4.0, caption.text(), size: 11))
  }

  left_off = rechecks.size - arranged.sum(caption => caption.numbers.size)
  if left_off > 0 {
    count = left_off.with_noun("number is", "numbers are")
    shapes.push(
      "<text y='{frame.height + 72}'>{count} left off for lack of room. The report lists every spot to check again.</text>"
    )
  }

  shapes
}

fn label(x: F64, y: F64, text: Str, size: Int) -> Html {
  """
    <text x="{x}" y="{y}" text-anchor="middle" font-size="{size}" font-weight="bold"
      stroke="white" stroke-width="3" stroke-linejoin="round" paint-order="stroke">{text}</text>
    """
}

fn legend() -> List<Html> {
  keys = [
    (buried_color, "buried fire"),
    (breakout_color, "breakout"),
    (soaked_color, "soaked"),
    (trench_color, "trench"),
    (canal_color, "canal"),
  ]
  var entries = List<Html>()
  for i, (color, meaning) in keys {
    entries.push("<rect x='{i * 115}' width='14' height='14' fill='{color}'/>")
    entries.push("<text x='{i * 115 + 20}' y='12'>{meaning}</text>\n")
  }

  entries.push("""
    <circle cx="582" cy="7" r="7" fill="none" stroke="#ffd600" stroke-width="2.5"/>
    <text x="595" y="12">hot spot</text>
    <circle cx="697" cy="7" r="4" fill="white" stroke="black" stroke-width="2"/>
    <text x="710" y="12">check again (see report)</text>
    """)
  entries
}

fn comparison(briefing: Briefing, bounds: Bounds) -> List<Html> {
  pitch = (map_width + small_gap) / briefing.assessments.size
  frame = Frame(bounds, pitch - small_gap, 150)
  var panels = List<Html>()
  for i, assessment in briefing.assessments {
    marker = if assessment.approach == briefing.best() { " (best)" } else { "" }
    panels.push("""
      <g transform="translate({i * pitch} 0)">
      <text y="-8" font-weight="bold">{assessment.approach.title}{marker}</text>
      {terrain(frame, briefing.survey, assessment)}
      <text y="{frame.height + 18}">{assessment.forecast.mean_tonnes().to_fixed(1)} t of peat burned</text>
      </g>
      """)
  }

  panels
}
