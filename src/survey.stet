// What the patrol measured and what it carries, as it's read from a JSON file.
import json { Json }
import time { Date }
import ./grid { Column, Place, Point, column_width_m, layer_cm, nearest_on_path }

// These ranges are far beyond any real peatland or patrol, and are there to catch slips in typing.
pub type DepthCm = Int where 0 <= it <= 5_000
pub type MoisturePercent = Int where 0 <= it <= 5_000
pub type RadiusM = Int where 0 <= it <= 500
pub type LengthM = Int where 1 <= it <= 10_000
pub type Quantity = Int where 0 <= it <= 1_000_000_000
pub type Flow = Int where 1 <= it <= 1_000_000
pub type StartDay = Int where 0 <= it <= 365
pub type MinutesPerDay = Int where 0 <= it <= 1_440
pub type PumpsAtOnce = Int where 1 <= it <= 2

// Allows for the rounding of floats, where a column lies exactly on a bank.
const rounding_m = 0.001

pub type Name = Text where is_printable(it), "must be one line of text, and not blank"

fn is_printable(name: Str) -> Bool {
  not name.is_blank() and not name.chars.any(c => c < ' ' or c.is_unsafe_to_print())
}

// The longest forecast has to end in a year that can be printed.
pub type SurveyDate = Date where it.year < 9999, "must be before the year 9999"

pub type PeatDepths = List<PeatDepth> where it.size > 0, "needs at least one depth"
pub type MoistureSamples = List<MoistureSample> where it.size > 0, "needs at least one sample"
pub type HotSpots = List<HotSpot> where it.size > 0, "needs at least one hot spot"
pub type CanalPath = List<Point> where it.size >= 2, "needs at least two points"

pub data Survey {
  name: Name,
  date: SurveyDate,
  peat_depths: PeatDepths,
  moisture_samples: MoistureSamples,
  hot_spots: HotSpots,
  canals: List<Canal> = [],
  pumps: List<Pump> = [],
  hoses: List<Hoses> = [],
  digging_m3: Quantity = 0,
  // Without one, all work counts as done at once.
  crew: Crew? = none,
}

Survey is Json { null_is_none = false }

pub data PeatDepth { at: Point, depth_cm: DepthCm }

// `percent` is the water's weight as a share of the dry peat's, so it's often over 100.
pub data MoistureSample { at: Point, depth_cm: DepthCm, percent: MoisturePercent }

// A disc of peat that smolders between two depths.
pub data HotSpot { name: Name, at: Point, radius_m: RadiusM, from_cm: DepthCm, to_cm: DepthCm }
  where from_cm < to_cm, "from_cm must be less than to_cm"

// `water_liters` is how much the patrol can draw from it.
pub data Canal {
  name: Name,
  path: CanalPath,
  width_m: LengthM,
  depth_cm: DepthCm,
  water_liters: Quantity,
}

// `reach_m` is the longest line of hose that it can push water through.
pub data Pump { name: Name, liters_per_minute: Flow, fuel_minutes: Quantity, reach_m: LengthM }

// Pieces of hose of one length.
pub data Hoses { length_m: LengthM, count: Quantity }

// When the work can begin, and how much of it a day holds. Day 0 is the survey's date.
pub data Crew {
  start_day: StartDay,
  pump_minutes_per_day: MinutesPerDay,
  digging_m3_per_day: Quantity,
  pumps_at_once: PumpsAtOnce = 1,
}

pub data Repeated { list: LogLine, value: Text }

Repeated is Shown {
  fn text(self) -> LogLine { "{@list} lists {@value} twice" }
}

pub fn Survey.parse(source: [u8]) -> Survey {
  survey = json.decode_strict<Survey>(source)

  // The report tells these apart by name, and hoses by their length.
  refuse_repeats("hot_spots", survey.hot_spots.map(spot => "{spot.name}"))
  refuse_repeats("canals", survey.canals.map(canal => "{canal.name}"))
  refuse_repeats("pumps", survey.pumps.map(pump => "{pump.name}"))
  refuse_repeats("hoses", survey.hoses.map(hoses => "{hoses.length_m} m"))
  survey
}

fn refuse_repeats(list: LogLine, values: [Text]) {
  var seen = Set<Text>()
  for value in values {
    if seen.has(value) { fail Repeated { list, value } }
    seen.add(value)
  }
}

pub fn Survey.can_pair(self) -> Bool { @crew?.pumps_at_once == 2 }

// Returns none unless the crew can run more.
pub fn Survey.with_one_pump_at_once(self) -> Survey? {
  crew = try @crew
  if crew.pumps_at_once == 1 { return none }
  Survey { ..self, crew: Crew { ..crew, pumps_at_once: 1 } }
}

// A column is 2 m square. It's in the hot spot if it holds the middle, or its own middle is within
// the radius.
pub spec fn HotSpot.covers(self, column: Column) -> Bool {
  east = 2 * column.x - @at.east
  north = 2 * column.y - @at.north
  (0 <= east <= 1 and 0 <= north <= 1) or east * east + north * north <= @radius_m * @radius_m
}

// A layer is 25 cm thick, and counts if any of it lies between the two depths.
pub spec fn HotSpot.holds(self, place: Place) -> Bool {
  @covers(place.column) and 25 * place.layer < @to_cm and @from_cm < 25 * (place.layer + 1)
}

pub fn HotSpot.columns(self) -> List<Column> {
  claim every column: Column { result.has(column) == @covers(column) }

  middle = @at.column()
  prove every column: Column {
    if @covers(column) {
      (column.x - middle.x).abs() <= @radius_m / 2 + 1
        and (column.y - middle.y).abs() <= @radius_m / 2 + 1
    }
  } by {
    legs_are_shorter(2 * column.x - @at.east, 2 * column.y - @at.north, @radius_m)
  }

  middle.square(@radius_m / column_width_m + 1)
    .filter(column => column == middle or @is_within_radius(column))
}

proof fn legs_are_shorter(east: Int, north: Int, radius: Int) {
  require radius >= 0
  claim if east * east + north * north <= radius * radius {
    east.abs() <= radius and north.abs() <= radius
  }
}

fn HotSpot.is_within_radius(self, column: Column) -> Bool {
  east = column.east_m() - @at.east
  north = column.north_m() - @at.north
  east * east + north * north <= @radius_m * @radius_m
}

// A layer that's only partly alight counts as alight.
pub fn HotSpot.top_layer(self) -> Int { @from_cm / layer_cm }
pub fn HotSpot.bottom_layer(self) -> Int { (@to_cm - 1) / layer_cm }

pub fn HotSpot.places(self) -> List<Place> {
  claim every place: Place { result.has(place) == @holds(place) }

  columns = @columns()
  var places = List<Place>()
  for i, column in columns {
    for layer in @top_layer()..@bottom_layer() + 1 {
      invariant every place: Place {
        places.has(place)
          == ((columns[..i].has(place.column) and @top_layer() <= place.layer <= @bottom_layer())
            or (place.column == column and @top_layer() <= place.layer < layer))
      }

      places.push(Place { column, layer })
    }
  }

  places
}

// Even the narrowest canal is a column wide, so that it has no gaps for a fire to slip through.
pub fn Canal.covers(self, column: Column) -> Bool {
  offset = nearest_on_path(@path, column.position()) - column.position()
  offset.length() <= F64(max(@width_m, column_width_m)) / 2.0 + rounding_m
}
