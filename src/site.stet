// Groups the hot spots into sites, and lists the jobs that are worth trying at each.
import graph { UnionFind }
import ./cell { quenching_water, soaked }
import ./grid { Column, Direction, column_width_m }
import ./job { Job }
import ./survey { HotSpot, Survey }

// Hot spots that are this close are fought as one, so a ring never cuts through a hot spot.
const same_site_m = 10.0

// Percentages of the water that would be enough if all of it soaked in.
const dousing_doses = [100, 150, 200]
const barrier_doses = [75, 150]

// How many columns a fire's area is widened by, since it spreads while a crew is on its way.
pub type Margin = Int where 0 <= it <= 2

pub fn margins(survey: Survey) -> List<Margin> {
  if survey.crew is none { [0] } else { [0, 1, 2] }
}

// How the name of work with this margin ends.
pub fn margin_words(margin: Margin) -> Text {
  if margin == 0 { "" } else { " with a {margin * column_width_m} m margin" }
}

pub data Site { hot_spots: List<HotSpot> }

pub fn group(hot_spots: [HotSpot]) -> List<Site> {
  var sets = UnionFind.new()
  for i, spot in hot_spots {
    for j, other in hot_spots[..i] {
      gap_m =
        (spot.at.position() - other.at.position()).length() - F64(spot.radius_m + other.radius_m)
      if gap_m <= same_site_m { _ = sets.union(i, j) }
    }
  }

  var sites = Map<Int, Site>()
  for i, label in sets.labels(hot_spots.size) {
    sites.get_or_insert(label, Site { hot_spots: [] }).hot_spots.push(hot_spots[i])
  }

  sites.values()
}

pub fn Site.name(self) -> Text { @hot_spots.map(spot => "{spot.name}").join(" + ") }

// `burned_layers` is how deep the fire gets if it's left alone. No barrier has to go deeper.
pub fn Site.jobs(self, burned_layers: Size, digging_m3: Size, margin: Margin = 0) -> List<Job> {
  var core = Set<Column>(), top = Int.max_value(), hot_layers = 0
  for spot in @hot_spots {
    core.extend(spot.columns())
    top = min(top, spot.top_layer())
    hot_layers = max(hot_layers, spot.bottom_layer() + 1)
  }

  area = widen(core, margin)
  name = @name() + margin_words(margin)
  var jobs = List<Job>()
  for (zone, columns) in zones(area.keys(), "the fire at {name}") {
    for dose in dousing_doses {
      liters = liters_to_soak(hot_layers, hot_layers - top) * dose / 100
      jobs.push(Job { zone, method: :soak(liters), columns, layers: hot_layers })
    }
  }

  // A column is left between the fire and the ring, for the crew to stand clear.
  ring = widen(area, 2).difference(widen(area, 1))
  for (zone, columns) in zones(ring.keys(), "a ring around {name}") {
    one_layer = Job { zone, method: :trench, columns, layers: 1 }
    affordable = min(digging_m3 * 1000 / one_layer.spoil_liters(), burned_layers)
    depths = [hot_layers, (hot_layers + burned_layers) / 2, affordable, burned_layers]
    for layers in Set.of(depths.filter(depth => depth >= hot_layers).sorted()) {
      jobs.push(Job { ..one_layer, layers })
      for dose in barrier_doses {
        liters = liters_to_soak(layers, 0) * dose / 100
        jobs.push(Job { zone, method: :soak(liters), columns, layers })
      }
    }
  }

  jobs
}

// The jobs at every margin, but for any trench that would cross one of the survey's hot spots.
pub fn Site.jobs_to_try(self, survey: Survey, burned_layers: Size) -> List<Job> {
  burning = Set.of(survey.hot_spots.flat_map(spot => spot.columns()))
  margins(survey)
    .flat_map(margin => @jobs(burned_layers, survey.digging_m3, margin))
    .filter(job => not (job.method is :trench and job.columns.any(column => burning.has(column))))
}

// For each dose, a job for every hot spot. Each then has its own depth and its own intake, so these
// may be possible where one job for the whole site isn't.
pub fn Site.separate_dousings(self, margin: Margin) -> List<List<Job>> {
  if @hot_spots.size == 1 { return [] }
  dousing_doses.map(dose => @hot_spots.map(spot => {
    layers = spot.bottom_layer() + 1
    liters = liters_to_soak(layers, layers - spot.top_layer()) * dose / 100
    zone = "the fire at {spot.name}{margin_words(margin)}"
    columns = widen(Set.of(spot.columns()), margin).keys()
    Job { zone, method: :soak(liters), columns, layers }
  }))
}

fn liters_to_soak(layers: Int, smoldering_layers: Int) -> Int {
  (layers * soaked + smoldering_layers * quenching_water) / 1000
}

fn widen(columns: Set<Column>, reach: Int) -> Set<Column> {
  Set.of(columns.keys().flat_map(column => column.square(reach)))
}

// The whole area, and each half of it for a patrol that can't afford the whole.
fn zones(columns: [Column], name: Str) -> List<(Text, List<Column>)> {
  middle = grid.middle_of(columns)
  var found: List<(Text, List<Column>)> = [("{name}", copy columns)]
  for side in Direction.all.filter(direction => direction.layers == 0) {
    half = columns.filter(column => {
      offset = column.position() - middle
      offset.x * F64(side.dx) + offset.y * F64(side.dy) >= 0.0
    })

    if half.size < columns.size { found.push(("the {side.name} half of {name}", half)) }
  }

  found
}
