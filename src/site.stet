// Groups the hot spots into sites, and lists the jobs that are worth trying at each.
import graph { UnionFind }
import ./cell { quenching_water, soaked }
import ./grid { Column, Direction, column_width_m }
import ./job { Job, Method }
import ./survey { HotSpot, Survey }

// Hot spots that are this close are fought as one, which keeps a ring with no margin clear of other
// sites. A ring with a margin may cross one, so `Site.safe_jobs_at_all_margins` looks for that.
const same_site_m = 10.0

// Percentages of the water that would be enough if all of it soaked in.
const dousing_doses = [100, 150, 200]
const barrier_doses = [75, 150]

// How many columns a fire's area is widened by, since it spreads while a crew is on its way.
pub type Margin = Int where 0 <= it <= 2

pub fn margins(survey: Survey) -> List<Margin> {
  if survey.crew is none { [0] } else { [0, 1, 2] }
}

// How the name of work with this margin ends.
pub fn margin_words(margin: Margin) -> Text {
  if margin == 0 { "" } else { " with a {margin * column_width_m} m margin" }
}

pub data Site { hot_spots: List<HotSpot> }

pub fn group(hot_spots: [HotSpot]) -> List<Site> {
  var sets = UnionFind.new()
  for i, spot in hot_spots {
    for j, other in hot_spots[..i] {
      gap_m =
        (spot.at.position() - other.at.position()).length() - F64(spot.radius_m + other.radius_m)
      if gap_m <= same_site_m { _ = sets.union(i, j) }
    }
  }

  var sites = Map<Int, Site>()
  for i, label in sets.labels(hot_spots.size) {
    sites.get_or_insert(label, Site { hot_spots: [] }).hot_spots.push(hot_spots[i])
  }

  sites.values()
}

pub fn Site.name(self) -> Text { @hot_spots.map(spot => "{spot.name}").join(" + ") }

// The columns of some hot spots and their margin, which smolder in the layers `top_layer..layers`.
type Footprint { name: Text, columns: Set<Column>, top_layer: Int, layers: Size }

fn Footprint.new(site: Site, margin: Margin) -> Footprint {
  var core = Set<Column>(), top_layer = Int.max_value(), layers = 0
  for spot in site.hot_spots {
    core.extend(spot.columns())
    top_layer = min(top_layer, spot.top_layer())
    layers = max(layers, spot.bottom_layer() + 1)
  }

  Footprint {
    name: site.name() + margin_words(margin),
    columns: widen(core, margin),
    top_layer,
    layers,
  }
}

fn Footprint.whole(self) -> Zone {
  Zone { name: "the fire at {@name}", columns: @columns.keys() }
}

// A column is left between the fire and the ring, for the crew to stand clear.
fn Footprint.ring(self) -> Zone {
  ring = widen(@columns, 2).difference(widen(@columns, 1))
  Zone { name: "a ring around {@name}", columns: ring.keys() }
}

fn Footprint.dousing(self, zone: Zone, dose: Int) -> Job {
  zone.job(:soak(liters_to_soak(@layers, @layers - @top_layer) * dose / 100), @layers)
}

// The jobs for the whole site or half of it, even a trench that would cross another site.
// `burned_layers` is how deep the fire gets if it's left alone. No barrier has to go deeper.
pub fn Site.jobs_at_margin(
  self,
  margin: Margin,
  burned_layers: Size,
  digging_m3: Size,
) -> List<Job> {
  fire = Footprint(self, margin)
  var jobs = List<Job>()
  for zone in fire.whole().with_halves() {
    for dose in dousing_doses { jobs.push(fire.dousing(zone, dose)) }
  }

  for zone in fire.ring().with_halves() {
    affordable = min(digging_m3 * 1000 / zone.job(:trench, layers: 1).spoil_liters(), burned_layers)
    depths = [fire.layers, (fire.layers + burned_layers) / 2, affordable, burned_layers]
    for layers in Set.of(depths.filter(depth => depth >= fire.layers).sorted()) {
      jobs.push(zone.job(:trench, layers))
      for dose in barrier_doses {
        jobs.push(zone.job(:soak(liters_to_soak(layers, 0) * dose / 100), layers))
      }
    }
  }

  jobs
}

// Those jobs at every margin, but for any trench that would cross one of the survey's hot spots.
pub fn Site.safe_jobs_at_all_margins(self, survey: Survey, burned_layers: Size) -> List<Job> {
  burning = Set.of(survey.hot_spots.flat_map(spot => spot.columns()))
  margins(survey)
    .flat_map(margin => @jobs_at_margin(margin, burned_layers, survey.digging_m3))
    .filter(job => not (job.method is :trench and job.columns.any(column => burning.has(column))))
}

// For each dose, a job for every hot spot. Each then has its own depth and its own intake, so these
// may be possible where one job for the whole site isn't.
pub fn Site.separate_dousings(self, margin: Margin) -> List<List<Job>> {
  if @hot_spots.size == 1 { return [] }
  fires = @hot_spots.map(spot => Footprint(Site { hot_spots: [spot] }, margin))
  dousing_doses.map(dose => fires.map(fire => fire.dousing(fire.whole(), dose)))
}

fn liters_to_soak(layers: Int, smoldering_layers: Int) -> Int {
  (layers * soaked + smoldering_layers * quenching_water) / 1000
}

fn widen(columns: Set<Column>, reach: Int) -> Set<Column> {
  Set.of(columns.keys().flat_map(column => column.square(reach)))
}

// Some ground, and the words for it in an order.
data Zone { name: Text, columns: List<Column> }

fn Zone.job(self, method: Method, layers: Size) -> Job {
  Job { zone: @name, method, columns: @columns, layers }
}

// The whole zone, and each half of it for a patrol that can't afford the whole.
fn Zone.with_halves(self) -> List<Zone> {
  middle = grid.middle_of(@columns)
  var zones: List<Zone> = [self]
  for side in Direction.all.filter(direction => direction.layers == 0) {
    half = @columns.filter(column => {
      offset = column.position() - middle
      offset.x * F64(side.dx) + offset.y * F64(side.dy) >= 0.0
    })

    if half.size < @columns.size {
      zones.push(Zone { name: "the {side.name} half of {@name}", columns: half })
    }
  }

  zones
}
