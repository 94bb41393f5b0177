// One guess at the unburned ground. It agrees with every measurement, and strays further from their
// average the further it is from the nearest.
import ./cell { Cell, Milliliters, full_fuel, saturated }
import ./grid { Column, Place, layer_cm }
import ./noise { Noise }
import ./survey { Survey }

// This far from every measurement, the ground varies fully: by up to these shares either way.
const unmeasured_m = 15.0
const depth_variation = 0.35
const moisture_variation = 0.55

// Peat is much more alike along a layer than across them, so a layer counts as this far.
const layer_distance_m = 12.0

// Where no sample says otherwise, each layer is this many times as wet as the one above.
const wetter_per_layer = 1.15

// Dry peat is cracked and sheds water, so as little as this share of what's poured may soak in.
const least_uptake = 0.5

type Pattern = depth | moisture | cracks

pub data Ground { survey: read Survey, noise: Noise }

// Each run of a forecast has its own ground.
pub fn Ground.new(survey: Survey, noise: Noise, run: Int) -> Ground {
  Ground { survey, noise: noise.fork(run) }
}

pub fn Ground.cell(self, place: Place) -> Cell {
  if @has_peat(place) { Cell.peat(@water(place)) } else { Cell.inert() }
}

pub fn Ground.milliliters_taken_up(self, column: Column, liters_poured: Size) -> Size {
  share = least_uptake + (1.0 - least_uptake) * @pattern(:cracks).rough(column).abs()
  (F64(liters_poured) * 1000.0 * share).to_int() else panic("no canal holds that much")
}

// A cell that's partly peat counts as peat, since a fire could get through it.
fn Ground.has_peat(self, place: Place) -> Bool {
  top_cm = place.layer * layer_cm
  if top_cm < 0 or F64(top_cm) >= @peat_depth_cm(place.column) { return false }
  not @survey.canals.any(
    canal => top_cm + layer_cm <= canal.depth_cm and canal.covers(place.column)
  )
}

fn Ground.peat_depth_cm(self, column: Column) -> F64 {
  var estimate = Estimate {}
  for probe in @survey.peat_depths {
    estimate.add(F64(probe.depth_cm), squared_meters(column, probe.at.column()))
  }

  var depth_cm = estimate.varied(depth_variation * @pattern(:depth).smooth(column))
  if estimate.is_measured() { return depth_cm }

  // A hot spot or a sample shows that there's peat down to it, as far around as no probe is nearer.
  // Otherwise shallow probes elsewhere could wall a fire in with mineral soil, and call it out.
  probe_m = estimate.nearest_squared.sqrt()
  for spot in @survey.hot_spots {
    if column.meters_to(spot.at) - F64(spot.radius_m) <= probe_m {
      depth_cm = max(depth_cm, F64(spot.to_cm))
    }
  }

  for sample in @survey.moisture_samples {
    if column.meters_to(sample.at) <= probe_m { depth_cm = max(depth_cm, F64(sample.depth_cm + 1)) }
  }

  depth_cm
}

fn Ground.water(self, place: Place) -> Milliliters {
  var estimate = Estimate {}
  for sample in @survey.moisture_samples {
    layers_down = place.layer - sample.depth_cm / layer_cm
    distance = squared_meters(place.column, sample.at.column())
      + (F64(layers_down) * layer_distance_m).powi(2)
    estimate.add(F64(sample.percent) * wetter_per_layer.powi(layers_down), distance)
  }

  // Half of the variation runs through the whole column, and half is the layer's own.
  pattern = @pattern(:moisture)
  variation = (pattern.smooth(place.column) + pattern.fork(place.layer).smooth(place.column)) / 2.0
  percent = estimate.varied(moisture_variation * variation)

  // Peat holds no more than its pores do.
  (percent * F64(full_fuel / 100)).round().to_int_clamped(0, saturated)
}

fn Ground.pattern(self, pattern: Pattern) -> Noise { @noise.fork(Int(pattern)) }

fn squared_meters(a: Column, b: Column) -> F64 {
  offset = a.position() - b.position()
  offset.dot(offset)
}

// An average of measurements that's weighted by their distance. Any that were made on the very spot
// overrule the rest.
type Estimate { total: F64 = 0.0, weight: F64 = 0.0, nearest_squared: F64 = F64.infinity() }

fn Estimate.is_measured(self) -> Bool { @nearest_squared == 0.0 }

fn Estimate.add(edit self, value: F64, distance_squared: F64) {
  is_on_the_spot = distance_squared == 0.0
  if @is_measured() and not is_on_the_spot { return }
  if is_on_the_spot and not @is_measured() { self = Estimate {} }

  weight = if is_on_the_spot { 1.0 } else { 1.0 / distance_squared.powi(2) }
  @total += value * weight
  @weight += weight
  @nearest_squared = min(@nearest_squared, distance_squared)
}

fn Estimate.varied(self, variation: F64) -> F64 {
  doubt = min(@nearest_squared.sqrt() / unmeasured_m, 1.0)
  @total / @weight * (1.0 + doubt * variation)
}
