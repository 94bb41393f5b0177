// Steps a fire through the grid. Only the cells that something has touched are stored, so a run
// costs as much as its fire is large, however wide the survey.
import ./cell { Cell, Exposure, Heat, full_fuel }
import ./grid { Column, Direction, Place }
import ./ground { Ground }
import ./job { Job }
import ./survey { HotSpot }

pub const steps_per_day = 6

// The surface has plenty of air but sheds its heat. Buried peat burns slowly and stays warm, which
// is why a fire can travel under ground that looks cold.
table exposure(layer: Int) -> Exposure {
  0     => Exposure { burn_rate: 9_000, heat_loss: 10_000 }
  1     => Exposure { burn_rate: 7_000, heat_loss: 2_500 }
  2..=3 => Exposure { burn_rate: 5_000, heat_loss: 1_200 }
  else  => Exposure { burn_rate: 3_000, heat_loss: 600 }
}

// A cell smolders for more than a day. A forecast looks once a day, and would miss a faster one.
claim every layer: Int { exposure(layer).burn_rate * steps_per_day < full_fuel }

// The heat that a kilogram of burning peat gives to the neighbor on each side.
table heat_per_kg(direction: Direction) -> Int {
  :north or :east or :south or :west => 2_000
  :up                                => 2_200
  :down                              => 1_500
}

pub type Fire { pub readonly cells: Map<Place, Cell> }
  // Burned peat never becomes fuel again, and no cell is forgotten and then filled in afresh.
  claim every method {
    every place, before in old @cells {
      @cells.get(place) is some(cell) and cell.fuel <= before.fuel and cell.burned >= before.burned
    }
  }
  // A cell must dry before it can ignite.
  claim every method {
    every place, before in old @cells {
      if before.water > 0 { @cells.get(place) is some(cell) and not cell.is_smoldering }
    }
  }
  // No scar is lost, so a fire can always be traced from its hot spot.
  claim every method {
    every place, before in old @cells {
      if before.is_scarred { @cells.get(place) is some(cell) and cell.is_scarred }
    }
  }

pub fn Fire.new(hot_spots: [HotSpot]) -> Fire {
  // Just the cells that the patrol found burning are alight.
  claim every place: Place {
    result.cells.has(place) == any spot in hot_spots { spot.holds(place) }
  }

  claim every _, cell in result.cells { cell.is_smoldering }

  var cells = Map<Place, Cell>()
  for spot in hot_spots {
    for place in spot.places() { cells[place] = Cell.alight() }
  }

  Fire { cells }
}

// The fire on the day of the survey, once these jobs are done.
pub fn Fire.after_work(hot_spots: [HotSpot], jobs: [Job], ground: Ground) -> Fire {
  // Every hot spot leaves its scar, even if it's doused, and nothing else smolders yet.
  claim every place: Place {
    if any spot in hot_spots { spot.holds(place) } {
      result.cells.get(place) is some(cell) and cell.is_scarred
    }
  }

  claim every place, cell in result.cells {
    if cell.is_smoldering {
      any spot in hot_spots { spot.holds(place) }
    }
  }

  var fire = Fire.new(hot_spots)
  for job in jobs { fire.carry_out(job, ground) }
  fire
}

// The fire spreads for a day, and then these jobs are done.
pub fn Fire.a_day_later(take self, jobs: [Job], ground: Ground) -> Fire {
  // Fire's own claims only cover methods that edit it, and this is what a forecast calls.
  claim every place, before in (old self).cells {
    result.cells.get(place) is some(cell)
      and cell.fuel <= before.fuel
      and cell.burned >= before.burned
      and (cell.is_scarred or not before.is_scarred)
  }

  for _ in 0..steps_per_day { @step(ground) }
  for job in jobs { @carry_out(job, ground) }
  self
}

pub fn Fire.carry_out(edit self, job: Job, ground: Ground) {
  // Soaking and digging never light a cell.
  claim every place, cell in @cells {
    if cell.is_smoldering {
      (old @cells).get(place) is some(before) and before.is_smoldering
    }
  }

  for column in job.columns {
    match job.method {
      :soak(liters) =>
        @soak(column, job.layers, ground.milliliters_taken_up(column, liters), ground)
      :trench => @dig(column, job.layers, ground)
    }
  }
}

// Water works from the top down, so too little of it leaves the deepest embers alive.
fn Fire.soak(edit self, column: Column, layers: Int, milliliters: Size, ground: Ground) {
  var left = milliliters
  for layer in 0..layers {
    place = Place { column, layer }
    left = @cells.get_or_insert(place, ground.cell(place)).soak(left)
  }
}

fn Fire.dig(edit self, column: Column, layers: Int, ground: Ground) {
  for layer in 0..layers {
    place = Place { column, layer }
    @cells.get_or_insert(place, ground.cell(place)).dig()
  }
}

// Every cell's gain is worked out before any cell changes, so their order doesn't matter.
pub fn Fire.step(edit self, ground: Ground) {
  // Untouched ground doesn't ignite unless it was dry already.
  claim every place, cell in @cells {
    if cell.is_smoldering and not (old @cells).has(place) { ground.cell(place).water == 0 }
  }

  gains = @heat_gains()
  for place, edit cell in @cells {
    if cell.fuel > 0 { cell.step(gains.get(place) else 0, exposure(place.layer)) }
  }

  for place, gain in gains {
    if @cells.has(place) { continue }
    var cell = ground.cell(place)
    cell.step(gain, exposure(place.layer))
    @cells[place] = cell
  }
}

fn Fire.heat_gains(self) -> Map<Place, Heat> {
  var gains = Map<Place, Heat>()
  for place, cell in @cells {
    if not cell.is_smoldering { continue }
    grams = min(cell.fuel, exposure(place.layer).burn_rate)
    for direction in Direction.all {
      gains.get_or_insert(place.next(direction), 0) += grams * heat_per_kg(direction) / 1000
    }
  }

  gains
}

// Whether peat in any of these columns has ever caught fire, even if it's since been dug out.
pub fn Fire.has_caught_in(self, columns: [Column]) -> Bool {
  claim result == any place, cell in @cells { cell.is_scarred and columns.has(place.column) }

  line = Set.of(columns)
  @cells.any((place, cell) => cell.is_scarred and line.has(place.column))
}

pub fn Fire.burned_grams(self) -> Int {
  var grams = 0
  for _, cell in @cells { grams += cell.burned }
  grams
}
