// One cell of ground, and how it heats, dries and burns.
//
// A cell is a cubic meter, and holds 100 kg of dry peat. So its moisture, as a percentage of its
// dry weight, is also the liters of water in it.

pub const full_fuel = 100_000
pub const saturated = 900_000

pub type Grams = Int where 0 <= it <= full_fuel
pub type Milliliters = Int where 0 <= it <= saturated

// One unit of heat boils off a milliliter of water, which takes about 2.6 kJ.
pub type Heat = Size

const boiling_heat = 5_000
const ignition_heat = 15_000

// Putting a cell out boils off this much water, and hosed peat holds this much before it drains.
pub const quenching_water = 150_000
pub const soaked = 200_000

// What a cell's depth does to it in one step: how much peat the air lets it burn, and how much heat
// it loses.
pub data Exposure { burn_rate: Grams, heat_loss: Heat }

pub type Cell {
  pub readonly fuel: Grams,
  pub readonly burned: Grams = 0,
  pub readonly water: Milliliters = 0,
  pub readonly is_smoldering: Bool = false,
  // Whether fire is in this cell, or ever was.
  pub readonly is_scarred: Bool = false,
  heat: Heat = 0,
}
  claim @fuel + @burned <= full_fuel
  // Only dry peat smolders.
  claim if @is_smoldering { @water == 0 and @fuel > 0 }
  // Fire always leaves a scar, which is how one part of it is traced to another.
  claim if @is_smoldering or @burned > 0 { @is_scarred }
  claim every method {
    if old @is_scarred { @is_scarred }
  }
  // Burned peat never becomes fuel again.
  claim every method { @fuel <= old @fuel and @burned >= old @burned }
  // A cell must dry before it can ignite.
  claim every method {
    if old @water > 0 { not @is_smoldering }
  }

pub fn Cell.peat(water: Milliliters) -> Cell { Cell { fuel: full_fuel, water } }

// Peat that the patrol found burning.
pub fn Cell.alight() -> Cell {
  Cell { fuel: full_fuel, is_smoldering: true, is_scarred: true }
}

// Air, a canal or mineral soil.
pub fn Cell.inert() -> Cell { Cell { fuel: 0 } }

// Advances one step, in which the cell's neighbors give it `gain`.
pub fn Cell.step(edit self, gain: Heat, exposure: Exposure) {
  claim @fuel + @burned == old @fuel + old @burned
  claim if not old @is_smoldering { @burned == old @burned }

  // Peat dries only as far as heat boils its water off.
  claim old @water - @water + @heat <= old @heat + gain

  // A fire doesn't go out by itself while it has fuel.
  claim if old @is_smoldering { @is_smoldering == (@fuel > 0) }

  if @is_smoldering {
    consumed = min(@fuel, exposure.burn_rate)
    @fuel -= consumed
    @burned += consumed
    @is_smoldering = @fuel > 0
    return
  }

  heat = max(@heat + gain - exposure.heat_loss, 0)
  if @water > 0 {
    // Damp peat gets no hotter than boiling. The rest of the heat leaves as steam.
    @heat = min(heat, boiling_heat)
    @water -= min(@water, heat - @heat)
  } else if @fuel > 0 {
    @heat = min(heat, ignition_heat)
    @is_smoldering = heat >= ignition_heat
    if @is_smoldering { @is_scarred = true }
  }
}

// Pours water on the cell, and returns what trickles through it.
pub fn Cell.soak(edit self, milliliters: Size) -> Size {
  claim result + @water <= milliliters + old @water
  claim @water >= old @water
  claim @is_smoldering == (old @is_smoldering and milliliters < quenching_water)

  if @fuel == 0 { return milliliters }
  var left = milliliters
  if @is_smoldering {
    if left < quenching_water { return 0 }
    left -= quenching_water
    @is_smoldering = false
    @heat = boiling_heat
  }

  absorbed = min(left, max(soaked - @water, 0))
  @water += absorbed
  left - absorbed
}

// Takes the peat away.
pub fn Cell.dig(edit self) {
  @fuel = 0
  @water = 0
  @is_smoldering = false
}
