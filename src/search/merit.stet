// What some work saves and what it takes, by which a search tells better work from worse.
import ../trial { Tactic }

pub data Merit { saved_tonnes: F64 = 0.0, water_liters: Int = 0, spoil_liters: Int = 0 }

pub fn Merit.of(tactic: Tactic) -> Merit {
  Merit {
    saved_tonnes: tactic.saved_tonnes,
    water_liters: tactic.water_liters(),
    spoil_liters: tactic.spoil_liters(),
  }
}

pub fn Merit.plus(self, other: Merit) -> Merit {
  Merit {
    saved_tonnes: @saved_tonnes + other.saved_tonnes,
    water_liters: @water_liters + other.water_liters,
    spoil_liters: @spoil_liters + other.spoil_liters,
  }
}

// A crew's best work saves the most, and then needs the least water, and then the least digging.
pub fn Merit.beats(self, other: Merit) -> Bool {
  if @saved_tonnes != other.saved_tonnes { return @saved_tonnes > other.saved_tonnes }
  (@water_liters, @spoil_liters) < (other.water_liters, other.spoil_liters)
}

test "peat counts before water, and water before digging, and equals don't beat each other" {
  best_first = [(2.0, 9, 9), (1.0, 1, 9), (1.0, 2, 1), (1.0, 2, 2)].map(
    ((saved_tonnes, water_liters, spoil_liters)) => Merit {
      saved_tonnes,
      water_liters,
      spoil_liters,
    }
  )

  (i, j) = (each(0..4), each(0..4))
  expect best_first[i].beats(best_first[j]) == (i < j)
}
