// The four plans that are compared, by the kinds of work that each may use.
import ./trial { Tactic }

// From the least work to the most.
pub table Approach | title: Str        | may_soak: Bool | may_trench: Bool {
  watch            | "Watch only"      | false          | false
  soak             | "Soak"            | true           | false
  trench           | "Trench"          | false          | true
  both             | "Soak and trench" | true           | true
}

pub fn Approach.allows(self, tactic: Tactic) -> Bool {
  (@may_soak or tactic.water_liters() == 0) and (@may_trench or tactic.spoil_liters() == 0)
}
