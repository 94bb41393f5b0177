// Joins pieces of hose into lines.
import ./survey { Hoses }

// The shortest line from `least_m` to `most_m` long that whole pieces can make.
pub fn couple(stock: [Hoses], least_m: Int, most_m: Int) -> List<Hoses>? {
  var lines = Map<Int, List<Hoses>>()
  lines[0] = []
  for kind in stock.sorted_by(hoses => -hoses.length_m) {
    without = copy lines
    for start_m, pieces in without {
      for count in 1..=kind.count {
        length_m = start_m + count * kind.length_m

        // A length that was known already is extended in its own turn.
        if length_m > most_m or without.has(length_m) { break }
        lines[length_m] = pieces + [Hoses { ..kind, count }]
      }
    }
  }

  lines.get(try lines.keys().filter(length_m => length_m >= least_m).min())
}
