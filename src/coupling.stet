// Joins pieces of hose into lines.
import ./survey { Hoses }

// For each length that can be made, the pieces of one way to make it.
type Lines = Map<Int, List<Hoses>>

fn no_lines() -> Lines {
  var lines = Map<Int, List<Hoses>>()
  lines[0] = []
  lines
}

// The shortest line from `least_m` to `most_m` long that whole pieces can make.
pub fn couple(stock: [Hoses], least_m: Int, most_m: Int) -> List<Hoses>? {
  var lines = no_lines()
  for kind in longest_first(stock) { lines = extended(lines, kind, most_m) }
  lines.get(try lines.keys().filter(length_m => length_m >= least_m).min())
}

fn extended(without: Lines, kind: Hoses, most_m: Int) -> Lines {
  var lines = copy without
  for start_m, pieces in without {
    for count in 1..=kind.count {
      length_m = start_m + count * kind.length_m

      // A length that was known already is extended in its own turn.
      if length_m > most_m or without.has(length_m) { break }
      lines[length_m] = pieces + [Hoses { ..kind, count }]
    }
  }

  lines
}

fn longest_first(stock: [Hoses]) -> List<Hoses> { stock.sorted_by(kind => -kind.length_m) }

pub type TwoLines = (List<Hoses>, List<Hoses>)

// Two lines as long as `usual` that share no piece, if the stock can make them. The first is
// `usual` itself, unless that takes pieces which the second can't do without.
pub fn couple_two(stock: [Hoses], usual: [Hoses]) -> TwoLines? {
  length_m = usual.sum(kind => kind.length_m * kind.count)
  spare = stock.map(kind => Hoses {
    ..kind,
    count: kind.count
      - usual.filter(laid => laid.length_m == kind.length_m).sum(laid => laid.count),
  })

  if couple(spare, length_m, length_m) is some(second) { return (copy usual, second) }

  var sharing = Sharing(stock, length_m)
  (first, second) = try sharing.make(sharing.kinds.size, length_m, length_m)
  (longest_first(first), longest_first(second))
}

// A search through the ways to share each kind of piece between two lines. `lines[n]` is what the
// first n kinds can make, and `dead_ends` has the arguments for which `make` has found nothing.
type Sharing { kinds: List<Hoses>, lines: List<Lines>, dead_ends: Set<(Size, Int, Int)> = Set() }

fn Sharing.new(stock: [Hoses], length_m: Int) -> Sharing {
  usable = stock.filter(kind => kind.count > 0 and kind.length_m <= length_m)
  var unit_m = 0
  for kind in usable { unit_m = unit_m.gcd(kind.length_m) }

  // The search starts from the last kind, so the one that rules out the most goes there. That's the
  // scarcest, and then the odd one out, as 25 m is among multiples of 10 m.
  kinds = usable.sorted_by(
    kind => (-kind.count, usable.count(other => kind.length_m.gcd(other.length_m) == unit_m))
  )

  var lines: List<Lines> = [no_lines()]
  for i, kind in kinds { lines.push(extended(lines[i], kind, 2 * length_m)) }
  Sharing { kinds, lines }
}

// Makes two lines of these lengths from the first `n` kinds.
fn Sharing.make(edit self, n: Size, first_m: Int, second_m: Int) -> TwoLines? {
  if first_m == 0 and second_m == 0 { return ([], []) }
  is_hopeful = @lines[n].has(second_m) and @lines[n].has(first_m + second_m)
  if not is_hopeful or @dead_ends.has((n, first_m, second_m)) { return none }

  kind = @kinds[n - 1]
  for in_first in 0..=min(kind.count, first_m / kind.length_m) {
    first_left_m = first_m - in_first * kind.length_m
    if not @lines[n - 1].has(first_left_m) { continue }

    for in_second in 0..=min(kind.count - in_first, second_m / kind.length_m) {
      second_left_m = second_m - in_second * kind.length_m
      (first, second) = @make(n - 1, first_left_m, second_left_m) else continue
      return (with_pieces(first, kind, in_first), with_pieces(second, kind, in_second))
    }
  }

  @dead_ends.add((n, first_m, second_m))
  none
}

fn with_pieces(line: [Hoses], kind: Hoses, count: Int) -> List<Hoses> {
  if count == 0 { copy line } else { line + [Hoses { ..kind, count }] }
}
