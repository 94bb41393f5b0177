type Few = Int where 0 <= it <= 4
type Small = Int where 1 <= it <= 90

test "hoses make the shortest line that trying every mix would" (
  kinds: [(Small, Few); 3],
  least_m: Small,
  most_m: u8,
) {
  stock = kinds.map(((length_m, count)) => Hoses { length_m, count })
  var lengths = List<Int>()
  for a in 0..=stock[0].count {
    for b in 0..=stock[1].count {
      for c in 0..=stock[2].count {
        lengths.push(a * stock[0].length_m + b * stock[1].length_m + c * stock[2].length_m)
      }
    }
  }

  coupled = couple(stock, least_m, most_m).map(line => line.sum(kind => kind.length_m * kind.count))
  expect coupled == lengths.filter(length => least_m <= length <= most_m).min()
}

// From pairs of a count and a length.
fn hoses(kinds: [(Int, Int)]) -> List<Hoses> {
  kinds.map(((count, length_m)) => Hoses { length_m, count })
}

fn two_of(length_m: Int, kinds: [(Int, Int)]) -> Text {
  stock = hoses(kinds)
  usual = couple(stock, length_m, length_m) else return "no line"
  (first, second) = couple_two(stock, usual) else return "one line"
  "{in_words(first)}, and {in_words(second)}"
}

fn in_words(line: [Hoses]) -> Text {
  line.map(kind => "{kind.count} x {kind.length_m}").join(" + ")
}

test "a second line is made from the pieces that the first leaves" {
  expect two_of(40, [(4, 20)]) == "2 x 20, and 2 x 20"
  expect two_of(40, [(2, 20), (1, 40)]) == "1 x 40, and 2 x 20"
  expect two_of(40, [(3, 20), (1, 30), (1, 50)]) == "one line"
}

test "the usual line is given up if it leaves no second" {
  stock = [(3, 15), (2, 10), (2, 20)]
  expect couple(hoses(stock), 45, 45) == hoses([(3, 15)])
  expect two_of(45, stock) == "1 x 20 + 1 x 15 + 1 x 10, and 1 x 20 + 1 x 15 + 1 x 10"
}

test "the longest line is soon found to have no twin, however many pieces there are" {
  count = each(3_000, 1_000_000_000)
  expect two_of(9_999, [(count, 2), (count, 4), (count, 6), (1, 15)]) == "one line"
}

test "so is a line that needs the one odd piece among many lengths" {
  even = List.filled_by(149, i => (1, 2 * i + 2))
  expect two_of(3_001, each([(1, 7)] + even, even + [(1, 7)])) == "one line"
}

// How many pieces of each kind there are in every line that the stock can make, by its length.
fn every_mix(stock: [Hoses]) -> Map<Int, List<List<Int>>> {
  var mixes: List<List<Int>> = [[]]
  for kind in stock {
    mixes = mixes.flat_map(mix => List.filled_by(kind.count + 1, count => mix + [count]))
  }

  var by_length = Map<Int, List<List<Int>>>()
  for mix in mixes {
    length_m = List.filled_by(mix.size, i => mix[i] * stock[i].length_m).sum()
    by_length.get_or_insert(length_m, []).push(mix)
  }

  by_length
}

fn mix_of(line: [Hoses], stock: [Hoses]) -> List<Int> {
  stock.map(kind => line.sum(laid => if laid.length_m == kind.length_m { laid.count } else { 0 }))
}

fn both_fit(first: [Int], second: [Int], stock: [Hoses]) -> Bool {
  every i, kind in stock { first[i] + second[i] <= kind.count }
}

test "two lines are found just when trying every two mixes would find them" (
  kinds: [(Few, Few); 4],
) {
  var stock = List<Hoses>(), piece_m = 0
  for (count, longer_by) in kinds {
    piece_m += 1 + longer_by
    stock.push(Hoses { length_m: piece_m, count })
  }

  for length_m, mixes in every_mix(stock) {
    usual = try couple(stock, length_m, length_m)
    found = couple_two(stock, usual)
    expect (found is not none) == mixes.any(a => mixes.any(b => both_fit(a, b, stock)))

    (first, second) = found else continue
    expect both_fit(mix_of(first, stock), mix_of(second, stock), stock)
    for line in [first, second] {
      expect line.sum(kind => kind.length_m * kind.count) == length_m
      expect line.all(kind => kind.count > 0) and line == longest_first(line)
    }

    expect (first == usual) == mixes.any(other => both_fit(mix_of(usual, stock), other, stock))
  }
}
