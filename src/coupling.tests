type Few = Int where 0 <= it <= 4
type Small = Int where 1 <= it <= 90

test "hoses make the shortest line that trying every mix would" (
  kinds: [(Small, Few); 3],
  least_m: Small,
  most_m: u8,
) {
  stock = kinds.map(((length_m, count)) => Hoses { length_m, count })
  var lengths = List<Int>()
  for a in 0..=stock[0].count {
    for b in 0..=stock[1].count {
      for c in 0..=stock[2].count {
        lengths.push(a * stock[0].length_m + b * stock[1].length_m + c * stock[2].length_m)
      }
    }
  }

  coupled = couple(stock, least_m, most_m).map(line => line.sum(kind => kind.length_m * kind.count))
  expect coupled == lengths.filter(length => least_m <= length <= most_m).min()
}
