fn lines(s: Count, m: Count, l: Count) -> Lines {
  [
    Line { size: "S", quantity: s },
    Line { size: "M", quantity: m },
    Line { size: "L", quantity: l },
  ]
}

test "spares go to the sizes that people want most" {
  expect spread(1, lines(2, 3, 6)) == lines(0, 0, 1)
  expect spread(2, lines(2, 4, 5)) == lines(0, 1, 1)
  expect spread(6, lines(0, 5, 10)) == lines(0, 2, 4)
}

test "a tie goes to the size that's offered first, and no orders get no spares" {
  expect spread(1, lines(0, 4, 4)) == lines(0, 1, 0)
  expect spread(2, lines(3, 3, 3)) == lines(1, 1, 0)
  expect spread(0, lines(0, 0, 0)) == lines(0, 0, 0)
}

test "spares follow just the sizes that have no surcharge, or else get the first of those" {
  quote = Quote { base_price: 20, surcharges: [prices.Surcharge { size: "S", amount: 2 }] }
  expect suggest(3, lines(9, 1, 2), quote) == lines(0, 1, 2)[1..]
  expect suggest(3, lines(9, 0, 0), quote) == lines(0, 3, 0)[1..]
}

type Quantities = List<Count> where it.size <= 30

fn numbered(quantities: Quantities) -> Lines {
  List.filled_by(quantities.size, at => Line { size: "Size {at}", quantity: quantities[at] })
}

test "every spare gets a size that someone has ordered" (spares: Count, quantities: Quantities) {
  ordered = numbered(quantities)
  suggested = spread(spares, ordered)
  expect total(suggested) == if total(ordered) == 0 { 0 } else { spares }
  for at, line in suggested { expect line.quantity == 0 or ordered[at].quantity > 0 }
}

test "with 30 sizes, all but one can get a spare that's left over" {
  expect spread(59, numbered(List.filled(30, Count(1)))).map(line => Int(line.quantity))
    == List.filled(29, 2) + [1]
}
