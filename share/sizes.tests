fn lines(s: Count, m: Count, l: Count) -> Lines {
  [
    Line { size: "S", quantity: s },
    Line { size: "M", quantity: m },
    Line { size: "L", quantity: l },
  ]
}

test "spares go to the sizes that people want most" {
  expect spread(1, lines(2, 3, 6)) == lines(0, 0, 1)
  expect spread(2, lines(2, 4, 5)) == lines(0, 1, 1)
  expect spread(6, lines(0, 5, 10)) == lines(0, 2, 4)
}

test "every spare gets a size that someone has ordered" (spares: u16, s: u8, m: u8, l: u8) {
  ordered = lines(s, m, Int(l) + 1)
  suggested = spread(spares, ordered)
  expect total(suggested) == spares
  for at, line in suggested { expect line.quantity == 0 or ordered[at].quantity > 0 }
}

test "a size can't be offered twice" {
  expect are_distinct(["S", "XS"]) and not are_distinct(["XL", "M", "xl "])
}
