test "a size can't be offered twice" {
  expect are_distinct(["S", "XS"]) and not are_distinct(["XL", "M", "xl "])
}
