test "the cents that are left over go on the first shirts" {
  expect split(1000, [1, 1, 1]) == [334, 333, 333]
  expect split(1003, [1, 3, 1]) == [201, 602, 200]
  expect split(1, [2, 1]) == [1, 0]
  expect split(0, []).is_empty()
}

test "shares add up to the bill, and none rises when it falls" (
  bill: u16,
  saving: u8,
  counts: List<u8>,
) {
  shirts = counts.map(count => Size(Int(count) + 1)) + [1]
  (lower, higher) = (split(bill, shirts), split(Int(bill) + saving, shirts))
  expect lower.sum() == bill
  for at, cents in lower { expect 0 <= cents <= higher[at] }
}
