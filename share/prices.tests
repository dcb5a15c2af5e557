// $20 each, $16 from 12 shirts and $12.50 from 24, with $25 for setting up.
const quote = Quote {
  base_price: 20,
  breaks: [Break { quantity: 12, price: 16 }, Break { quantity: 24, price: 12.50 }],
  setup_fee: 25,
}

test "every shirt gets cheaper exactly at a break" {
  expect [1, 11, 12, 23, 24, 500].map(count => quote.price_at(count).units)
    == [2000, 2000, 1600, 1600, 1250, 1250]
  expect [0, 1, 11, 12, 24].map(count => quote.bill(count)) == [0, 4500, 24_500, 21_700, 32_500]
}

test "the next break is the first that hasn't been reached" {
  expect quote.next_break(11)?.quantity == 12
  expect quote.next_break(12)?.quantity == 24
  expect quote.next_break(24) is none
}

test "the distance to the next break counts down to one" {
  expect quote.next_drop(0) == Drop { more: 12, price: 16 }
  expect quote.next_drop(11) == Drop { more: 1, price: 16 }
  expect quote.next_drop(12) == Drop { more: 12, price: 12.50 }
  expect quote.next_drop(24) is none
}

test "the largest quote is billed exactly, and spares never pass the limit" {
  last = Break { quantity: max_count, price: 0.01 }
  largest = Quote { base_price: 100_000, breaks: [last], setup_fee: 100_000 }
  expect largest.bill(99_999) == 1_000_000_000_000 and largest.bill(max_count) == 10_100_000
  expect largest.best_spares(1) == 99_999 and largest.best_spares(max_count) == 0
  expect not largest.is_lowered_by(1, max_count)
}

test "spares are suggested just below a break" {
  expect [0, 9, 10, 11, 12, 18, 19, 23, 24].map(count => quote.best_spares(count))
    == [0, 0, 2, 1, 0, 0, 5, 1, 0]
}

test "spares that leave the bill as it is aren't suggested" {
  tied = Quote { base_price: 10, breaks: [Break { quantity: 10, price: 8 }] }
  expect tied.best_spares(8) == 0 and tied.best_spares(9) == 1
}

test "spares skip a break for a cheaper one, but not for an equal one" {
  ten = Break { quantity: 10, price: 8 }
  expect Quote { base_price: 10, breaks: [ten, Break { quantity: 20, price: 3.99 }] }.best_spares(9)
    == 11
  expect Quote { base_price: 10, breaks: [ten, Break { quantity: 20, price: 4 }] }.best_spares(9)
    == 1
}

test "each break needs more shirts and a lower price than the one before" {
  ten = Break { quantity: 10, price: 8 }
  expect are_in_order(10, []) and are_in_order(10, [ten, Break { quantity: 11, price: 7.99 }])
  expect not are_in_order(8, [ten])
  expect not are_in_order(10, [ten, Break { quantity: 10, price: 7 }])
  expect not are_in_order(10, [ten, Break { quantity: 11, price: 8 }])
}
