// The printer's prices, the bill that they give, and the spares that would lower it. Amounts that
// are worked out are Ints, in cents.
import ./sizes { SizeName }

pub type Money = Decimal(2)

// These limits are far above any real quote, and keep every bill well inside an Int.
pub const max_count = 100_000

pub type Price = Money where 0 < it <= 100_000, "Enter a price from 0.01 to 100,000."
pub type Fee = Money where 0 <= it <= 100_000, "Enter an amount from 0 to 100,000."
pub type Count = Int where 0 <= it <= max_count, "Enter a number of shirts."
pub type Threshold = Int where 2 <= it <= max_count, "Enter a quantity from 2 to 100,000."

pub table Currency | code: Str {
  usd              | "USD"
  eur              | "EUR"
  gbp              | "GBP"
  cad              | "CAD"
  aud              | "AUD"
  nzd              | "NZD"
  chf              | "CHF"
}

// From `quantity` shirts on, every shirt costs `price`.
pub data Break { quantity: Threshold, price: Price }

pub const max_breaks = 10

pub type Breaks = List<Break> where it.size <= max_breaks, "Enter up to 10 price breaks."

// What each shirt of this size costs on top of the price, at every break. A form may leave it
// blank.
pub data Surcharge { key size: SizeName, amount: Fee? = none }

pub type Surcharges = List<Surcharge> where it.size <= 30

pub data Quote {
  currency: Currency = :usd,
  base_price: Price,
  breaks: Breaks = [],
  setup_fee: Fee = 0,  // Paid once, for screens and shipping.
  surcharges: Surcharges = [],
} where are_in_order(base_price, breaks), "Each break needs more shirts and a lower price."

pub fn are_in_order(base_price: Price, breaks: [Break]) -> Bool {
  claim result == every later in 0..breaks.size {
    breaks[later].price < base_price and every earlier in 0..later {
      breaks[later].quantity > breaks[earlier].quantity
        and breaks[later].price < breaks[earlier].price
    }
  }

  for at, next in breaks {
    is_step_down = breaks[..at].all(it => it.quantity < next.quantity and it.price > next.price)
    if not is_step_down or next.price >= base_price { return false }
  }

  true
}

// What the printer asks for each of `count` shirts.
pub fn Quote.price_at(self, count: Count) -> Price {
  // It's the lowest price that `count` has earned.
  claim result == @base_price or any it in @breaks { it.quantity <= count and it.price == result }
  claim result <= @base_price
  claim every it in @breaks {
    if it.quantity <= count { result <= it.price }
  }

  @breaks.last_where(it => it.quantity <= count)?.price else @base_price
}

pub fn Quote.surcharge(self, size: Str) -> Size {
  // It's the amount that was entered for this size, and for no other.
  claim if every it in @surcharges { it.size != size } {
    result == 0
  } else {
    any it in @surcharges { it.size == size and result == (it.amount?.units else 0) }
  }

  @surcharges.first_where(it => it.size == size)?.amount?.units else 0
}

pub fn Quote.has_surcharges(self) -> Bool { @surcharges.any(it => @surcharge(it.size) > 0) }

pub fn Quote.next_break(self, count: Count) -> Break? {
  // It's the nearest of the printer's breaks that `count` hasn't reached.
  claim (result is none) == every it in @breaks { it.quantity <= count }
  claim if result is some(next) { @breaks.has(next) and next.quantity > count }
  claim every it in @breaks {
    if result is some(next) and it.quantity > count { next.quantity <= it.quantity }
  }

  @breaks.first_where(it => it.quantity > count)
}

// With `more` shirts, every shirt would cost `price`.
pub data Drop { more: Count, price: Price }

// The distance to the next break, as members are told it.
pub fn Quote.next_drop(self, count: Count) -> Drop? {
  // Members who find that many more shirts get the price that they were promised, and it's lower.
  claim if result is some(drop) {
    count + drop.more <= max_count
      and @price_at(count + drop.more) == drop.price
      and drop.price < @price_at(count)
  }

  // No fewer would change the price, and if there's no drop, no number would.
  claim every other: Count {
    is_short = if result is some(drop) { other < count + drop.more } else { true }
    if other >= count and is_short { @price_at(other) == @price_at(count) }
  }

  next = try @next_break(count)
  Drop { more: next.quantity - count, price: next.price }
}

// The bill before surcharges, which is the part that everyone shares.
pub fn Quote.bill(self, count: Count) -> Size {
  // With no shirts there's nothing to pay, and no shirt is ever free.
  claim (result == 0) == (count == 0)
  claim if count > 0 { result >= @setup_fee.units + count }

  // The fee is paid once, and all the shirts have one price, which the count has earned.
  spec for_shirts = result - @setup_fee.units
  claim if count > 0 {
    for_shirts == @base_price.units * count or any it in @breaks {
      it.quantity <= count and for_shirts == it.price.units * count
    }
  }

  // The club never misses a discount.
  claim for_shirts <= @base_price.units * count
  claim every it in @breaks {
    if it.quantity <= count { for_shirts <= it.price.units * count }
  }

  if count == 0 { 0 } else { @setup_fee.units + @price_at(count).units * count }
}

// Whether adding `spares` to `count` shirts makes the bill strictly lower.
pub fn Quote.is_lowered_by(self, count: Count, spares: Size) -> Bool {
  Count.of(count + spares) is some(padded) and @bill(padded) < @bill(count)
}

// How many spares to add to `count` shirts. Between two breaks each shirt adds to the bill, so only
// the breaks themselves are worth trying.
pub fn Quote.best_spares(self, count: Count) -> Count {
  claim count + result <= max_count

  // Spares are suggested only when they make the bill strictly lower.
  claim if result > 0 { @bill(count + result) < @bill(count) }

  // The closing accepts what's suggested.
  claim if result > 0 { @is_lowered_by(count, result) }

  // No quantity is cheaper, and none that's smaller is as cheap.
  claim every other: Count {
    if other >= count { @bill(count + result) <= @bill(other) }
  }

  claim every other: Count {
    if count <= other < count + result { @bill(count + result) < @bill(other) }
  }

  var best: Count = count
  for at, next in @breaks {
    invariant best >= count and not @is_better(count, best)
    invariant every tried in @breaks[..at] {
      if tried.quantity > count { not @is_better(tried.quantity, best) }
    }

    if next.quantity > count and @is_better(next.quantity, best) { best = next.quantity }
  }

  prove every other: Count {
    if other >= count { not @is_better(other, best) }
  } by {
    only_breaks_matter(self, count, best, other)
  }

  best - count
}

// Whether `count` shirts cost less than `other`, or are fewer for the same money.
fn Quote.is_better(self, count: Count, other: Count) -> Bool {
  @bill(count) < @bill(other) or (@bill(count) == @bill(other) and count < other)
}

// Any quantity costs at least as much as the last break that it has reached.
proof fn only_breaks_matter(quote: Quote, count: Count, best: Count, other: Count) {
  require not quote.is_better(count, best)
  require every tried in quote.breaks {
    if tried.quantity > count { not quote.is_better(tried.quantity, best) }
  }

  claim if other >= count { not quote.is_better(other, best) }

  if other < count { return }
  reached = quote.breaks.last_where(it => it.quantity <= other)?.quantity else 0
  start: Count = max(count, reached)
  prove quote.price_at(start) == quote.price_at(other)
  prove quote.bill(start) <= quote.bill(other)
}
