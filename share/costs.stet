// What a choice of sizes costs, in cents, as the page works it out.
import ./prices { Count, Quote, max_count }
import ./sizes { Line, Lines, max_per_order, total }

pub fn surcharges_on(lines: [Line], quote: Quote) -> Int {
  lines.sum(line => line.quantity * quote.surcharge(line.size))
}

// About what the `wanted` shirts would cost beside `others`, in cents and without spares. Who gets
// the leftover cents depends on orders that a member can't see.
pub fn estimate(wanted: Lines, others: Count, quote: Quote) -> Int? {
  spec shirts = total(wanted)
  claim (result is not none) == (1 <= shirts <= max_per_order and others + shirts <= max_count)

  // `shares.parts_of_bill` has the same bounds, so this is out by no more than a cent a shirt.
  claim if result is some(cents) {
    (bill, all) = (quote.bill(others + shirts), others + shirts)
    shirts * (bill / all) <= cents - surcharges_on(wanted, quote) <= shirts * bill.ceil_div(all)
  }

  own = total(wanted)
  if own == 0 or own > max_per_order { return none }
  count = try Count.of(others + own)
  (quote.bill(count) * own + count / 2) / count + surcharges_on(wanted, quote)
}
