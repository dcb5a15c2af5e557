// Phrases that several screens use.
import locale
import ../../share/prices { Quote }
import ../../share/sizes
import ../../src/roster { Buyer }
import ../../src/runs { ShownRun, ShownShirt }

pub fn money(cents: Int, quote: Quote) -> Text { locale.money_minor(cents, quote.currency.code) }

pub fn shirts(count: Int) -> Text { count.with_noun("shirt", "shirts") }

pub fn spares(count: Int) -> Text { count.with_noun("spare", "spares") }

// Such as "2XL +$2.00".
pub fn size_label(size: Str, quote: Quote) -> Text {
  extra = quote.surcharge(size)
  if extra == 0 { size } else { "{size} +{money(extra, quote)}" }
}

// Goes after a price or a bill that leaves them out.
pub fn before_surcharges(quote: Quote) -> Str {
  if quote.has_surcharges() { " before surcharges" } else { "" }
}

// Such as "S, 2 × L".
pub fn size_list(run: ShownRun, chosen: [ShownShirt]) -> Text {
  lines = sizes.tally(run.details.sizes, chosen.map(shirt => shirt.size))
  wanted = lines.filter(line => line.quantity > 0)
  wanted
    .map(line => if line.quantity == 1 { "{line.size}" } else { "{line.quantity} × {line.size}" })
    .join(", ")
}

// How far off the next break is, or how things ended.
pub fn progress(run: ShownRun) -> Text {
  (quote, count) = (run.details.quote, run.count)
  if run.spares > 0 {
    saving = quote.bill(count) - quote.bill(count + run.spares)
    return "Adding {spares(run.spares)} saved the club {money(saving, quote)}."
  }

  if run.stage is not :open { return "The order has closed, so this price is final." }
  drop = quote.next_drop(count) else return "That's the printer's lowest price."
  "{drop.more} more and every shirt drops to {money(drop.price.units, quote)}{before_surcharges(quote)}."
}

// Two members may have the same name.
pub fn who(buyer: Buyer) -> Text {
  if buyer.email is some(email) { "{buyer.name} ({email})" } else { buyer.name }
}
