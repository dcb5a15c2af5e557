// Phrases that several screens use.
import locale
import ../../share/prices { Count, Quote }

pub fn money(cents: Int, quote: Quote) -> Text { locale.money_minor(cents, quote.currency.code) }

pub fn shirts(count: Int) -> Text { count.with_noun("shirt", "shirts") }

pub fn spares(count: Int) -> Text { count.with_noun("spare", "spares") }

pub fn distance_to_break(quote: Quote, count: Count) -> Text {
  next = quote.next_break(count) else return "That's the printer's lowest price."
  "{next.quantity - count} more and every shirt drops to {money(next.price.units, quote)}."
}
