// The bill, line by line, and how it's split.
import ../../share/costs
import ../../share/prices { Count, Quote }
import ../../share/sizes { Line }
import ../../src/runs { ShownRun }
import ./words { before_surcharges, money }

pub view BillCard(run: ShownRun, ordered: [Line]? = none) {
  live quote = run.details.quote

  <div class="card stack">
    <h2>
      if ordered is not none and @quote.has_surcharges() {
        "The whole bill"
      } else {
        "The bill{before_surcharges(@quote)}"
      }
    </h2>
    <Bill quote={@quote} count={run.count} spares={run.spares} ordered={ordered}/>
  </div>
}

// It takes what's been `ordered` in each size to show the whole bill, and only the organizer has
// that.
pub view Bill(quote: Quote, count: Count, spares: Count, ordered: [Line]?) {
  live price = quote.price_at(count + spares).units
  live fee = quote.setup_fee.units
  live shared = quote.bill(count + spares)

  if count == 0 {
    <p class="muted">
      "Nobody has ordered yet."
      if @fee > 0 {
        " The shirts will share {money(@fee, quote)} for setup and shipping."
      }
    </p>
    return
  }
  <dl class="bill">
    <div>
      <dt>"{words.shirts(count)} at {money(@price, quote)}"</dt>
      <dd>{money(@price * count, quote)}</dd>
    </div>
    if spares > 0 {
      <div>
        <dt>"{words.spares(spares)} at {money(@price, quote)}"</dt>
        <dd>{money(@price * spares, quote)}</dd>
      </div>
    }
    if @fee > 0 {
      <div><dt>"Setup and shipping"</dt><dd>{money(@fee, quote)}</dd></div>
    }
    if ordered is some(lines) and quote.has_surcharges() {
      for line in lines if line.quantity > 0 and quote.surcharge(line.size) > 0 {
        extra = quote.surcharge(line.size)
        <div>
          <dt>"{line.quantity} × {line.size} at {money(extra, quote)} extra"</dt>
          <dd>{money(extra * line.quantity, quote)}</dd>
        </div>
      }
      <div>
        <dt>"Whole bill"</dt><dd>{money(@shared + costs.surcharges_on(lines, quote), quote)}</dd>
      </div>
    } else {
      <div><dt>"Total{before_surcharges(quote)}"</dt><dd>{money(@shared, quote)}</dd></div>
    }
  </dl>
  <p class="muted">{split_in_words(quote, @shared, count)}</p>
}

fn split_in_words(quote: Quote, total: Size, count: Count) -> Text {
  require count > 0

  opening = if quote.has_surcharges() { "Before surcharges, that's" } else { "That's" }
  start = "{opening} {money(total / count, quote)} for each shirt that was ordered"
  if total % count == 0 {
    "{start}."
  } else {
    "{start}, and {money(1, quote)} more for {total % count} of them."
  }
}
