// The bill, line by line, and how it's split.
import ../../share/prices { Count, Quote }
import ../../src/runs { ShownRun }
import ./words { money }

pub view BillCard(run: ShownRun) {
  <div class="card stack">
    <h2>"The bill"</h2>
    <Bill quote={run.details.quote} count={run.count} spares={run.spares}/>
  </div>
}

pub view Bill(quote: Quote, count: Count, spares: Count) {
  live price = quote.price_at(count + spares).units
  live fee = quote.setup_fee.units
  live total = quote.bill(count + spares)

  if count == 0 {
    <p class="muted">
      "Nobody has ordered yet."
      if @fee > 0 {
        " The shirts will share {money(@fee, quote)} for setup and shipping."
      }
    </p>
    return
  }
  <dl class="bill">
    <div>
      <dt>"{words.shirts(count)} at {money(@price, quote)}"</dt>
      <dd>{money(@price * count, quote)}</dd>
    </div>
    if spares > 0 {
      <div>
        <dt>"{words.spares(spares)} at {money(@price, quote)}"</dt>
        <dd>{money(@price * spares, quote)}</dd>
      </div>
    }
    if @fee > 0 {
      <div><dt>"Setup and shipping"</dt><dd>{money(@fee, quote)}</dd></div>
    }
    <div><dt>"Total"</dt><dd>{money(@total, quote)}</dd></div>
  </dl>
  <p class="muted">{split_in_words(quote, @total, count)}</p>
}

fn split_in_words(quote: Quote, total: Size, count: Count) -> Text {
  require count > 0

  start = "That's {money(total / count, quote)} for each shirt that was ordered"
  if total % count == 0 {
    "{start}."
  } else {
    "{start}, and {money(1, quote)} more for {total % count} of them."
  }
}
