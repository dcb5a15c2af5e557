// The current price, how far off the next break is, and whether spares would help.
import icons
import ../../share/details { Details }
import ../../share/prices { Count, Price, Quote }
import ../../src/runs { ShownRun }
import ./advice { Advice }
import ./words { before_surcharges, money }

pub view PriceCard(run: ShownRun) {
  live quote = run.details.quote

  <div class="card stack price-card">
    <dl class="figures">
      <div>
        <dt>"Price per shirt{before_surcharges(@quote)}"</dt>
        <dd class="price">{money(@quote.price_at(run.count + run.spares).units, @quote)}</dd>
      </div>
      <div><dt>"Ordered"</dt><dd class="count">{words.shirts(run.count)}</dd></div>
    </dl>
    <p class="distance">{words.progress(run)}</p>
    <Ladder details={run.details} count={run.count + run.spares}/>
    if run.stage is :open and run.count > 0 { <SparesAdvice quote={@quote} count={run.count}/> }
  </div>
}

// One price, and the quantities that it's for. The last step has no `next`.
data Step { start: Int, next: Int?, price: Price }

fn steps(quote: Quote) -> List<Step> {
  starts: List<Count> = [Count(1)] + quote.breaks.map(it => Count(it.quantity))
  starts.map(start => Step {
    start,
    next: quote.next_break(start)?.quantity,
    price: quote.price_at(start),
  })
}

fn Step.label(self) -> Text {
  last = (@next else return "{@start}+") - 1
  if last == @start { "{last}" } else { "{@start}–{last}" }
}

// How far `count` has come from this step's start to the next one's.
fn Step.percent_done(self, count: Int) -> Int {
  if count < @start { return 0 }
  next = @next else return 100
  min(100, (count - @start + 1) * 100 / (next - @start + 1))
}

pub view Ladder(details: Details, count: Count) {
  live quote = details.quote
  live surcharged = details.sizes.filter(size => @quote.surcharge(size) > 0)

  <ol class="ladder" aria-label="Price breaks">
    for step in steps(@quote) key step.start {
      <li aria-current={if step.price == @quote.price_at(count) { "step" }}>
        <div class="bar"><div style.width="{step.percent_done(count)}%"></div></div>
        <strong>{money(step.price.units, @quote)}</strong>
        <small>{step.label()}</small>
      </li>
    }
  </ol>
  if not @surcharged.is_empty() {
    <p class="surcharges muted">
      "These prices are before surcharges: "
      "{@surcharged.map(size => words.size_label(size, @quote)).join(", ")}."
    </p>
  }
}

pub view SparesAdvice(quote: Quote, count: Count) {
  live spares = quote.best_spares(count)
  live plain = quote.bill(count)
  live padded = quote.bill(count + @spares)

  if @spares > 0 {
    <Advice
      icon={icons.sparkles}
      title="Adding {words.spares(@spares)} would save {money(@plain - @padded, quote)}"
      stands_out={true}
    >
      "The bill{before_surcharges(quote)} is {money(@padded, quote)} for {words.shirts(count + @spares)}, "
      "and {money(@plain, quote)} for {count}."
    </Advice>
  } else {
    <Advice icon={icons.scale} title="Spares wouldn't help">
      "No larger order has a lower bill than this one{before_surcharges(quote)}."
    </Advice>
  }
}
