// A member's own order.
import calls
import editing { Draft }
import icons
import widgets/dialog
import widgets/toasts
import ../../share/costs
import ../../share/sizes { Lines }
import ../../src/orders
import ../../src/runs { MyOrder, ShownRun }
import ./advice { Advice }
import ./size_steppers { SizeSteppers }
import ./words { money }

fn my_lines(run: ShownRun) -> Lines {
  sizes.tally(run.details.sizes, (run.my_order?.shirts else []).map(shirt => shirt.size))
}

pub view MyOrderCard(run: ShownRun) {
  <div class="card stack my-order">
    <h2>"Your order"</h2>
    if run.my_order is some(order) { <Summary run={run} order={order}/> }
    if run.is_taking_orders {
      <OrderForm run={run}/>
    } else if run.my_order is none {
      <p class="muted">
        "You didn't order this shirt."
        if not run.is_mine { " If you'd like one, ask {run.organizer}." }
      </p>
    }
  </div>
}

view Summary(run: ShownRun, order: MyOrder) {
  live quote = run.details.quote

  <dl class="figures">
    <div><dt>"You've ordered"</dt><dd>{words.size_list(run, order.shirts)}</dd></div>
    <div>
      <dt>
        if run.stage is :open { "Your share so far" } else { "Your share" }
      </dt>
      <dd>{money(order.share, @quote)}</dd>
    </div>
    if run.stage is :open and order.best_share < order.share {
      <div>
        <dt>"With the spares"</dt><dd class="success">{money(order.best_share, @quote)}</dd>
      </div>
    }
  </dl>
  if order.surcharges > 0 {
    <p class="breakdown muted">
      "Your share is {money(order.share - order.surcharges, @quote)} of the shared bill, "
      "plus {money(order.surcharges, @quote)} in surcharges on your sizes."
    </p>
  }
  if run.stage is not :open { <Payment run={run} order={order}/> }
  if run.stage is :arrived or order.shirts.any(shirt => shirt.is_collected) {
    <Pickup run={run} order={order}/>
  }
}

view Payment(run: ShownRun, order: MyOrder) {
  if order.is_paid {
    <Advice icon={icons.circle_check} title="You've paid">"Thank you."</Advice>
  } else if run.is_mine {
    <Advice icon={icons.wallet} title="Members pay you, so tick off your own share under Orders">
      {run.details.payment_note}
    </Advice>
  } else {
    <Advice
      icon={icons.wallet}
      title="Please pay {run.organizer} {money(order.share, run.details.quote)}"
      stands_out={true}
    >
      {run.details.payment_note}
    </Advice>
  }
}

view Pickup(run: ShownRun, order: MyOrder) {
  live waiting = order.shirts.filter(shirt => not shirt.is_collected)

  if @waiting.is_empty() {
    <Advice icon={icons.circle_check} title="You've collected your order">"Wear it well."</Advice>
  } else {
    <Advice
      icon={icons.package_open}
      title="Ready to collect: {words.size_list(run, @waiting)}"
      stands_out={true}
    >
      {run.pickup_note}
    </Advice>
  }
}

view OrderForm(run: ShownRun) {
  live saved = my_lines(run)
  live prices = calls.deciding_on(run.details.quote)
  live withdrawal = calls.deciding_on(@saved)
  var draft = Draft.of(@saved)

  action withdraw() {
    skip if running

    if await dialog.confirm("Withdraw your order?", accept: "Withdraw", is_destructive: true) {
      await Server.orders.withdraw(run.id, @withdrawal.seen)
    }
  }

  <form
    edits={edit @draft}
    key={run.id}
    on.submit={
      await Server.orders.place(run.id, @prices.seen, form)
      toasts.show("Your order is saved.", kind: :success)
    }
  >
    <SizeSteppers lines={edit @draft} quote={run.details.quote}/>
    if @draft.value() is some(wanted) and wanted != @saved {
      <Estimate run={run} wanted={wanted}/>
    }
    <div class="row">
      if run.my_order is none {
        wanted = size_steppers.total(@draft)
        <button class="primary">
          if wanted == 0 { "Order" } else { "Order {words.shirts(wanted)}" }
        </button>
        <span class="muted">"You pay your share of the bill once the order has closed."</span>
      } else {
        <button class="primary" disabled={@draft.value() == @saved}>"Save changes"</button>
        <button type="button" class="ghost" on.click={withdraw()}>"Withdraw my order"</button>
      }
    </div>
  </form>
}

view Estimate(run: ShownRun, wanted: Lines) {
  live quote = run.details.quote
  live others = run.count - (run.my_order?.shirts.size else 0)
  live extra = costs.surcharges_on(wanted, @quote)

  if costs.estimate(wanted, @others, @quote) is some(cents) {
    <p class="estimate" role="status">
      "If you saved now, you'd pay about " <strong>{money(cents, @quote)}</strong>
      if @extra > 0 { ", including {money(@extra, @quote)} in surcharges" }
      "."
    </p>
  }
}
