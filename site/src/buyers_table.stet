// The organizer's list of who has ordered what.
import calls
import icons { Icon }
import extra/data_table { Column, column }
import widgets/dialog
import ../../src/handout { OrderRef }
import ../../src/orders
import ../../src/roster { Buyer, SizeCount }
import ../../src/runs { ShownRun }
import ./guest_dialog { GuestDialog }
import ./swap_dialog { SwapDialog }
import ./ticks { CollectedBoxes, PaidBox, order_of }
import ./words { money }

fn columns(run: ShownRun) -> List<Column> {
  name = column("name", "Name", cell_class: "wrap", also_shows: ["email"])
  share = column("share", "Share", searchable: false)
  if run.stage is :open {
    shirts = column("sizes", "Shirts", cell_class: "wrap", has_data: false)
    [name, shirts, share, data_table.actions_column("Remove")]
  } else {
    shirts = column("collected", "Collected", cell_class: "wrap", has_data: false)
    var all: List<Column> = [name, shirts, share, column("is_paid", "Payment", searchable: false)]
    if run.stage is :arrived and run.spares > 0 {
      all.push(data_table.actions_column("Swap", width: 104))
    }

    all
  }
}

fn is_settled(buyer: Buyer) -> Bool {
  buyer.is_paid and buyer.shirts.all(shirt => shirt.is_collected)
}

pub view BuyersTable(run: ShownRun, buyers: List<Buyer>, counts: List<SizeCount>) {
  var is_adding_guest = false
  var swapping: OrderRef? = none  // No order matches this after a reopening, so its dialog closes.
  var hides_settled = false
  live shown = buyers.filter(buyer => not (@hides_settled and is_settled(buyer)))
  live table =
    data_table.table(@shown, buyer => buyer.id, columns(run), default_sort: "name", is_paged: false)

  if run.stage is not :open { <Progress run={run} buyers={buyers}/> }
  <div class="row toolbar screen-only">
    <data_table.Search table={@table} label="Find a name"/>
    if run.stage is :open {
      <button on.click={@is_adding_guest = true}>
        <Icon name={icons.user_plus}/>"Order for a guest…"
      </button>
    } else {
      <label>
        <input type="checkbox" role="switch" checked={edit @hides_settled}/>
        "Hide those who are done"
      </label>
    }
  </div>
  <data_table.Table
    table={@table}
    label="Everyone's orders"
    empty={
      if buyers.is_empty() { "Nobody has ordered yet." } else { "Everyone has paid and collected." }
    }
  >
    view cell(buyer, field) {
      match field {
        "name" => {
          "{buyer.name}"
          if buyer.is_guest { " " <span class="badge">"Guest"</span> }
          if buyer.is_disabled { " " <span class="badge warning">"Disabled"</span> }
          if buyer.email is some(email) { " " <span class="email muted">{email}</span> }
        }
        "sizes" => "{words.size_list(run, buyer.shirts)}"
        "collected" => <CollectedBoxes run={run} buyer={buyer}/>
        "share" => {
          "{money(buyer.share, run.details.quote)}"
          if buyer.surcharges > 0 {
            " "
            <span class="surcharges muted">
              "includes {money(buyer.surcharges, run.details.quote)} in surcharges"
            </span>
          }
        }
        "is_paid" => <PaidBox run={run} buyer={buyer}/>
        else => if run.stage is :open {
          <RemoveButton run_id={run.id} buyer={buyer}/>
        } else {
          <button
            class="swap screen-only"
            aria-label="Swap a shirt for {words.who(buyer)}"
            on.click={@swapping = order_of(run, buyer)}
          >
            "Swap…"
          </button>
        }
      }
    }
  </data_table.Table>
  if @is_adding_guest {
    <GuestDialog run={run} on.close={@is_adding_guest = false}/>
  }
  if @swapping is some(order)
      and buyers.first_where(it => order_of(run, it) == order) is some(buyer) {
    <SwapDialog run={run} buyer={buyer} counts={counts} on.close={@swapping = none}/>
  }
}

view Progress(run: ShownRun, buyers: List<Buyer>) {
  live collected = buyers.sum(buyer => buyer.shirts.count(shirt => shirt.is_collected))
  live paid = buyers.filter(buyer => buyer.is_paid).sum(buyer => buyer.share)
  live owed = buyers.filter(buyer => not buyer.is_paid).sum(buyer => buyer.share)

  <dl class="stats">
    <div><dt>"Shirts collected"</dt><dd>"{@collected} of {run.count}"</dd></div>
    <div><dt>"Paid so far"</dt><dd>{money(@paid, run.details.quote)}</dd></div>
    <div><dt>"Still owed"</dt><dd>{money(@owed, run.details.quote)}</dd></div>
  </dl>
}

view RemoveButton(run_id: Text, buyer: Buyer) {
  live decision = calls.deciding_on(buyer.shirts)

  <button
    class="ghost icon"
    aria-label="Remove the order for {words.who(buyer)}"
    on.click={
      if await dialog.confirm(
        "Remove the order for {words.who(buyer)}?",
        accept: "Remove order",
        is_destructive: true,
      ) {
        await Server.orders.remove(run_id, buyer.id, @decision.seen)
      }
    }
  >
    <Icon name={icons.trash_2}/>
  </button>
}
