// The boxes that the organizer ticks. Each shows its new value at once, and goes back if the server
// refuses it.
import ../../src/handout { OrderRef, ShirtRef }
import ../../src/roster { Buyer }
import ../../src/runs { ShownRun }
import ./words { who }

pub fn order_of(run: ShownRun, buyer: Buyer) -> OrderRef {
  OrderRef { run_id: run.id, buyer_id: buyer.id, reopenings: run.reopenings }
}

pub view PaidBox(run: ShownRun, buyer: Buyer) {
  live order = order_of(run, buyer)

  <label class="tick">
    <input
      type="checkbox"
      aria-label="{who(buyer)} has paid"
      checked={Server.handout.set_paid.pending_for(@order)?.is_paid else buyer.is_paid}
      on.change={Server.handout.set_paid(@order, checked)}
    />
    "Paid"
  </label>
}

pub view CollectedBoxes(run: ShownRun, buyer: Buyer) {
  <div class="ticks">
    for position, shirt in buyer.shirts key position {
      which = ShirtRef { order: order_of(run, buyer), position }
      <label class="tick">
        <input
          type="checkbox"
          aria-label="{who(buyer)} has collected shirt {position + 1}, {shirt.size}"
          checked={
            Server.handout.set_collected.pending_for(which)?.is_collected else shirt.is_collected
          }
          on.change={Server.handout.set_collected(which, checked)}
        />
        {shirt.size}
      </label>
    }
  </div>
}
