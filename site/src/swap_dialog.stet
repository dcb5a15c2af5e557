// Where the organizer swaps one of a buyer's shirts for a spare.
import calls
import widgets/dialog
import ../../share/sizes { SizeName }
import ../../share/spare_sizes
import ../../src/handout { ShirtRef }
import ../../src/roster { Buyer, SizeCount }
import ../../src/runs { ShownRun }
import ./ticks { order_of }
import ./words { who }

pub view SwapDialog(run: ShownRun, buyer: Buyer, counts: List<SizeCount>, on.close) {
  var chosen: Size = 0

  <dialog.Dialog aria-label="Swap a shirt" on.close={on.close()}>
    <div class="stack">
      <h2>"Swap a shirt for {who(buyer)}"</h2>
      <fieldset>
        <legend>"Which are they giving back?"</legend>
        <div class="shirts">
          for position, shirt in buyer.shirts key position {
            note = if shirt.is_collected { ", collected" } else { "" }
            <label>
              <input
                type="radio"
                name="shirt"
                aria-label="Shirt {position + 1}, {shirt.size}{note}"
                checked={@chosen == position}
                on.change={@chosen = position}
              />
              "{shirt.size}{note}"
            </label>
          }
        </div>
      </fieldset>
      if buyer.shirts.get(@chosen) is some(shirt) {
        if spare_sizes.swap_refusal(shirt.size, run.details.quote) is some(reason) {
          <p class="alert warning">{reason}</p>
        } else {
          <Spares
            key={@chosen}
            shirt={ShirtRef { order: order_of(run, buyer), position: @chosen }}
            size={shirt.size}
            counts={counts}
            on.swapped={on.close()}
          />
        }
      }
    </div>
    <footer><button type="button" on.click={on.close()}>"Cancel"</button></footer>
  </dialog.Dialog>
}

view Spares(shirt: ShirtRef, size: SizeName, counts: List<SizeCount>, on.swapped) {
  live decision = calls.deciding_on(size)
  live offered = counts.filter(row => row.spares > 0 and row.size != size)

  <fieldset>
    <legend>"Swap that {size} for a spare"</legend>
    <div class="row spares">
      for row in @offered {
        <button
          on.click={
            await Server.handout.swap(shirt, @decision.seen, row.size)
            await on.swapped()
          }
        >
          "{row.size}, {row.spares} left"
        </button>
      }
    </div>
    if @offered.is_empty() { <p class="muted">"There's no spare in another size."</p> }
  </fieldset>
}
