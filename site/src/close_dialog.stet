// Where the organizer looks over the final bill, picks the spares' sizes, and closes the order.
import calls
import editing { Draft }
import widgets/dialog
import ../../share/costs
import ../../share/prices { Count }
import ../../share/sizes { Lines }
import ../../share/spare_sizes
import ../../src/closing { Preview, Standing }
import ../../src/runs { ShownRun }
import ./bill_card { Bill }
import ./price_card { SparesAdvice }
import ./size_steppers { SizeSteppers }
import ./words

pub fn standing(run: ShownRun) -> Standing {
  Standing {
    count: run.count,
    quote: run.details.quote,
    reopenings: run.reopenings,
    stage: run.stage,
    pickup_note: run.pickup_note,
  }
}

pub view CloseDialog(run: ShownRun, ordered: Lines, disabled_shirts: Int, on.cancel, on.done) {
  live quote = run.details.quote
  live suggested = @quote.best_spares(run.count)
  live decision = calls.deciding_on(Preview {
    standing: standing(run),
    surcharges: costs.surcharges_on(ordered, @quote),
    disabled_shirts,
  })

  // As a preset, the suggestion follows the orders only until the organizer changes it.
  var draft = Draft<Lines>.blank()
    .preset((edit new) => new.set(spare_sizes.suggest(@suggested, ordered, @quote)))
  live chosen = Count.of(size_steppers.total(@draft)) else prices.max_count
  live is_allowed = @chosen == 0 or @quote.is_lowered_by(run.count, @chosen)

  <dialog.Dialog aria-label="Close the order" on.close={on.cancel()}>
    <form
      edits={edit @draft}
      key={run.id}
      on.submit={
        await Server.closing.close(run.id, @decision.seen, form)
        await on.done()
      }
    >
      <h2>"Close the order"</h2>
      if disabled_shirts > 0 {
        <p class="alert warning">
          "Members who have been disabled ordered {disabled_shirts} of the {words.shirts(run.count)}. "
          "You can remove those orders first, under Orders."
        </p>
      }
      <p>
        "Members won't be able to change their orders, and each will be emailed their final share."
      </p>
      <SparesAdvice quote={@quote} count={run.count}/>
      if @suggested > 0 or @chosen > 0 or @draft.value() is none {
        <div class="row">
          <strong>"Sizes for the spares"</strong>
          <button
            type="button"
            class="link end"
            on.click={@draft.set(
              spare_sizes.suggest(if @chosen == 0 { @suggested } else { 0 }, ordered, @quote)
            )}
          >
            if @chosen == 0 { "Add the spares" } else { "Leave them out" }
          </button>
        </div>
        <SizeSteppers lines={edit @draft} quote={@quote}/>
      }
      if @is_allowed {
        <Bill quote={@quote} count={run.count} spares={@chosen} ordered={ordered}/>
      } else {
        <p class="alert warning">"{words.spares(@chosen)} wouldn't lower the bill."</p>
      }
      <footer>
        <button type="button" on.click={on.cancel()}>"Cancel"</button>
        <button class="primary" disabled={not @is_allowed}>
          if @chosen == 0 { "Close without spares" } else { "Close with {words.spares(@chosen)}" }
        </button>
      </footer>
    </form>
  </dialog.Dialog>
}
