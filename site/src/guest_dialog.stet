// Where the organizer takes an order from someone who has no account.
import calls
import editing { Draft }
import widgets/dialog
import ../../share/sizes { Lines }
import ../../src/orders
import ../../src/runs { ShownRun }
import ./layout { Field }
import ./size_steppers { SizeSteppers }

pub view GuestDialog(run: ShownRun, on.close) {
  live surcharges = calls.deciding_on(run.details.quote.surcharges)
  var draft = Draft<Lines>.blank().preset((edit new) => new.set(sizes.tally(run.details.sizes, [])))

  <dialog.Dialog aria-label="Order for a guest" on.close={on.close()}>
    <form
      edits={edit @draft}
      key={run.id}
      on.submit={
        await Server.orders.add_guest(run.id, @surcharges.seen, form)
        await on.close()
      }
    >
      <h2>"Order for a guest"</h2>
      <p>
        "This is for someone who has no account. They get a share of the bill like anyone else."
      </p>
      <Field label="Their name" name="name" required autocomplete="off" autofocus/>
      <SizeSteppers lines={edit @draft} quote={run.details.quote}/>
      <footer>
        <button type="button" on.click={on.close()}>"Cancel"</button>
        <button class="primary">"Add their order"</button>
      </footer>
    </form>
  </dialog.Dialog>
}
