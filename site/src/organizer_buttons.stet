// The buttons that move a group order from one stage to the next.
import calls
import editing { Draft }
import icons { Icon }
import widgets/dialog
import ../../src/closing
import ../../src/handout
import ../../src/roster
import ../../src/runs { ShownRun }
import ./close_dialog { CloseDialog, standing }
import ./size_counts

pub view OrganizerButtons(run: ShownRun, on.closed) {
  live loaded = Server.roster.get(run.id)
  var is_closing = false

  <div class="row screen-only">
    <a class="button" href="/shirts/{run.id}/edit"><Icon name={icons.pencil}/>"Edit"</a>
    if run.stage is :open {
      <button disabled={run.count == 0} on.click={@is_closing = true}>
        <Icon name={icons.lock}/>"Close the order…"
      </button>
    } else {
      <ReopenButton run={run}/>
      <ArrivalButton run={run}/>
    }
  </div>
  if @is_closing and @loaded is some(everyone) {
    <CloseDialog
      run={run}
      ordered={size_counts.ordered(everyone.by_size)}
      disabled_shirts={everyone.buyers.filter(it => it.is_disabled).sum(it => it.shirts.size)}
      on.cancel={@is_closing = false}
      on.done={
        @is_closing = false
        on.closed()
      }
    />
  }
}

view ReopenButton(run: ShownRun) {
  live decision = calls.deciding_on(standing(run))

  action reopen() {
    skip if running

    detail = "Any spares are dropped, and shares can change again. Only do this if the printer hasn't started."
    if await dialog.confirm("Reopen the order?", detail: detail, accept: "Reopen it") {
      await Server.closing.reopen(run.id, @decision.seen)
    }
  }

  <button on.click={reopen()}><Icon name={icons.lock_open}/>"Reopen"</button>
}

view ArrivalButton(run: ShownRun) {
  var is_open = false

  <button class.primary={run.stage is :closed} on.click={@is_open = true}>
    <Icon name={icons.package_open}/>
    if run.stage is :closed { "The shirts are here…" } else { "Change the pickup…" }
  </button>
  if @is_open { <PickupDialog run={run} on.close={@is_open = false}/> }
}

view PickupDialog(run: ShownRun, on.close) {
  var draft = Draft.of(run.pickup_note)

  <dialog.Dialog aria-label="Pickup" on.close={on.close()}>
    <form
      edits={edit @draft}
      key={run.id}
      on.submit={
        await Server.handout.announce_arrival(run.id, form)
        await on.close()
      }
    >
      <h2>"The shirts are here"</h2>
      <label>
        "Where and when to collect them"
        <textarea value={edit @draft} placeholder="At the clubhouse, on Tuesdays from 6"></textarea>
      </label>
      <footer>
        <button type="button" on.click={on.close()}>"Cancel"</button>
        <button class="primary">"Tell everyone who ordered"</button>
      </footer>
    </form>
  </dialog.Dialog>
}
