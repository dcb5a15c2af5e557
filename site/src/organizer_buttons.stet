// The buttons that move a group order from one stage to the next.
import calls
import icons { Icon }
import widgets/dialog
import ../../share/sizes { Line }
import ../../src/closing
import ../../src/roster
import ../../src/runs { ShownRun }
import ./close_dialog { CloseDialog, standing }

pub view OrganizerButtons(run: ShownRun, on.closed) {
  live loaded = Server.roster.get(run.id)
  var is_closing = false

  <div class="row screen-only">
    <a class="button" href="/shirts/{run.id}/edit"><Icon name={icons.pencil}/>"Edit"</a>
    if run.stage is :open {
      <button disabled={run.count == 0} on.click={@is_closing = true}>
        <Icon name={icons.lock}/>"Close the order…"
      </button>
    } else {
      <ReopenButton run={run}/>
    }
  </div>
  if @is_closing and @loaded is some(everyone) {
    <CloseDialog
      run={run}
      ordered={everyone.by_size.map(row => Line { size: row.size, quantity: row.ordered })}
      on.cancel={@is_closing = false}
      on.done={
        @is_closing = false
        on.closed()
      }
    />
  }
}

view ReopenButton(run: ShownRun) {
  live decision = calls.deciding_on(standing(run))

  action reopen() {
    skip if running

    detail = "Any spares are dropped, and shares can change again. Only do this if the printer hasn't started."
    if await dialog.confirm("Reopen the order?", detail: detail, accept: "Reopen it") {
      await Server.closing.reopen(run.id, @decision.seen)
    }
  }

  <button on.click={reopen()}><Icon name={icons.lock_open}/>"Reopen"</button>
}
