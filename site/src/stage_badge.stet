// How far along a group order is.
import locale
import ../../src/runs { ShownRun }

pub view StageBadge(run: ShownRun) {
  if run.stage is :arrived {
    <span class="badge success">"Shirts are here"</span>
  } else if run.stage is :closed {
    <span class="badge">"At the printer"</span>
  } else if not run.is_taking_orders {
    <span class="badge warning">"Deadline passed"</span>
  } else if run.details.deadline is some(deadline) {
    <span class="badge primary">"Order by {locale.date_time(deadline)}"</span>
  } else {
    <span class="badge primary">"Taking orders"</span>
  }
}
