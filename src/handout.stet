// After the closing: saying that the shirts have arrived, and ticking off payments and shirts.
import calls { Edit }
import server/backend { Tx, User }
import server/private_rows { Private }
import ../share/details { Note }
import ./access
import ./letters
import ./state { Run, State }

// An order as the organizer's screen shows it. It can only have changed since if the group order
// has been reopened.
pub data OrderRef { run_id: Text, buyer_id: Text, reopenings: Int }

pub data ShirtRef { order: OrderRef, position: Size }

// Calling this again changes the note, and mails everyone again.
export mutation announce_arrival(
  user: User,
  edit db: State,
  edit tx: Tx,
  id: Text,
  note: Edit<Note>,
) -> Note {
  run = access.closed_run_to_manage(db, user, id)
  pickup_note = note.over(run.pickup_note)
  db.runs.put(id, Run { ..run, stage: :arrived, pickup_note })
  letters.tell_everyone(db, edit tx, user, id, :arrived)
  pickup_note
}

export mutation set_paid(user: User, edit db: State, order: OrderRef, is_paid: Bool) {
  check_current(db, user, order)
  _ = db.orders.update((order.run_id, order.buyer_id), saved => { saved.is_paid = is_paid })
}

export mutation set_collected(user: User, edit db: State, shirt: ShirtRef, is_collected: Bool) {
  check_current(db, user, shirt.order)
  OrderRef { run_id, buyer_id, .. } = shirt.order
  var shirts = access.shirts(db, user, run_id, buyer_id)
  if shirt.position >= shirts.size { fail calls.not_found("That order has no such shirt.") }
  shirts[shirt.position].is_collected = is_collected
  db.shirts.put((run_id, buyer_id), Private(buyer_id, shirts))
}

fn check_current(db: State, user: User, order: OrderRef) {
  run = access.closed_run_to_manage(db, user, order.run_id)
  if run.reopenings != order.reopenings or not db.orders.has((order.run_id, order.buyer_id)) {
    fail calls.invalid("That order may have changed. Look it over, and try again.")
  }
}
