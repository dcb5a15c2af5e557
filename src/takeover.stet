// An admin takes over a group order whose organizer has left, so that its shirts aren't stranded.
import calls
import server/backend { Tx, User }
import ../share/details { Details }
import ./access
import ./letters
import ./outbox
import ./state { Run, State, database }

export query is_offered(user: User, id: Text) -> Bool {
  run = access.run(database.state(), user, id)
  access.may_take_over(user, database.members().get(run.organizer_id))
}

export mutation take_over(user: User, edit db: State, edit tx: Tx, id: Text) {
  // A letter is queued for the former organizer, and for every other member who has ordered.
  claim if succeeds
      and (old db).runs.row(id) is some(was)
      and (old tx).members.get(was.organizer_id) is not none {
    outbox.add_takeover(run_id: id, member_id: was.organizer_id) called
  }

  claim every order in (old db).orders_in(id) {
    if succeeds and (old tx).members.get(order.buyer_id) is not none {
      order.buyer_id == user.id or outbox.add_takeover(run_id: id, member_id: order.buyer_id) called
    }
  }

  run = access.run(db, user, id)
  if not access.may_take_over(user, tx.members.get(run.organizer_id)) {
    fail calls.forbidden("Only an admin can take over, once the organizer is disabled or demoted.")
  }

  taken = Run { ..run, organizer_id: user.id, details: Details { ..run.details, payment_note: "" } }
  db.runs.put(id, taken)
  letters.tell_of_takeover(edit db, edit tx, user, id, taken, run.organizer_id)
}
