// After the closing: saying that the shirts have arrived, ticking off payments and shirts, and
// swapping a shirt for a spare.
import calls { Edit, Seen }
import server/backend { Tx, User }
import server/private_rows { Private }
import ../share/details { Note }
import ../share/sizes { SizeName }
import ../share/spare_sizes
import ./access
import ./letters
import ./rules { anyones_shirts, stock }
import ./state { Run, Shirt, State }

// An order as the organizer's screen shows it. Its shirts keep their places, even in a swap, unless
// the group order has been reopened.
pub data OrderRef { run_id: Text, buyer_id: Text, reopenings: Int }

pub data ShirtRef { order: OrderRef, position: Size }

const no_such_shirt = "That order has no such shirt."

// Calling this again changes the note, and mails everyone again.
export mutation announce_arrival(
  user: User,
  edit db: State,
  edit tx: Tx,
  id: Text,
  note: Edit<Note>,
) -> Note {
  run = access.closed_run_to_manage(db, user, id)
  pickup_note = note.over(run.pickup_note)
  db.runs.put(id, Run { ..run, stage: :arrived, pickup_note })
  letters.tell_everyone(edit db, edit tx, user, id, :arrived)
  pickup_note
}

export mutation set_paid(user: User, edit db: State, order: OrderRef, is_paid: Bool) {
  check_current(db, user, order)
  _ = db.orders.update((order.run_id, order.buyer_id), saved => { saved.is_paid = is_paid })
}

export mutation set_collected(user: User, edit db: State, shirt: ShirtRef, is_collected: Bool) {
  check_current(db, user, shirt.order)
  OrderRef { run_id, buyer_id, .. } = shirt.order
  var shirts = access.shirts(db, user, run_id, buyer_id)
  if shirt.position >= shirts.size { fail calls.not_found(no_such_shirt) }
  shirts[shirt.position].is_collected = is_collected
  db.shirts.put((run_id, buyer_id), Private(buyer_id, shirts))
}

// `seen` is the size that the organizer's screen showed.
export mutation swap(
  user: User,
  edit db: State,
  shirt: ShirtRef,
  seen: Seen<SizeName>,
  wanted: SizeName,
) {
  spec key = (shirt.order.run_id, shirt.order.buyer_id)
  spec had = anyones_shirts((old db).shirts.row(key))

  // It goes through just when it should.
  claim succeeds
    == ((old db).runs.row(key.0) is some(was)
      and access.manages(user, was)
      and was.stage is :arrived
      and was.reopenings == shirt.order.reopenings
      and had.get(shirt.position)?.size == seen.value
      and seen.value != wanted
      and was.details.quote.surcharge(seen.value) == 0
      and was.spares.has(wanted))

  // That shirt has the new size and keeps its tick, and nobody else's order changes.
  claim if succeeds {
    swapped = Shirt { ..had[shirt.position], size: wanted }
    anyones_shirts(db.shirts.row(key)) == had.with_item_at(shirt.position, swapped)
      and db.shirts.differs_only_at((old db).shirts, key)
      and identical(db.orders, (old db).orders)
  }

  // Of all the group orders, only this one's spares change.
  claim if succeeds and (old db).runs.row(key.0) is some(was) {
    db.runs.differs_only_at((old db).runs, key.0)
      and db.runs.row(key.0) is some(saved)
      and identical(saved, Run { ..was, spares: saved.spares })
  }

  // No shirt of any size appears or goes missing.
  claim if succeeds
      and (old db).runs.row(key.0) is some(was)
      and db.runs.row(key.0) is some(saved) {
    has = anyones_shirts(db.shirts.row(key))
    every size: SizeName {
      stock(has, saved.spares, size) == stock(had, was.spares, size)
    }
  }

  OrderRef { run_id, buyer_id, reopenings } = shirt.order
  var run = access.run_to_manage(db, user, run_id)
  if run.reopenings != reopenings {
    fail calls.invalid("This group order has been reopened since. Look it over, and try again.")
  }

  if run.stage is not :arrived {
    fail calls.invalid("Say that the shirts are here before you swap.")
  }

  var shirts = access.shirts(db, user, run_id, buyer_id)
  given_back = shirts.get(shirt.position)?.size else fail calls.not_found(no_such_shirt)
  seen.check_unchanged(
    given_back,
    message: "That shirt's size has changed. Look it over, and try again.",
  )
  if given_back == wanted { fail calls.invalid("That shirt is in {wanted} already.") }
  if spare_sizes.swap_refusal(given_back, run.details.quote) is some(reason) {
    fail calls.invalid(reason)
  }

  spare = run.spares.find(wanted) else fail calls.invalid("No spare {wanted} is left.")

  // The rules see to both of these, but their proofs start from any rows at all.
  if not run.details.sizes.has(given_back) or not run.details.sizes.has(wanted) {
    panic("shirts and spares are in offered sizes")
  }

  if run.details.quote.surcharge(wanted) > 0 { panic("a spare has no surcharge") }

  shirts[shirt.position].size = wanted
  run.spares[spare] = given_back
  db.shirts.put((run_id, buyer_id), Private(buyer_id, shirts))
  db.runs.put(run_id, run)
}

fn check_current(db: State, user: User, order: OrderRef) {
  run = access.closed_run_to_manage(db, user, order.run_id)
  if run.reopenings != order.reopenings or not db.orders.has((order.run_id, order.buyer_id)) {
    fail calls.invalid("That order may have changed. Look it over, and try again.")
  }
}
