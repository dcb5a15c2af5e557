// Setting up a group order, editing it and deleting it.
import calls { Edit, Seen }
import server/backend { Tx, User }
import ../share/details { Details }
import ./access
import ./letters
import ./rules { anyones_shirts }
import ./shares
import ./state { Run, State }

export query may_start(user: User) -> Bool { access.may_start_run(user) }

export mutation start(user: User, edit db: State, edit tx: Tx, wanted: Details) -> Text {
  access.check_may_start_run(user)
  check_deadline(wanted, tx.now)
  id = tx.new_id()
  db.runs.insert(id, Run { organizer_id: user.id, details: wanted.tidied() })
  id
}

export query to_edit(user: User, db: State, id: Text) -> Details {
  access.run_to_manage(db, user, id).details
}

export mutation update(
  user: User,
  edit db: State,
  edit tx: Tx,
  id: Text,
  change: Edit<Details>,
) -> Details {
  // Nobody is held to a higher share than they had.
  claim if succeeds and (old db).runs.row(id) is some(was) and db.runs.row(id) is some(saved) {
    orders = (old db).orders_in(id)
    shirts = orders.map(order => anyones_shirts((old db).shirts.row((id, order.buyer_id))))
    if shares.of_orders(was, orders, shirts) returns agreed
        and shares.of_orders(saved, orders, shirts) returns asked {
      access.order_refusal(saved, tx.now) is none
        or every at in 0..orders.size { asked[at] <= agreed[at] }
    }
  }

  run = access.run_to_manage(db, user, id)
  wanted = change.over(run.details).tidied()
  if wanted.deadline != run.details.deadline { check_deadline(wanted, tx.now) }
  if run.stage is not :open
      and (wanted.quote != run.details.quote or wanted.sizes != run.details.sizes) {
    fail calls.invalid("This group order has closed. Reopen it to change its prices or sizes.")
  }

  check_no_late_rise(db, user, id, run, wanted, tx.now)
  for shirt in access.all_shirts(db, user, id) {
    if not wanted.sizes.has(shirt.size) {
      fail calls.invalid(
        "Someone has ordered {shirt.size}, so that size has to stay.",
        field: "sizes",
      )
    }
  }

  db.runs.put(id, Run { ..run, details: wanted })
  if wanted.quote != run.details.quote {
    letters.tell_everyone(edit db, edit tx, user, id, :repriced)
  }

  if run.stage is not :open and wanted.payment_note != run.details.payment_note {
    letters.tell_everyone(edit db, edit tx, user, id, :new_payment_note)
  }

  wanted
}

// What a deletion throws away.
pub data Contents { details: Details, artwork_version: Text? }

export mutation delete(user: User, edit db: State, id: Text, seen: Seen<Contents>) {
  run = access.run_to_manage(db, user, id)
  seen.check_unchanged(Contents { details: run.details, artwork_version: run.artwork?.version })
  if run.count > 0 or not db.orders_in(id).is_empty() {
    fail calls.invalid("People have ordered this shirt. Remove their orders before you delete it.")
  }

  db.runs.remove(id)
}

// A closed group order's prices are locked, and an open one has no spares.
fn check_no_late_rise(db: State, user: User, id: Str, run: Run, wanted: Details, now: Moment) {
  if wanted.quote == run.details.quote or not wanted.is_past_deadline(now) { return }
  (orders, shirts) = (db.orders_in(id), access.shirts_by_order(db, user, id))
  (agreed, asked) = (
    shares.of_orders(run, orders, shirts),
    shares.of_orders(Run { ..run, details: wanted }, orders, shirts),
  )
  is_new_currency = run.count > 0 and wanted.quote.currency != run.details.quote.currency
  if is_new_currency or shares.has_rise(agreed, asked) {
    fail calls.invalid(
      "The deadline has passed, so members can't withdraw. To raise anyone's share or change the "
        + "currency, remove the deadline or move it into the future.",
      field: "deadline",
    )
  }
}

fn check_deadline(wanted: Details, now: Moment) {
  if wanted.is_past_deadline(now) {
    fail calls.invalid("That deadline has already passed.", field: "deadline")
  }
}
