// Closing a group order, which settles the bill and everyone's share, and reopening one.
import calls { Seen }
import server/backend { Tx, User }
import ../share/details { Note }
import ../share/prices { Count, Quote }
import ../share/sizes { Lines }
import ./access
import ./letters
import ./orders
import ./shares
import ./state { Run, Stage, State }

// What the organizer's decision rests on. If an order comes in meanwhile, or the shirts arrive,
// they're asked again.
pub data Standing { count: Count, quote: Quote, reopenings: Int, stage: Stage, pickup_note: Note }

fn standing(run: Run) -> Standing {
  Standing {
    count: run.count,
    quote: run.details.quote,
    reopenings: run.reopenings,
    stage: run.stage,
    pickup_note: run.pickup_note,
  }
}

// A change of size can alter the whole bill and leave the count as it was. `surcharges` is
// everyone's, in cents. `disabled_shirts` is how many she was told are disabled members'. That's
// only advice, so a call that leaves it out isn't asked again.
pub data FinalBill { standing: Standing, surcharges: Int, disabled_shirts: Int? = none }

fn count_disabled_shirts(db: State, tx: Tx, id: Str) -> Int {
  db.orders_in(id)
    .filter(order => tx.members.get(order.buyer_id)?.disabled == true)
    .sum(order => order.count)
}

export mutation close(
  user: User,
  edit db: State,
  edit tx: Tx,
  id: Text,
  seen: Seen<FinalBill>,
  wanted_spares: Lines,
) {
  run = access.open_run_to_manage(db, user, id)
  surcharges = shares.surcharges_on(run, access.all_shirts(db, user, id))
  disabled_shirts = seen.value.disabled_shirts.map(_ => count_disabled_shirts(db, tx, id))
  seen.check_unchanged(
    FinalBill { standing: standing(run), surcharges, disabled_shirts },
    message: if disabled_shirts == seen.value.disabled_shirts {
      "The bill has changed. Look it over, and try again."
    } else {
      "The number of disabled members' shirts has changed. Look it over, and try again."
    },
  )
  if run.count == 0 {
    fail calls.invalid("Nobody has ordered yet, so there's nothing to close.")
  }

  orders.check_offered(run, wanted_spares)
  if sizes.total(wanted_spares) > prices.max_count { fail calls.invalid("That's too many spares.") }
  spares = sizes.one_by_one(wanted_spares)
  if spares.first_where(size => run.details.quote.surcharge(size) > 0) is some(size) {
    fail calls.invalid("{size} has a surcharge, so spares can't be bought in it.")
  }

  if not spares.is_empty() and not run.details.quote.is_lowered_by(run.count, spares.size) {
    fail calls.invalid(
      "Those spares wouldn't lower the bill, so members can't be charged for them."
    )
  }

  db.runs.put(id, Run { ..run, stage: :closed, spares })
  letters.tell_everyone(edit db, edit tx, user, id, :closed)
}

export mutation reopen(user: User, edit db: State, edit tx: Tx, id: Text, seen: Seen<Standing>) {
  run = access.closed_run_to_manage(db, user, id)
  seen.check_unchanged(standing(run))
  if db.orders_in(id).any(order => order.is_paid)
      or access.all_shirts(db, user, id).any(shirt => shirt.is_collected) {
    fail calls.invalid("Someone has already paid or collected. Untick them before you reopen it.")
  }

  db.runs.put(id, Run {
    ..run,
    stage: :open,
    spares: [],
    pickup_note: "",
    reopenings: run.reopenings + 1,
  })

  letters.tell_everyone(edit db, edit tx, user, id, :reopened)
}
