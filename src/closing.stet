// Closing a group order, which settles the bill and everyone's share, and reopening one.
import calls { Seen }
import server/backend { Tx, User }
import ../share/details { Note }
import ../share/prices { Count, Quote }
import ../share/sizes { Lines, SizeName }
import ./access
import ./letters
import ./orders
import ./shares
import ./state { Run, Shirt, Stage, State }

// What the organizer's decision rests on. If an order comes in meanwhile, or the shirts arrive,
// they're asked again.
pub data Standing { count: Count, quote: Quote, reopenings: Int, stage: Stage, pickup_note: Note }

fn standing(run: Run) -> Standing {
  Standing {
    count: run.count,
    quote: run.details.quote,
    reopenings: run.reopenings,
    stage: run.stage,
    pickup_note: run.pickup_note,
  }
}

// What she looks over before she closes.
pub data Preview {
  standing: Standing,

  // Everyone's, in cents. A change of size can alter these and leave the count as it was.
  surcharges: Int,

  // How many shirts are disabled members'. That's only advice, so a call may leave it out.
  disabled_shirts: Int? = none,
}

export mutation close(
  user: User,
  edit db: State,
  edit tx: Tx,
  id: Text,
  seen: Seen<Preview>,
  wanted_spares: Lines,
) {
  run = access.open_run_to_manage(db, user, id)
  check_same_disabled_shirts(db, tx, id, seen)
  check_same_bill(run, access.all_shirts(db, user, id), seen)
  if run.count == 0 {
    fail calls.invalid("Nobody has ordered yet, so there's nothing to close.")
  }

  db.runs.put(id, Run { ..run, stage: :closed, spares: spares_for(run, wanted_spares) })
  letters.tell_everyone(edit db, edit tx, user, id, :closed)
}

fn check_same_disabled_shirts(db: State, tx: Tx, id: Str, seen: Seen<Preview>) {
  if seen.value.disabled_shirts is none { return }
  disabled_shirts = db.orders_in(id)
    .filter(order => tx.members.get(order.buyer_id)?.disabled == true)
    .sum(order => order.count)
  seen.check_unchanged(
    Preview { ..seen.value, disabled_shirts },
    message: "The number of disabled members' shirts has changed. Look it over, and try again.",
  )
}

fn check_same_bill(run: Run, shirts: [Shirt], seen: Seen<Preview>) {
  seen.check_unchanged(
    Preview {
      ..seen.value,
      standing: standing(run),
      surcharges: shares.surcharges_on(run, shirts),
    },
    message: "The bill has changed. Look it over, and try again.",
  )
}

// Gives a size for each spare, or refuses spares that the club may not buy.
fn spares_for(run: Run, wanted: Lines) -> List<SizeName> {
  orders.check_offered(run, wanted)
  if sizes.total(wanted) > prices.max_count { fail calls.invalid("That's too many spares.") }
  spares = sizes.one_by_one(wanted)
  if spares.first_where(size => run.details.quote.surcharge(size) > 0) is some(size) {
    fail calls.invalid("{size} has a surcharge, so spares can't be bought in it.")
  }

  if not spares.is_empty() and not run.details.quote.is_lowered_by(run.count, spares.size) {
    fail calls.invalid(
      "Those spares wouldn't lower the bill, so members can't be charged for them."
    )
  }

  spares
}

export mutation reopen(user: User, edit db: State, edit tx: Tx, id: Text, seen: Seen<Standing>) {
  run = access.closed_run_to_manage(db, user, id)
  seen.check_unchanged(standing(run))
  if db.orders_in(id).any(order => order.is_paid)
      or access.all_shirts(db, user, id).any(shirt => shirt.is_collected) {
    fail calls.invalid("Someone has already paid or collected. Untick them before you reopen it.")
  }

  db.runs.put(id, Run {
    ..run,
    stage: :open,
    spares: [],
    pickup_note: "",
    reopenings: run.reopenings + 1,
  })

  letters.tell_everyone(edit db, edit tx, user, id, :reopened)
}
