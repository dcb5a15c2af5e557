// Placing, changing and withdrawing one person's order.
import calls { Edit, Seen }
import server/backend { Tx, User }
import server/private_rows { Private }
import ../share/prices { Count, Quote, Surcharges }
import ../share/sizes { Lines, max_per_order }
import ./access
import ./letters
import ./runs { ShownShirt }
import ./state { Order, Run, Shirt, State, UserName }

// `seen` has the prices that the member was shown, so that nobody orders at prices they haven't
// read.
export mutation place(
  user: User,
  edit db: State,
  edit tx: Tx,
  id: Text,
  seen: Seen<Quote>,
  change: Edit<Lines>,
) -> Lines {
  run = access.run_to_order_from(db, user, id, tx.now)
  seen.check_unchanged(
    run.details.quote,
    message: "The prices have changed. Look them over, and try again.",
  )
  wanted = change.over(saved_lines(db, user, id, user.id))
  save(edit db, edit tx, id, user.id, shirts_for(run, wanted))
  saved_lines(db, user, id, user.id)
}

export mutation withdraw(user: User, edit db: State, edit tx: Tx, id: Text, seen: Seen<Lines>) {
  _ = access.run_to_order_from(db, user, id, tx.now)
  seen.check_unchanged(saved_lines(db, user, id, user.id))
  discard(edit db, id, user.id)
}

// The organizer can still add and remove orders after the deadline.
export mutation add_guest(
  user: User,
  edit db: State,
  edit tx: Tx,
  id: Text,
  seen: Seen<Surcharges>,
  name: UserName,
  wanted: Lines,
) {
  run = access.open_run_to_manage(db, user, id)
  seen.check_unchanged(
    run.details.quote.surcharges,
    message: "The surcharges have changed. Look them over, and try again.",
  )
  guest_id = tx.new_id()
  if db.names.has(guest_id) { panic("a new id isn't a member's") }
  save(edit db, edit tx, id, guest_id, shirts_for(run, wanted), guest_name: name)
}

export mutation remove(
  user: User,
  edit db: State,
  edit tx: Tx,
  id: Text,
  buyer_id: Text,
  seen: Seen<List<ShownShirt>>,
) {
  run = access.open_run_to_manage(db, user, id)
  seen.check_unchanged(runs.shown_shirts(access.shirts(db, user, id, buyer_id)))
  if db.orders.get((id, buyer_id)) is some(order) {
    letters.tell_removed(edit db, edit tx, run, order)
  }

  discard(edit db, id, buyer_id)
}

fn saved_lines(db: State, user: User, run_id: Str, buyer_id: Str) -> Lines {
  offered = access.run(db, user, run_id).details.sizes
  sizes.tally(offered, access.shirts(db, user, run_id, buyer_id).map(shirt => shirt.size))
}

pub fn check_offered(run: Run, wanted: Lines) {
  for line in wanted {
    if line.quantity > 0 and not run.details.sizes.has(line.size) {
      fail calls.invalid("This shirt doesn't come in {line.size}.")
    }
  }
}

fn shirts_for(run: Run, wanted: Lines) -> List<Shirt> {
  claim if succeeds {
    every shirt in result { run.details.sizes.has(shirt.size) and not shirt.is_collected }
  }

  check_offered(run, wanted)
  if sizes.total(wanted) == 0 { fail calls.invalid("Choose at least one shirt.") }
  if sizes.total(wanted) > max_per_order {
    fail calls.invalid("One person can order up to {max_per_order} shirts.")
  }

  sizes.one_by_one(wanted).map(size => Shirt { size })
}

// Saves an order in place of any that its buyer had, whose turn it keeps.
fn save(
  edit db: State,
  edit tx: Tx,
  run_id: Str,
  buyer_id: Str,
  take shirts: List<Shirt>,
  guest_name: UserName? = none,
) {
  turn = db.orders.get((run_id, buyer_id))?.turn else tx.new_id()
  discard(edit db, run_id, buyer_id)
  add_to_count(edit db, run_id, shirts.size)
  db.orders.put((run_id, buyer_id), Order {
    run_id,
    buyer_id,
    count: shirts.size,
    guest_name,
    turn,
  })

  db.shirts.put((run_id, buyer_id), Private(buyer_id, shirts))
}

fn discard(edit db: State, run_id: Str, buyer_id: Str) {
  order = db.orders.get((run_id, buyer_id)) else return

  // The rules see to both of these, but their proofs start from any rows at all.
  if order.run_id != run_id { panic("an order is saved under its own run") }
  if order.is_paid { panic("nobody pays while a group order is open") }

  add_to_count(edit db, run_id, -order.count)
  db.orders.remove((run_id, buyer_id))
  db.shirts.remove((run_id, buyer_id))
}

fn add_to_count(edit db: State, run_id: Str, more: Int) {
  var run = db.runs.get(run_id) else panic("an order's run exists")
  run.count = Count.of(run.count + more) else fail calls.invalid("This group order is full.")
  db.runs.put(run_id, run)
}
