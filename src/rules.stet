// The rules that every change has to follow. Each function says whether going from `before` to
// `after` keeps one of them. rule_list.stet names them, and says which are proved.
import server/private_rows { Private }
import server/saved_state { Tx }
import ../share/details { Details }
import ../share/sizes { SizeName, max_per_order }
import ./roles { Role }
import ./shares
import ./state { Order, Run, Shirt, State }

// Someone who has been demoted is no longer its organizer.
fn is_organizer_of(run: Run, tx: Tx) -> Bool {
  run.organizer_id == tx.user_id and tx.role >= Role.organizer.rank()
}

fn organizes(db: State, tx: Tx, run_id: Str) -> Bool {
  db.runs.get(run_id) is some(run) and is_organizer_of(run, tx)
}

fn is_open(db: State, run_id: Str) -> Bool { db.runs.get(run_id)?.stage == :open }

// Reads an order's private sizes without asking who wants them, so it's only for rules and claims.
// Queries and mutations use `access.shirts`, and the claim in main.stet keeps them from this.
pub fn anyones_shirts(stored: Private<List<Shirt>>?) -> List<Shirt> {
  row = stored else return []
  row.read(private_rows.read_as(row.owner)) else panic("a row's owner can read it")
}

fn sizes_in(stored: Private<List<Shirt>>?) -> List<SizeName> {
  anyones_shirts(stored).map(it => it.size)
}

fn have_same_sizes(one: Private<List<Shirt>>?, other: Private<List<Shirt>>?) -> Bool {
  spec a = anyones_shirts(one)
  spec b = anyones_shirts(other)
  claim result == (a.size == b.size and every at in 0..a.size { a[at].size == b[at].size })

  sizes_in(one) == sizes_in(other)
}

pub fn only_own_name(before: State, after: State, tx: Tx) -> Bool {
  tx.role >= Role.organizer.rank()
    or after.names.all_changes(before.names, (member_id, _, _) => member_id == tx.user_id)
}

// Otherwise an invitation could outlast the admin who really gave it its role.
pub fn roles_given_in_own_name(before: State, after: State, tx: Tx) -> Bool {
  after.role_givers.all_new_values(before.role_givers, id => copy id, id => id == tx.user_id)
}

// ## Group orders

pub fn only_organizers_start(before: State, after: State, tx: Tx) -> Bool {
  after.runs.all_new_values(
    before.runs,
    run => run.organizer_id,
    id => id == tx.user_id and tx.role >= Role.organizer.rank(),
  )
}

// Anyone's order changes the count, and an admin who takes over changes the organizer and clears
// how to pay.
pub fn only_own_runs(before: State, after: State, tx: Tx) -> Bool {
  after.runs.all_changes(before.runs, (_, old_run, new_run) => {
    was = old_run else return true
    if is_organizer_of(was, tx) { return true }
    run = new_run else return false
    cleared = Details { ..was.details, payment_note: "" }
    run == Run { ..was, count: run.count }
      or (tx.role >= Role.admin.rank()
        and run == Run { ..was, organizer_id: tx.user_id, details: cleared })
  })
}

// A new organizer sees everyone's sizes.
pub fn taken_over_only_if_left(before: State, after: State, tx: Tx) -> Bool {
  after.runs.all_changes(before.runs, (_, old_run, new_run) => {
    (some(was), some(run)) = (old_run, new_run) else return true
    if run.organizer_id == was.organizer_id { return true }
    former = tx.members.get(was.organizer_id) else return true
    former.disabled or former.role < Role.organizer.rank()
  })
}

// Members are asked to pay the organizer, so a note that outlasted its author would send their
// money to the wrong account.
pub fn payment_note_is_not_inherited(before: State, after: State) -> Bool {
  after.runs.all_changes(before.runs, (_, old_run, new_run) => {
    (some(was), some(run)) = (old_run, new_run) else return true
    run.organizer_id == was.organizer_id or run.details.payment_note == ""
  })
}

// Only sending one removes it, and that change has no user.
pub fn takeover_letters_stay(before: State, after: State, tx: Tx) -> Bool {
  tx.user_id == "" or after.unsent.all_changes(before.unsent, (_, old_unsent, new_unsent) => {
    (new_unsent?.takeovers.size else 0) >= (old_unsent?.takeovers.size else 0)
  })
}

pub fn deleted_only_if_empty(before: State, after: State) -> Bool {
  after.runs.all_changes(before.runs, (_, old_run, new_run) => {
    new_run is not none or (old_run?.count else 0) == 0
  })
}

pub fn closed_only_with_shirts(before: State, after: State) -> Bool {
  after.runs.all_new_values(before.runs, run => run.stage is :open or run.count > 0, holds => holds)
}

// Otherwise a spare would be on the bill, and missing from the printer's count.
pub fn spares_are_offered(before: State, after: State) -> Bool {
  after.runs.all_new_values(before.runs, run => has_offered_spares(run), holds => holds)
}

pub fn has_offered_spares(run: Run) -> Bool { run.spares.all(size => run.details.sizes.has(size)) }

// Everyone shares the spares' cost, so a surcharge on one would be on nobody's share.
pub fn spares_have_no_surcharge(before: State, after: State) -> Bool {
  after.runs.all_new_values(
    before.runs,
    run => run.spares.all(size => run.details.quote.surcharge(size) == 0),
    holds => holds,
  )
}

pub fn spares_lower_the_bill(before: State, after: State) -> Bool {
  after.runs.all_new_values(before.runs, run => has_fair_spares(run), is_fair => is_fair)
}

pub fn has_fair_spares(run: Run) -> Bool {
  run.spares.is_empty() or run.bill() < run.details.quote.bill(run.count)
}

// The old and the new prices are compared on the same shirts, since orders change the shares too.
pub fn prices_rise_only_if_free_to_leave(before: State, after: State, tx: Tx) -> Bool {
  after.runs.all_changes(before.runs, (id, old_run, new_run) => {
    (some(was), some(run)) = (old_run, new_run) else return true
    can_withdraw = run.stage is :open and not run.details.is_past_deadline(tx.now)
    (agreed, asked) = (was.details.quote, run.details.quote)
    if can_withdraw or run.count == 0 or asked == agreed { return true }
    orders = after.orders_in(id)
    shirts = orders.map(order => anyones_shirts(after.shirts.get((id, order.buyer_id))))
    at_old_prices =
      shares.of_orders(Run { ..run, details: was.details, spares: [] }, orders, shirts)
    at_new_prices = shares.of_orders(Run { ..run, spares: [] }, orders, shirts)
    asked.currency == agreed.currency and not shares.has_rise(at_old_prices, at_new_prices)
  })
}

pub fn closed_is_settled(before: State, after: State) -> Bool {
  same_bill = after.runs.all_changes(before.runs, (_, old_run, new_run) => {
    (some(was), some(run)) = (old_run, new_run) else return true
    was.stage is :open
      or run.stage is :open
      or (run.details.quote == was.details.quote
        and run.details.sizes == was.details.sizes
        and run.count == was.count
        and run.spares.size == was.spares.size)
  })

  same_orders = after.orders.all_changes(before.orders, (key, old_order, new_order) => {
    if is_open(before, key.0) { return true }
    (some(was), some(order)) = (old_order, new_order) else return old_order == new_order
    order == Order { ..was, is_paid: order.is_paid }
  })

  same_surcharges = after.shirts.all_changes(before.shirts, (key, old_shirts, new_shirts) => {
    if is_open(before, key.0) or have_same_sizes(old_shirts, new_shirts) { return true }
    was = before.runs.get(key.0) else return false
    shares.surcharges_on(was, anyones_shirts(old_shirts))
      == shares.surcharges_on(was, anyones_shirts(new_shirts))
  })

  same_bill and same_orders and same_surcharges
}

// ## Swaps

pub fn resized_only_by_swap(before: State, after: State) -> Bool {
  after.shirts.all_changes(before.shirts, (key, old_shirts, new_shirts) => {
    is_open(before, key.0) or have_same_sizes(old_shirts, new_shirts) or is_swap(before, after, key)
  })
}

// If a shirt has changed size too, `resized_only_by_swap` says what the spares have to be.
pub fn spares_change_only_by_swap(before: State, after: State) -> Bool {
  after.runs.all_changes(before.runs, (id, old_run, new_run) => {
    (some(was), some(run)) = (old_run, new_run) else return true
    if was.stage is :open or run.stage is :open or run.spares == was.spares { return true }
    has_resized_shirt(before, after, id)
  })
}

fn has_resized_shirt(before: State, after: State, run_id: Str) -> Bool {
  claim every key: (Text, Text) {
    if key.0 == run_id and after.shirts.row(key) is not none and not result {
      have_same_sizes(before.shirts.row(key), after.shirts.row(key))
    }
  }

  keys = after.shirts.all().under(run_id).keys()
  keys.any(key => not have_same_sizes(before.shirts.get(key), after.shirts.get(key)))
}

// Whether a shirt in this order has traded sizes with a spare, once the shirts are here. No other
// order's shirts may change with it, or two of them could claim the same spare.
fn is_swap(before: State, after: State, key: (Text, Text)) -> Bool {
  (some(was), some(run)) = (before.runs.get(key.0), after.runs.get(key.0)) else return false
  (had, has) = (anyones_shirts(before.shirts.get(key)), anyones_shirts(after.shirts.get(key)))
  was.stage is :arrived
    and run.stage is :arrived
    and is_trade(had, has, was.spares, run.spares)
    and after.shirts.all_changes(before.shirts, (other, _, _) => other == key)
}

// Whether one shirt and one spare have each other's sizes, and all else is as it was.
fn is_trade(had: [Shirt], has: [Shirt], old_spares: [SizeName], spares: [SizeName]) -> Bool {
  claim if result {
    every size: SizeName { stock(has, spares, size) == stock(had, old_spares, size) }
  }

  if has.size != had.size { return false }
  for at, shirt in had {
    if has[at].size == shirt.size { continue }
    spare = old_spares.find(has[at].size) else return false
    var traded: List<Shirt> = had, left: List<SizeName> = old_spares
    (traded[at].size, left[spare]) = (old_spares[spare], shirt.size)
    return has == traded and spares == left
  }

  false
}

// How many of this size there are, in one order and the spares.
pub spec fn stock(shirts: [Shirt], spares: [SizeName], size: SizeName) -> Int {
  shirts.count(shirt => shirt.size == size) + spares.count(spare => spare == size)
}

// ## Orders

// The organizer can order for a guest, and remove a member's order or tick off its shirts. At the
// handout they can also change a size, which `resized_only_by_swap` keeps to a swap.
pub fn only_own_orders(before: State, after: State, tx: Tx) -> Bool {
  after.shirts.all_changes(before.shirts, (key, old_shirts, new_shirts) => {
    (run_id, buyer_id) = key
    if buyer_id == tx.user_id { return true }
    if not organizes(before, tx, run_id) { return false }
    is_guest = not after.names.has(buyer_id)
    is_handout = before.runs.read(run_id, run => run.stage) == :arrived
    is_guest or new_shirts is none or is_handout or have_same_sizes(old_shirts, new_shirts)
  })
}

pub fn ordered_in_time(before: State, after: State, tx: Tx) -> Bool {
  after.shirts.all_changes(before.shirts, (key, _, _) => {
    run = before.runs.get(key.0) else return false
    is_organizer_of(run, tx) or not run.details.is_past_deadline(tx.now)
  })
}

pub fn orders_within_limit(before: State, after: State) -> Bool {
  after.orders.all_new_values(before.orders, order => order.count, count => count <= max_per_order)
}

// This can be broken by ordering a size, or by no longer offering one.
pub fn only_offered_sizes(before: State, after: State) -> Bool {
  after.shirts.all_changes(before.shirts, (key, _, shirts) => are_offered(after, key.0, shirts))
    and after.runs.all_changes(before.runs, (id, old_run, new_run) => {
      old_run?.details.sizes == new_run?.details.sizes
        or after.shirts.all().under(id).values().all(shirts => are_offered(after, id, shirts))
    })
}

fn are_offered(db: State, run_id: Str, shirts: Private<List<Shirt>>?) -> Bool {
  sizes_in(shirts).all(size => db.runs.get(run_id) is some(run) and run.details.sizes.has(size))
}

pub fn counts_add_up(before: State, after: State) -> Bool {
  after.orders.totals_match(
    before.orders,
    key: order => order.run_id,
    amount: order => order.count,
    totals: after.runs,
    totals_before: before.runs,
    total: run => run.count,
  )
}

pub fn orders_match_shirts(before: State, after: State) -> Bool {
  after.orders.all_changes(before.orders, (key, _, _) => order_matches_shirts(after, key))
    and after.shirts.all_changes(before.shirts, (key, _, _) => order_matches_shirts(after, key))
}

fn order_matches_shirts(db: State, key: (Text, Text)) -> Bool {
  order = db.orders.get(key) else return not db.shirts.has(key)
  shirts = db.shirts.get(key) else return false
  key == (order.run_id, order.buyer_id)
    and shirts.owner == order.buyer_id
    and anyones_shirts(shirts).size == order.count
}

// ## Ticking off

fn may_tick(db: State, tx: Tx, run_id: Str) -> Bool {
  organizes(db, tx, run_id) and not is_open(db, run_id)
}

// The positions of the shirts that have been collected.
fn collected(stored: Private<List<Shirt>>?) -> List<Int> {
  claim result.is_empty() == every shirt in anyones_shirts(stored) { not shirt.is_collected }

  var positions = List<Int>()
  for position, shirt in anyones_shirts(stored) {
    if shirt.is_collected { positions.push(position) }
  }

  positions
}

pub fn organizer_ticks_payments(before: State, after: State, tx: Tx) -> Bool {
  after.orders.all_changes(before.orders, (key, old_order, new_order) => {
    (old_order?.is_paid else false) == (new_order?.is_paid else false) or may_tick(after, tx, key.0)
  })
}

pub fn organizer_ticks_shirts(before: State, after: State, tx: Tx) -> Bool {
  after.shirts.all_changes(before.shirts, (key, old_shirts, new_shirts) => {
    collected(old_shirts) == collected(new_shirts) or may_tick(after, tx, key.0)
  })
}

// This can be broken by a tick, or by a reopening.
pub fn no_ticks_while_open(before: State, after: State) -> Bool {
  after.orders.all_changes(before.orders, (key, _, _) => is_closed_or_unticked(after, key))
    and after.shirts.all_changes(before.shirts, (key, _, _) => is_closed_or_unticked(after, key))
    and after.runs.all_changes(before.runs, (id, _, _) => {
      if is_open(before, id) or not is_open(after, id) { return true }
      after.orders.all().under(id).keys().all(key => is_closed_or_unticked(after, key))
    })
}

fn is_closed_or_unticked(db: State, key: (Text, Text)) -> Bool {
  if not is_open(db, key.0) { return true }
  db.orders.get(key)?.is_paid != true
    and anyones_shirts(db.shirts.get(key)).all(shirt => not shirt.is_collected)
}
