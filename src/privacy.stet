// Proves that a member's replies don't depend on what only the organizer may know: other people's
// sizes, the spares' sizes, who has ordered, and who has paid or collected. Nor do they depend on
// payment and pickup notes that aren't for them. Nothing calls this code.
import calls { Edit, Seen }
import server/backend { Now, Staff, Tx, User }
import server/members { Members }
import server/private_rows { Private }
import ../share/details { Details, Note }
import ../share/prices { Quote, Surcharges }
import ../share/sizes { Lines, SizeName }
import ./access
import ./artwork
import ./closing { Preview, Standing }
import ./handout { OrderRef, ShirtRef }
import ./orders
import ./people
import ./roles { Role }
import ./roster
import ./runs { ShownShirt }
import ./setup { Contents }
import ./state { Order, Run, Shirt, State, UserName }
import ./takeover

// Whether `a` and `b` agree on all that this member may know. The rest may differ in any way.
spec fn look_alike(a: State, b: State, user: User) -> Bool {
  a.runs.entries().map(entry => entry.0) == b.runs.entries().map(entry => entry.0)
    and every id: Text {
      identical(a.names.row(id), b.names.row(id))
        and runs_look_alike(a.runs.row(id), b.runs.row(id), user, a.orders.row((id, user.id)))
        and identical(a.orders.row((id, user.id)), b.orders.row((id, user.id)))
        and identical(a.shirts.row((id, user.id)), b.shirts.row((id, user.id)))
        and if a.orders_in(id) returns one and b.orders_in(id) returns other {
          queues_look_alike(one, other, user.id)
        }
    }
}

// They differ only in the spares' sizes, and in notes that aren't for this member.
spec fn runs_look_alike(a: Run?, b: Run?, user: User, own: Order?) -> Bool {
  (some(one), some(other)) = (a, b) else return a is none and b is none
  is_organizer = one.organizer_id == user.id and user.role >= Role.organizer.rank()
  one.organizer_id == other.organizer_id
    and identical(one.details.design, other.details.design)
    and identical(one.details.sizes, other.details.sizes)
    and identical(one.details.quote, other.details.quote)
    and identical(one.details.deadline, other.details.deadline)
    and identical(one.artwork, other.artwork)
    and one.count == other.count
    and one.stage == other.stage
    and one.spares.size == other.spares.size
    and one.reopenings == other.reopenings
    and if is_organizer or (own is not none and one.stage is not :open) {
      one.details.payment_note == other.details.payment_note
        and one.pickup_note == other.pickup_note
    }
}

// The orders have the same counts, and the member's is in the same place, which is what decides
// their leftover cents. Whose the others are, and whether they're paid, is left open.
spec fn queues_look_alike(a: [Order], b: [Order], user_id: Str) -> Bool {
  a.size == b.size and every at in 0..a.size {
    a[at].count == b[at].count
      and (a[at].buyer_id == user_id) == (b[at].buyer_id == user_id)
      and if a[at].buyer_id == user_id { identical(a[at], b[at]) }
  }
}

// So that `look_alike` can't ask too much, these two show that it holds when a secret changes.
pub fn other_shirts_look_alike(
  edit db: State,
  user: User,
  key: (Text, Text),
  shirts: Private<List<Shirt>>,
) -> ProofOnly<Bool> {
  claim result

  db.shirts.put(key, shirts)
  proof_only(key.1 == user.id or look_alike(old db, db, user))
}

pub fn other_spares_look_alike(
  edit db: State,
  user: User,
  id: Text,
  spares: List<SizeName>,
) -> ProofOnly<Bool> {
  claim result

  if db.runs.get(id) is some(run) and run.spares.size == spares.size {
    db.runs.put(id, Run { ..run, spares })
  }

  proof_only(look_alike(old db, db, user))
}

// So the proofs below show that nobody else can tell from their replies that there has been a swap.
pub fn swap_looks_alike(
  edit db: State,
  organizer: User,
  viewer: User,
  shirt: ShirtRef,
  seen: Seen<SizeName>,
  wanted: SizeName,
) -> ProofOnly<Bool> {
  claim if succeeds { result }

  handout.swap(organizer, edit db, shirt, seen, wanted)
  proof_only(viewer.id == shirt.order.buyer_id or look_alike(old db, db, viewer))
}

// ## What others may call

pub fn one_hides_secrets(a: State, b: State, user: User, now: Now, id: Text) -> ProofOnly<Bool>
    fails nothing {
  claim result

  first = outcome(() => runs.one(user, now, a, id))
  second = outcome(() => runs.one(user, now, b, id))
  proof_only(if look_alike(a, b, user) { identical(first, second) })
}

// The lists are as long as each other, and the same at any position.
pub fn list_hides_secrets(a: State, b: State, user: User, now: Now, at: Size) -> ProofOnly<Bool>
    fails nothing {
  claim result

  first = runs.list(user, now, a) catch _ { return proof_only(false) }
  second = runs.list(user, now, b) catch _ { return proof_only(false) }

  // Each item is what `runs.one` gives, and making those calls shows that they return.
  if access.run_ids(a, user).get(at) is some(id) {
    _ = outcome(() => runs.one(user, now, a, id))
    _ = outcome(() => runs.one(user, now, b, id))
    proof screens_are_alike(a, b, user, now, id)
  }

  proof_only(
    if look_alike(a, b, user) {
      first.size == second.size and if at < first.size { identical(first[at], second[at]) }
    }
  )
}

proof fn screens_are_alike(a: State, b: State, user: User, now: Now, id: Text) {
  claim if runs.one(user, now, a, id) returns first and runs.one(user, now, b, id) returns second {
    if look_alike(a, b, user) { identical(first, second) }
  }
}

pub fn place_hides_secrets(
  edit a: State,
  edit b: State,
  edit tx_a: Tx,
  edit tx_b: Tx,
  user: User,
  id: Text,
  seen: Seen<Quote>,
  change: Edit<Lines>,
) -> ProofOnly<Bool> fails nothing {
  claim result

  spec are_alike = look_alike(a, b, user) and tx_a.now == tx_b.now
  first = outcome(() => orders.place(user, edit a, edit tx_a, id, seen, change))
  second = outcome(() => orders.place(user, edit b, edit tx_b, id, seen, change))
  proof_only(if are_alike { identical(first, second) })
}

pub fn withdraw_hides_secrets(
  edit a: State,
  edit b: State,
  edit tx_a: Tx,
  edit tx_b: Tx,
  user: User,
  id: Text,
  seen: Seen<Lines>,
) -> ProofOnly<Bool> fails nothing {
  claim result

  spec are_alike = look_alike(a, b, user) and tx_a.now == tx_b.now
  first = outcome(() => orders.withdraw(user, edit a, edit tx_a, id, seen))
  second = outcome(() => orders.withdraw(user, edit b, edit tx_b, id, seen))
  proof_only(if are_alike { identical(first, second) })
}

pub fn take_over_hides_secrets(
  edit a: State,
  edit b: State,
  edit tx: Tx,
  user: User,
  id: Text,
) -> ProofOnly<Bool> fails nothing {
  claim result

  spec are_alike = look_alike(a, b, user)
  first = outcome(() => takeover.take_over(user, edit a, edit tx, id))
  second = outcome(() => takeover.take_over(user, edit b, edit tx, id))
  proof_only(if are_alike { identical(first, second) })
}

// Enabling someone sends the letters that they missed, which the reply mustn't give away.
pub fn enabling_hides_secrets(
  edit a: State,
  edit b: State,
  edit tx_a: Tx,
  edit tx_b: Tx,
  staff: Staff,
  id: Text,
) -> ProofOnly<Bool> fails nothing {
  claim result

  spec are_alike = identical(tx_a, tx_b)
  first = outcome(() => people.set_disabled(staff, edit a, edit tx_a, id, false))
  second = outcome(() => people.set_disabled(staff, edit b, edit tx_b, id, false))
  proof_only(if are_alike { identical(first, second) })
}

// ## What's only for a group order's organizer

// Add a case for each new export that takes a group order's id.
pub type OrganizersCall =
  | roster(Members)
  | to_edit
  | update(Edit<Details>)
  | delete(Seen<Contents>)
  | remove_artwork(Seen<Text?>)
  | add_guest(Seen<Surcharges>, UserName, Lines)
  | remove_order(Text, Seen<List<ShownShirt>>)
  | close(Seen<Preview>, Lines)
  | reopen(Seen<Standing>)
  | announce_arrival(Edit<Note>)
  | set_paid(OrderRef, Bool)
  | set_collected(OrderRef, Size, Bool)
  | swap(OrderRef, Size, Seen<SizeName>, SizeName)

fn send(edit db: State, edit tx: Tx, user: User, id: Text, call: OrganizersCall) {
  match call {
    :roster(accounts) => _ = roster.shown_to(user, db, accounts, id)
    :to_edit => _ = setup.to_edit(user, db, id)
    :update(change) => _ = setup.update(user, edit db, edit tx, id, change)
    :delete(seen) => setup.delete(user, edit db, id, seen)
    :remove_artwork(seen) => artwork.remove(user, edit db, id, seen)
    :add_guest(seen, name, wanted) =>
      orders.add_guest(user, edit db, edit tx, id, seen, name, wanted)
    :remove_order(buyer_id, seen) => orders.remove(user, edit db, edit tx, id, buyer_id, seen)
    :close(seen, spares) => closing.close(user, edit db, edit tx, id, seen, spares)
    :reopen(seen) => closing.reopen(user, edit db, edit tx, id, seen)
    :announce_arrival(note) => _ = handout.announce_arrival(user, edit db, edit tx, id, note)
    :set_paid(order, is_paid) =>
      handout.set_paid(user, edit db, OrderRef { ..order, run_id: id }, is_paid)
    :set_collected(order, position, is_collected) => {
      shirt = ShirtRef { order: OrderRef { ..order, run_id: id }, position }
      handout.set_collected(user, edit db, shirt, is_collected)
    }
    :swap(order, position, seen, wanted) => {
      shirt = ShirtRef { order: OrderRef { ..order, run_id: id }, position }
      handout.swap(user, edit db, shirt, seen, wanted)
    }
  }
}

// Everyone else gets a fixed refusal, whatever they send and whatever has been ordered.
pub fn outsiders_are_refused(
  edit db: State,
  edit tx: Tx,
  user: User,
  id: Text,
  call: OrganizersCall,
) -> ProofOnly<Bool> fails nothing {
  claim result

  // This doesn't ask access.stet, or a mistake there would change the rule along with the code.
  organizer_id = db.runs.get(id)?.organizer_id
  if organizer_id == user.id and user.role >= Role.organizer.rank() { return proof_only(true) }
  expected = if organizer_id is none {
    calls.not_found("There's no such group order. It may have been deleted.")
  } else {
    calls.forbidden("Only this group order's organizer can do that.")
  }

  send(edit db, edit tx, user, id, call) catch refusal {
    return proof_only(refusal is calls.CallError(given) and identical(given, expected))
  }

  proof_only(false)
}

// A refusal could give a secret away too.
type Outcome<T, E> = replied(T) | refused(E)

fn outcome<T, E>(ask: fn() -> T fails E) -> Outcome<T, E> {
  :replied(ask() catch failure { return :refused(failure) })
}
