// Who may see and do what. Queries and mutations get their rows from these functions, and don't
// test the user themselves.

import calls
import server/backend { Staff, User }
import server/members { Member }
import server/private_rows
import ./roles { Role }
import ./rules { anyones_shirts }
import ./state { Run, Shirt, State }
import ./valid

// ## Roles

// Every admin is an organizer too.
pub fn is_organizer(user: User) -> Bool { user.role >= Role.organizer.rank() }

pub fn is_admin(user: User) -> Bool { user.role >= Role.admin.rank() }

// An invitee isn't an admin until they accept.
pub fn is_accepted_admin(member: Member) -> Bool {
  member.role >= Role.admin.rank() and not member.invited
}

// They'll be an organizer or an admin if they accept.
pub fn is_staff_invitee(member: Member) -> Bool {
  member.invited and member.role >= Role.organizer.rank()
}

// This tells the page which buttons to offer. Stet's `members` refuses the other changes by itself.
pub fn may_change_account(staff: Staff, member: Member) -> Bool {
  member.role < staff.role
    or (member.role == staff.role and staff.role >= Role.admin.rank() and member.id != staff.id)
}

pub fn check_may_give_roles(staff: Staff) {
  if staff.role < Role.admin.rank() { fail calls.forbidden("You aren't allowed to do that.") }
}

// ## Group orders

// Every member may know of every group order. The newest comes first.
pub fn run_ids(db: State, _user: User) -> List<Text> {
  claim result == db.runs.entries().map(entry => entry.0).reversed()

  db.runs.all().keys().reversed()
}

pub fn may_start_run(user: User) -> Bool { is_organizer(user) }

pub fn check_may_start_run(user: User) {
  if not may_start_run(user) {
    fail calls.forbidden("Only an organizer can start a group order.")
  }
}

// Saving the file also needs `run_to_manage`.
pub fn check_may_upload(user: User) {
  if not is_organizer(user) { fail calls.forbidden("Only an organizer can add artwork.") }
}

pub fn run(db: State, _user: User, id: Str) -> Run {
  db.runs.get(id)
    else fail calls.not_found("There's no such group order. It may have been deleted.")
}

// Someone who is no longer an organizer loses their group orders too.
pub fn manages(user: User, saved: Run) -> Bool {
  saved.organizer_id == user.id and is_organizer(user)
}

pub fn run_to_manage(db: State, user: User, id: Str) -> Run {
  saved = run(db, user, id)
  if not manages(user, saved) {
    fail calls.forbidden("Only this group order's organizer can do that.")
  }

  saved
}

// How to pay and where to collect may give the organizer's bank account or home address.
pub fn may_read_notes(db: State, user: User, id: Str, saved: Run) -> Bool {
  manages(user, saved) or (saved.stage is not :open and db.orders.has((id, user.id)))
}

// Taking over shows an admin everyone's sizes, so they can't while the organizer is still at work.
pub fn may_take_over(user: User, organizer: Member?) -> Bool {
  is_at_work =
    organizer is some(member) and not member.disabled and member.role >= Role.organizer.rank()
  is_admin(user) and not is_at_work
}

const has_closed = "This group order has closed."

pub fn open_run_to_manage(db: State, user: User, id: Str) -> Run {
  saved = run_to_manage(db, user, id)
  if saved.stage is not :open { fail calls.invalid(has_closed) }
  saved
}

pub fn closed_run_to_manage(db: State, user: User, id: Str) -> Run {
  saved = run_to_manage(db, user, id)
  if saved.stage is :open { fail calls.invalid("This group order is still open.") }
  saved
}

// Returns why members can't order now, or none if they can. The page is told this too.
pub fn order_refusal(saved: Run, now: Moment) -> Str? {
  if saved.stage is not :open { return has_closed }
  if saved.details.is_past_deadline(now) {
    return "The deadline has passed. Ask the organizer if you need a change."
  }

  none
}

pub fn run_to_order_from(db: State, user: User, id: Str, now: Moment) -> Run {
  saved = run(db, user, id)
  if order_refusal(saved, now) is some(reason) { fail calls.invalid(reason) }
  saved
}

// ## Sizes

// The shirts in one order, or none of them if the user may not see those. No query or mutation has
// another way to anyone's sizes.
pub fn shirts(db: State, user: User, run_id: Str, buyer_id: Str) -> List<Shirt> {
  claim if not result.is_empty() {
    buyer_id == user.id or db.runs.row(run_id)?.organizer_id == user.id
  }

  // Those two get all of them.
  claim if buyer_id == user.id or (db.runs.row(run_id) is some(saved) and manages(user, saved)) {
    result == anyones_shirts(db.shirts.row((run_id, buyer_id)))
  }

  // This runs for each order, and `get` would copy all of the spares every time.
  is_its_organizer = db.runs.read(run_id, saved => manages(user, saved)) == true
  if buyer_id != user.id and not is_its_organizer { return [] }
  stored = db.shirts.get((run_id, buyer_id)) else return []
  stored.read(private_rows.read_as(buyer_id)) else panic("shirts are their buyer's")
}

// Each order's shirts, for the organizer. They're listed as `State.orders_in` lists the orders.
pub fn shirts_by_order(db: State, user: User, run_id: Str) -> List<List<Shirt>> {
  claim succeeds == (db.runs.row(run_id) is some(saved) and manages(user, saved))
  claim if succeeds {
    result
      == db.orders_in(run_id).map(order => anyones_shirts(db.shirts.row((run_id, order.buyer_id))))
  }

  _ = run_to_manage(db, user, run_id)
  db.orders_in(run_id).map(order => shirts(db, user, run_id, order.buyer_id))
}

// Every shirt that's been ordered, for the organizer.
pub fn all_shirts(db: State, user: User, run_id: Str) -> List<Shirt> {
  claim if succeeds and valid.orders_match_shirts(db) {
    every key: (Text, Text) {
      if key.0 == run_id {
        every shirt in anyones_shirts(db.shirts.row(key)) { result.has(shirt) }
      }
    }
  }

  _ = run_to_manage(db, user, run_id)
  db.orders_in(run_id).flat_map(order => shirts(db, user, run_id, order.buyer_id))
}
