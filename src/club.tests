// The club that the scenes share.
import calls { CallError, Edit, ExportCall, Seen }
import server/scenarios { Checkpoint, TestClient }
import ../share/details { Design, Details, Note }
import ../share/prices { Break, Count, Quote, Surcharge }
import ../share/sizes { Line, Lines }
import ./account { joined }
import ./closing { FinalBill, Standing }
import ./handout
import ./orders
import ./people { id_of, invited }
import ./runs
import ./setup { Contents }
import ./takeover

// $20 each, $16 from 12 shirts and $12.50 from 24, with $25 for setting up.
pub const tee = Details {
  design: Design { title: "Club tee" },
  sizes: ["S", "M", "L"],
  quote: Quote {
    base_price: 20,
    breaks: [Break { quantity: 12, price: 16 }, Break { quantity: 24, price: 12.50 }],
    setup_fee: 25,
  },
}

// The tee in two more sizes, where 2XL is $2 extra and 3XL is $3.50.
pub const big_tee = Details {
  ..tee,
  sizes: ["S", "M", "L", "2XL", "3XL"],
  quote: Quote {
    ..tee.quote,
    surcharges: [Surcharge { size: "2XL", amount: 2 }, Surcharge { size: "3XL", amount: 3.50 }],
  },
}

// What the organizer sees of a new tee, for deleting it.
pub fn seen_tee() -> Seen<Contents> { Seen.of(Contents { details: tee, artwork_version: none }) }

// Returns Olga, who has started a group order for the tee, and its id.
pub fn started(wanted: Details = tee) -> (TestClient, Text) {
  (olga, _) = invited("olga", :organizer)
  id = olga.send(Server.setup.start(wanted))
  (olga, id)
}

pub fn change_details(organizer: TestClient, id: Str, wanted: Details) fails CallError {
  saved = organizer.send(Server.setup.to_edit(id))
  _ = organizer.send(Server.setup.update(id, Edit.of(saved, wanted)))
}

pub fn lines(s: Count = 0, m: Count = 0, l: Count = 0) -> Lines {
  [
    Line { size: "S", quantity: s },
    Line { size: "M", quantity: m },
    Line { size: "L", quantity: l },
  ]
}

pub fn big_lines(
  s: Count = 0,
  m: Count = 0,
  l: Count = 0,
  xxl: Count = 0,
  xxxl: Count = 0,
) -> Lines {
  lines(s: s, m: m, l: l)
    + [Line { size: "2XL", quantity: xxl }, Line { size: "3XL", quantity: xxxl }]
}

// The call for someone's first order of the tee.
pub fn placing(id: Str, wanted: Lines, quote: Quote = tee.quote) -> ExportCall<Lines> {
  Server.orders.place(id, Seen.of(quote), Edit.of(lines(), wanted))
}

// Places or changes an order, from a screen that's up to date.
pub fn order(buyer: TestClient, id: Str, wanted: Lines) fails CallError {
  run = buyer.send(Server.runs.one(id))
  saved = sizes.tally(run.details.sizes, (run.my_order?.shirts else []).map(shirt => shirt.size))
  _ = buyer.send(Server.orders.place(id, Seen.of(run.details.quote), Edit.of(saved, wanted)))
}

pub fn seen_standing(viewer: TestClient, id: Str) -> Seen<Standing> {
  run = viewer.send(Server.runs.one(id))
  Seen.of(Standing {
    count: run.count,
    quote: run.details.quote,
    reopenings: run.reopenings,
    stage: run.stage,
    pickup_note: run.pickup_note,
  })
}

// `surcharges` is everyone's, in cents. These don't read it from the roster, since the tests of
// access and privacy take each call in a scene for part of what they check.
pub fn seen_bill(viewer: TestClient, id: Str, surcharges: Int = 0) -> Seen<FinalBill> {
  Seen.of(FinalBill { standing: seen_standing(viewer, id).value, surcharges })
}

pub fn close_run(organizer: TestClient, id: Str, spares: Lines, surcharges: Int = 0)
    fails CallError {
  organizer.send(Server.closing.close(id, seen_bill(organizer, id, surcharges: surcharges), spares))
}

pub fn reopen_run(organizer: TestClient, id: Str) fails CallError {
  organizer.send(Server.closing.reopen(id, seen_standing(organizer, id)))
}

// Says that the shirts are here, or changes the pickup.
pub fn announce(organizer: TestClient, id: Str, note: Note = "At the clubhouse") fails CallError {
  saved = organizer.send(Server.runs.one(id)).pickup_note
  _ = organizer.send(Server.handout.announce_arrival(id, Edit.of(saved, note)))
}

pub fn take_over_run(admin: TestClient, id: Str) fails CallError {
  admin.send(Server.takeover.take_over(id))
}

pub fn set_disabled(staff: TestClient, name: Str, is_disabled: Bool) fails CallError {
  staff.send(Server.people.set_disabled(id_of(staff, name), is_disabled))
}

pub fn disable(staff: TestClient, name: Str) fails CallError { set_disabled(staff, name, true) }

pub fn enable(staff: TestClient, name: Str) fails CallError { set_disabled(staff, name, false) }

// Olga organizes the tee, Ada is an admin, and the rest are members.
pub data Club {
  id: Text,
  olga: TestClient,
  ann: TestClient,
  bo: TestClient,
  cy: TestClient,
  ada: TestClient,
}

// Ada disables Olga, and takes over.
pub fn Club.replace_olga(self) fails CallError {
  disable(@ada, "olga")
  take_over_run(@ada, @id)
}

// Ann has ordered two Ms and then Bo an L, so she owes $56.67 of $85, and he owes $28.33.
pub fn with_two_orders() -> Club fails CallError {
  ((olga, id), (ada, _)) = (started(), invited("ada", :admin))
  (ann, bo, cy) = (joined("ann"), joined("bo"), joined("cy"))
  change_details(olga, id, Details { ..tee, payment_note: "Olga, account 111" })
  order(ann, id, lines(m: 2))
  order(bo, id, lines(l: 1))
  Club { id, olga, ann, bo, cy, ada }
}

// Ann has ordered two Ms of the big tee and then Bo a 2XL, so she owes $56.67 of $87, and he
// $30.33.
pub fn with_a_big_order() -> Club fails CallError {
  ((olga, id), (ada, _)) = (started(wanted: big_tee), invited("ada", :admin))
  (ann, bo, cy) = (joined("ann"), joined("bo"), joined("cy"))
  order(ann, id, big_lines(m: 2))
  order(bo, id, big_lines(xxl: 1))
  Club { id, olga, ann, bo, cy, ada }
}

pub fn share_of(buyer: TestClient, id: Str) -> Int? {
  buyer.send(Server.runs.one(id)).my_order?.share
}

// The oldest comes first.
pub fn letters_to(name: Str, since: Checkpoint) -> List<Text> {
  since.outgoing_calls("MAIL {name}@example.com").map(letter => letter.body)
}
