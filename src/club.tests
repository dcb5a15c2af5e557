// The club that the scenes share.
import calls { CallError, Edit, ExportCall, Seen }
import test_tabs { css }
import server/scenarios { Checkpoint, TestClient }
import ../share/details { Design, Details, Note }
import ../share/prices { Break, Count, Quote, Surcharge }
import ../share/sizes { Line, Lines, SizeName }
import ./account { joined }
import ./closing { Preview, Standing }
import ./handout { OrderRef, ShirtRef }
import ./orders
import ./people { id_of, invited }
import ./roster { Buyer }
import ./runs
import ./setup { Contents }
import ./state { Stage, UserName }
import ./takeover

// $20 each, $16 from 12 shirts and $12.50 from 24, with $25 for setting up.
pub const tee = Details {
  design: Design { title: "Club tee" },
  sizes: ["S", "M", "L"],
  quote: Quote {
    base_price: 20,
    breaks: [Break { quantity: 12, price: 16 }, Break { quantity: 24, price: 12.50 }],
    setup_fee: 25,
  },
}

// The tee in two more sizes, where 2XL is $2 extra and 3XL is $3.50.
pub const big_tee = Details {
  ..tee,
  sizes: ["S", "M", "L", "2XL", "3XL"],
  quote: Quote {
    ..tee.quote,
    surcharges: [Surcharge { size: "2XL", amount: 2 }, Surcharge { size: "3XL", amount: 3.50 }],
  },
}

// What the organizer sees of a new tee, for deleting it.
pub fn seen_tee() -> Seen<Contents> { Seen.of(Contents { details: tee, artwork_version: none }) }

// Returns Olga, who has started a group order for the tee, and its id.
pub fn started(wanted: Details = tee) -> (TestClient, Text) {
  (olga, _) = invited("olga", :organizer)
  id = olga.send(Server.setup.start(wanted))
  (olga, id)
}

pub fn change_details(organizer: TestClient, id: Str, wanted: Details) fails CallError {
  saved = organizer.send(Server.setup.to_edit(id))
  _ = organizer.send(Server.setup.update(id, Edit.of(saved, wanted)))
}

pub fn set_payment_note(organizer: TestClient, id: Str, payment_note: Note) fails CallError {
  saved = organizer.send(Server.setup.to_edit(id))
  change_details(organizer, id, Details { ..saved, payment_note })
}

pub fn lines(s: Count = 0, m: Count = 0, l: Count = 0) -> Lines {
  [
    Line { size: "S", quantity: s },
    Line { size: "M", quantity: m },
    Line { size: "L", quantity: l },
  ]
}

pub fn big_lines(
  s: Count = 0,
  m: Count = 0,
  l: Count = 0,
  xxl: Count = 0,
  xxxl: Count = 0,
) -> Lines {
  lines(s: s, m: m, l: l)
    + [Line { size: "2XL", quantity: xxl }, Line { size: "3XL", quantity: xxxl }]
}

// The call for someone's first order of the tee.
pub fn placing(id: Str, wanted: Lines, quote: Quote = tee.quote) -> ExportCall<Lines> {
  Server.orders.place(id, Seen.of(quote), Edit.of(lines(), wanted))
}

// Places or changes an order, from a screen that's up to date.
pub fn order(buyer: TestClient, id: Str, wanted: Lines) fails CallError {
  run = buyer.send(Server.runs.one(id))
  saved = sizes.tally(run.details.sizes, (run.my_order?.shirts else []).map(shirt => shirt.size))
  _ = buyer.send(Server.orders.place(id, Seen.of(run.details.quote), Edit.of(saved, wanted)))
}

// This is for the tee, which has no surcharges.
pub fn order_for_guest(organizer: TestClient, id: Str, name: UserName, wanted: Lines)
    fails CallError {
  organizer.send(Server.orders.add_guest(id, Seen.of(tee.quote.surcharges), name, wanted))
}

pub fn remove_order(organizer: TestClient, id: Str, name: Str) fails CallError {
  buyer = buyer_named(organizer, id, name)
  organizer.send(Server.orders.remove(id, buyer.id, Seen.of(buyer.shirts)))
}

fn buyer_named(organizer: TestClient, id: Str, name: Str) -> Buyer {
  buyers = organizer.send(Server.roster.get(id)).buyers
  buyers.first_where(it => it.name == name) else panic("they have ordered")
}

pub fn seen_standing(viewer: TestClient, id: Str) -> Seen<Standing> {
  run = viewer.send(Server.runs.one(id))
  Seen.of(Standing {
    count: run.count,
    quote: run.details.quote,
    reopenings: run.reopenings,
    stage: run.stage,
    pickup_note: run.pickup_note,
  })
}

// `surcharges` is everyone's, in cents. These don't read it from the roster, since the tests of
// access and privacy take each call in a scene for part of what they check.
pub fn seen_preview(viewer: TestClient, id: Str, surcharges: Int = 0) -> Seen<Preview> {
  Seen.of(Preview { standing: seen_standing(viewer, id).value, surcharges })
}

pub fn close_run(organizer: TestClient, id: Str, spares: Lines, surcharges: Int = 0)
    fails CallError {
  organizer.send(
    Server.closing.close(id, seen_preview(organizer, id, surcharges: surcharges), spares)
  )
}

pub fn reopen_run(organizer: TestClient, id: Str) fails CallError {
  organizer.send(Server.closing.reopen(id, seen_standing(organizer, id)))
}

// Says that the shirts are here, or changes the pickup.
pub fn announce(organizer: TestClient, id: Str, note: Note = "At the clubhouse") fails CallError {
  saved = organizer.send(Server.runs.one(id)).pickup_note
  _ = organizer.send(Server.handout.announce_arrival(id, Edit.of(saved, note)))
}

pub fn take_over_run(admin: TestClient, id: Str) fails CallError {
  admin.send(Server.takeover.take_over(id))
}

pub fn set_disabled(staff: TestClient, name: Str, is_disabled: Bool) fails CallError {
  staff.send(Server.people.set_disabled(id_of(staff, name), is_disabled))
}

pub fn disable(staff: TestClient, name: Str) fails CallError { set_disabled(staff, name, true) }

pub fn enable(staff: TestClient, name: Str) fails CallError { set_disabled(staff, name, false) }

pub fn share_of(buyer: TestClient, id: Str) -> Int? {
  buyer.send(Server.runs.one(id)).my_order?.share
}

// The oldest comes first.
pub fn letters_to(name: Str, since: Checkpoint) -> List<Text> {
  since.outgoing_calls("MAIL {name}@example.com").map(letter => letter.body)
}

pub fn subjects_to(name: Str, since: Checkpoint) -> List<Text> {
  since.outgoing_calls("MAIL {name}@example.com").map(letter => letter.header("subject"))
}

// In the dialog for closing.
pub fn spares_field(size: Str) -> Text { css("dialog [aria-label='How many {size}']") }

// ## A club with people in it

// Olga organizes the group order, and Ada is an admin. Ann, Bo and Cy are members, who joined in
// that order.
pub data Club {
  id: Text,
  olga: TestClient,
  ann: TestClient,
  bo: TestClient,
  cy: TestClient,
  ada: TestClient,
}

// Nobody has ordered yet.
pub fn new_club(wanted: Details = tee) -> Club {
  ((olga, id), (ada, _)) = (started(wanted: wanted), invited("ada", :admin))
  Club { id, olga, ann: joined("ann"), bo: joined("bo"), cy: joined("cy"), ada }
}

// Ann has ordered two Ms and then Bo an L, so she owes $56.67 of $85, and he owes $28.33.
pub fn with_two_orders() -> Club fails CallError {
  club = new_club(wanted: Details { ..tee, payment_note: "Olga, account 111" })
  order(club.ann, club.id, lines(m: 2))
  order(club.bo, club.id, lines(l: 1))
  club
}

// Ann has ordered two Ms of the big tee and then Bo a 2XL, so she owes $56.67 of $87, and he
// $30.33.
pub fn with_a_big_order() -> Club fails CallError {
  club = new_club(wanted: big_tee)
  order(club.ann, club.id, big_lines(m: 2))
  order(club.bo, club.id, big_lines(xxl: 1))
  club
}

// Ann has an S and 2 Ms, Bo 6 Ms and 3 Ls, and Gil, a guest, 9 Ls.
pub fn at_the_handout(spares: Lines = lines(m: 2, l: 1), stage: Stage = :arrived) -> Club
    fails CallError {
  club = new_club()
  order(club.ann, club.id, lines(s: 1, m: 2))
  order(club.bo, club.id, lines(m: 6, l: 3))
  order_for_guest(club.olga, club.id, "Gil", lines(l: 9))
  if stage is not :open { close_run(club.olga, club.id, spares) }
  if stage is :arrived { announce(club.olga, club.id) }
  club
}

// Ann has an M and a 2XL, which is $2 extra, and Bo has 9 Ms. The one spare is an L.
pub fn at_a_big_handout() -> Club fails CallError {
  club = new_club(wanted: big_tee)
  order(club.ann, club.id, big_lines(m: 1, xxl: 1))
  order(club.bo, club.id, big_lines(m: 9))
  close_run(club.olga, club.id, big_lines(l: 1), surcharges: 200)
  announce(club.olga, club.id)
  club
}

// Ada disables Olga, and takes over.
pub fn Club.replace_olga(self) fails CallError {
  disable(@ada, "olga")
  take_over_run(@ada, @id)
}

// The rest read Olga's roster.
pub fn Club.buyer(self, name: Str) -> Buyer { buyer_named(@olga, @id, name) }

pub fn Club.shirt(self, name: Str, position: Size) -> ShirtRef {
  reopenings = @olga.send(Server.runs.one(@id)).reopenings
  ShirtRef { order: OrderRef { run_id: @id, buyer_id: @buyer(name).id, reopenings }, position }
}

// The call from a screen that shows this shirt in the size `shown`.
pub fn Club.swapping(
  self,
  name: Str,
  position: Size,
  shown: SizeName,
  wanted: SizeName,
) -> ExportCall<()> {
  Server.handout.swap(@shirt(name, position), Seen.of(shown), wanted)
}

// Such as "SMM".
pub fn Club.sizes_of(self, name: Str) -> Text {
  @buyer(name).shirts.map(shirt => shirt.size).join("")
}

// How many were ordered, and how many are spare, in each size.
pub fn Club.counts(self) -> List<(Int, Int)> {
  @olga.send(Server.roster.get(@id)).by_size.map(row => (row.ordered, row.spares))
}
