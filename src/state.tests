// These tests break each rule on purpose. The mutations never do, so nothing else would notice if a
// rule were weakened or removed.
import ./club { tee }
import ./shares

const now = Moment.epoch()

// Olga organizes an open tee, a cap whose deadline has just come, and a vest that has closed. Ann
// has ordered an M of each.
fn sample_state() -> State {
  var db = State {}
  for id in ["ann", "bo", "cy", "olga"] { db.names.put(id, "A member") }
  db.runs.put("tee", Run { organizer_id: "olga", details: tee })
  db.runs.put("cap", Run { organizer_id: "olga", details: Details { ..tee, deadline: now } })
  db.runs.put("vest", Run { organizer_id: "olga", details: tee })
  for id in db.runs.all().keys() { force_order(edit db, id, "ann", ["M"]) }
  edit_run(edit db, "vest", run => { run.stage = :closed })
  db
}

// Sets or removes an order, with none of the mutations' checks.
fn force_order(edit db: State, run_id: Str, buyer_id: Str, chosen: [SizeName]) {
  key: (Text, Text) = (run_id, buyer_id)
  more = chosen.size - (db.orders.get(key)?.count else 0)
  edit_run(edit db, run_id, run => { run.count += more })
  if chosen.is_empty() {
    db.orders.remove(key)
    db.shirts.remove(key)
  } else {
    db.orders.put(key, Order { run_id, buyer_id, count: chosen.size })
    db.shirts.put(key, Private(buyer_id, chosen.map(size => Shirt { size })))
  }
}

fn edit_run(edit db: State, id: Str, change: fn(edit Run)) { _ = db.runs.update(id, change) }

table role_of(user_id: Str) -> Role {
  "olga" or "omar" => :organizer
  "admin"          => :admin
  else             => :member
}

// Returns the name of the rule that this edit breaks, or "" if it breaks none.
fn broken_by(user_id: Str, make_edit: fn(edit State)) -> Text {
  broken_from(sample_state(), user_id, make_edit)
}

fn broken_from(before: State, user_id: Str, make_edit: fn(edit State)) -> Text {
  var after = copy before, tx = saved_state.fake_tx(user_id, now, role_of(user_id).rank())
  make_edit(edit after)
  saved_state.run_rules(before, after, edit tx)
  if tx.broken_rule is some(rule) { "{rule.text()}" } else { "" }
}

test "only staff can set someone else's name" {
  expect broken_by(each("ann", "olga"), db => db.names.put("ann", "Ann")) == ""
  expect broken_by("bo", db => db.names.put("ann", "Ann")).contains("someone else's name")
}

test "nobody gives a role in someone else's name" {
  expect broken_by("admin", db => db.role_givers.put("eve", "admin")) == ""
  expect broken_by("admin", db => db.role_givers.put("eve", "max")).contains("gives a role")
}

test "only an organizer starts a group order, in their own name" {
  rule = "only an organizer starts"
  (olgas, anns) =
    (Run { organizer_id: "olga", details: tee }, Run { organizer_id: "ann", details: tee })
  expect broken_by("olga", db => db.runs.put("new", olgas)) == ""
  expect broken_by("omar", db => db.runs.put("new", olgas)).contains(rule)
  expect broken_by("ann", db => db.runs.put("new", anns)).contains(rule)
}

test "only its organizer changes a group order" {
  user_id = each("olga", "omar", "ann", "admin")
  broken = broken_by(user_id, db => edit_run(edit db, "tee", run => {
    run.details.payment_note = "Pay me"
  }))

  expect if user_id == "olga" { broken == "" } else { broken.contains("only its organizer") }
}

test "nobody's call takes back a takeover's letter" {
  var before = sample_state()
  letter = TakeoverLetter {
    announcement: "Ada has it",
    warning: "",
    had_closed: false,
    is_to_former: false,
  }

  before.unsent.put(("tee", "ann"), Unsent { takeovers: [letter] })
  user_id = each("", "olga", "admin")
  broken = broken_from(before, user_id, db => db.unsent.remove(("tee", "ann")))
  expect if user_id == "" { broken == "" } else { broken.contains("takeover's letter") }
}

test "nobody orders in another member's name" {
  rule = "another member's"
  expect broken_by("olga", db => force_order(edit db, "tee", "guest", ["L"])) == ""
  expect broken_by("bo", db => force_order(edit db, "tee", "guest", ["L"])).contains(rule)
  expect broken_by("ann", db => force_order(edit db, "tee", "ann", ["L"])) == ""
  expect broken_by("olga", db => force_order(edit db, "tee", "ann", [])) == ""
  expect broken_by("bo", db => force_order(edit db, "tee", "ann", [])).contains(rule)
  expect broken_by(each("bo", "olga"), db => force_order(edit db, "tee", each("ann", "cy"), ["L"]))
    .contains(rule)
}

test "no member changes an order after the deadline" {
  expect broken_by("ann", db => force_order(edit db, "cap", "ann", ["L"])).contains("deadline")
  expect broken_by("ann", db => force_order(edit db, "cap", "ann", [])).contains("deadline")
}

test "new prices raise a share only if members can withdraw" {
  (id, fee) = (each("tee", "cap"), prices.Money.units(each(2499, 2500, 2501)))
  (currency, is_extended) = (each(prices.Currency.usd, prices.Currency.eur), each(false, true))
  broken = broken_by("olga", db => edit_run(edit db, id, run => {
    run.details.quote.setup_fee = fee
    run.details.quote.currency = currency
    if is_extended { run.details.deadline = now + 1ms }
  }))

  is_trap = id == "cap" and not is_extended and (fee > 25 or currency is :eur)
  expect if is_trap { broken.contains("can withdraw") } else { broken == "" }
}

// Ann's M was $20 and $2 extra. Bo's L, if he has ordered one, was $20.
test "a late edit is judged by each buyer's share, and not by the bill" {
  var before = sample_state()
  has_bo_ordered = each(false, true)
  if has_bo_ordered { force_order(edit before, "cap", "bo", ["L"]) }
  edit_run(edit before, "cap", run => {
    run.details.quote.surcharges = [prices.Surcharge { size: "M", amount: 2 }]
  })

  (price, extra) = (each(19..=21), each(0..=4))
  broken = broken_from(before, "olga", db => edit_run(edit db, "cap", run => {
    run.details.quote.base_price = prices.Money(price)
    run.details.quote.surcharges[0].amount = prices.Money(extra)
  }))

  is_trap = price + extra > 22 or (has_bo_ordered and price > 20)
  expect if is_trap { broken.contains("can withdraw") } else { broken == "" }
}

test "every shirt is in a size that's offered" {
  expect broken_by("ann", db => force_order(edit db, "tee", "ann", ["XXS"])).contains("offered")
  expect broken_by("olga", db => edit_run(edit db, "tee", run => { run.details.sizes = ["S"] }))
    .contains("offered")
}

test "the overall count is the sum of everyone's shirts" {
  expect broken_by("ann", db => edit_run(edit db, "tee", run => { run.count = 24 }))
    .contains("overall count")
}

test "a group order that has orders can't be deleted" {
  expect broken_by("olga", db => db.runs.remove("tee")).contains("isn't deleted")
  expect broken_by("olga", db => {
    force_order(edit db, "tee", "ann", [])
    db.runs.remove("tee")
  }).contains("isn't deleted")
}

test "a group order with no shirts can be deleted, but not closed" {
  var empty = sample_state()
  force_order(edit empty, "tee", "ann", [])
  expect broken_from(empty, "olga", db => db.runs.remove("tee")) == ""
  expect broken_from(empty, "omar", db => db.runs.remove("tee")).contains("only its organizer")
  expect broken_from(empty, "olga", db => edit_run(edit db, "tee", run => { run.stage = :closed }))
    .contains("no shirts")
}

test "one person orders up to 50 shirts" {
  fifty = List.filled(50, SizeName("M"))
  expect broken_by("ann", db => force_order(edit db, "tee", "ann", fifty)) == ""
  expect broken_by("ann", db => force_order(edit db, "tee", "ann", fifty + ["L"])).contains("limit")
}

test "every spare is in a size that's offered" {
  expect broken_by("olga", db => edit_run(edit db, "tee", run => {
    run.details.quote.breaks = [prices.Break { quantity: 2, price: 9 }]
    run.stage = :closed
    run.spares = ["XXS"]
  })).contains("every spare")
}

test "no spare is in a size that has a surcharge" {
  size: SizeName = each("S", "L")
  broken = broken_by("olga", db => edit_run(edit db, "tee", run => {
    run.details.quote.breaks = [prices.Break { quantity: 2, price: 9 }]
    run.details.quote.surcharges = [prices.Surcharge { size: "L", amount: 0.01 }]
    run.stage = :closed
    run.spares = [size]
  }))

  expect if size == "L" { broken.contains("no spare") } else { broken == "" }
}

test "an organizer who has been demoted can do only what a member can" {
  var demoted = sample_state()
  for id in demoted.runs.all().keys() {
    edit_run(edit demoted, id, run => { run.organizer_id = "cy" })
  }

  expect broken_from(demoted, "cy", db => force_order(edit db, "tee", "cy", ["L"])) == ""
  expect broken_from(demoted, "cy", db => force_order(edit db, "cap", "cy", ["L"]))
    .contains("deadline")
  expect broken_from(demoted, "cy", db => force_order(edit db, "tee", "ann", []))
    .contains("another member's")
  expect broken_from(demoted, "cy", db => edit_run(edit db, "tee", run => { run.stage = :closed }))
    .contains("only its organizer changes")
  expect broken_from(demoted, "cy", db => tick_off(edit db, "vest", :payment)).contains("ticks off")
}

// These tests have no accounts, so Olga counts as having left.
test "only an admin takes over" {
  user_id = each("admin", "omar", "ann")
  broken = broken_by(user_id, db => edit_run(edit db, "tee", run => { run.organizer_id = user_id }))
  expect (broken == "") == (user_id == "admin")
}

test "a takeover clears how to pay, and changes nothing else" {
  var noted = sample_state()
  id = each("tee", "vest")
  edit_run(edit noted, id, run => { run.details.payment_note = "Pay Olga" })
  (payment_note, pickup_note) = (each("", "Pay Olga", "Pay me"), each("", "My porch"))
  broken = broken_from(noted, "admin", db => edit_run(edit db, id, run => {
    run.organizer_id = "admin"
    run.details.payment_note = payment_note
    run.pickup_note = pickup_note
  }))

  expect (broken == "") == (payment_note == "" and pickup_note == "")
  expect broken.contains("inherit") == (payment_note != "")
}

test "an order has as many shirts as it says, which are its buyer's" {
  (rule, medium) = ("as many shirts", Shirt { size: "M" })
  expect broken_by("ann", db => db.shirts.remove(("tee", "ann"))).contains(rule)
  expect broken_by("ann", db => db.shirts.put(("tee", "ann"), Private("ann", [medium, medium])))
    .contains(rule)
  expect broken_by("ann", db => db.shirts.put(("tee", "ann"), Private("bo", [medium])))
    .contains(rule)
  expect broken_by("bo", db => db.shirts.put(("tee", "bo"), Private("bo", [medium]))).contains(rule)

  // The bill would be for two shirts, and the printer would make one.
  expect broken_by("ann", db => {
    _ = db.orders.update(("tee", "ann"), order => { order.count = 2 })
    edit_run(edit db, "tee", run => { run.count = 2 })
  }).contains(rule)

  // Bo would be shown and mailed Ann's share.
  expect broken_by("ann", db => {
    _ = db.orders.update(("tee", "ann"), order => { order.buyer_id = "bo" })
  }).contains(rule)
}

test "nobody's share changes while a group order is closed" {
  rule = "nobody's share"
  expect broken_by("bo", db => force_order(edit db, "vest", "bo", ["L"])).contains(rule)
  expect broken_by("olga", db => force_order(edit db, "vest", "ann", [])).contains(rule)
  expect broken_by("olga", db => edit_run(edit db, "vest", run => {
    run.details.quote.setup_fee = 0
  })).contains(rule)

  expect broken_by("olga", db => {
    _ = db.orders.update(("vest", "ann"), order => { order.turn = "last" })
  }).contains(rule)

  expect broken_by("olga", db => {
    _ = db.orders.update(("vest", "ann"), order => { order.guest_name = "Gran" })
  }).contains(rule)
}

test "orders that were saved without turns keep their shares" {
  var db = sample_state()
  for buyer_id in ["cy", "bo"] { force_order(edit db, "tee", buyer_id, ["M"]) }
  orders = db.orders_in("tee")
  expect orders.map(order => order.buyer_id) == ["ann", "bo", "cy"]
  expect db.runs.get("tee") is some(run) and shares.parts_of_bill(run, orders) == [2834, 2833, 2833]
}

test "spares are bought only if they make the bill strictly lower" {
  // One shirt is $20, so two at $10 are no cheaper.
  price = each(prices.Money(10), prices.Money(9))
  broken = broken_by("olga", db => edit_run(edit db, "tee", run => {
    run.details.quote.breaks = [prices.Break { quantity: 2, price }]
    run.stage = :closed
    run.spares = ["M"]
  }))

  expect if price < 10 { broken == "" } else { broken.contains("strictly lower") }
}

type Tick = payment | shirt

fn tick_off(edit db: State, run_id: Str, tick: Tick) {
  match tick {
    :payment => _ = db.orders.update((run_id, "ann"), order => { order.is_paid = true })
    :shirt =>
      db.shirts.put((run_id, "ann"), Private("ann", [Shirt { size: "M", is_collected: true }]))
  }
}

test "only its organizer ticks things off, after the closing" (tick: Tick) {
  expect broken_by("olga", db => tick_off(edit db, "vest", tick)) == ""
  expect broken_by("olga", db => tick_off(edit db, "tee", tick)).contains("ticks off")
  expect broken_by("ann", db => tick_off(edit db, "vest", tick)).contains("ticks off")
}

test "a group order isn't reopened while anything is ticked off" (tick: Tick) {
  var ticked = sample_state()
  tick_off(edit ticked, "vest", tick)
  expect broken_from(ticked, "olga", db => edit_run(edit db, "vest", run => { run.stage = :open }))
    .contains("reopened")
}

// The vest is a dollar from five shirts on, and an XL is $2 extra. Ann has an M and an XL, Bo has
// an M, and the spares are an S and an L.
fn with_spares(stage: Stage = :arrived) -> State {
  var db = sample_state()
  force_order(edit db, "vest", "ann", ["M", "XL"])
  force_order(edit db, "vest", "bo", ["M"])
  edit_run(edit db, "vest", run => {
    run.details.sizes = ["S", "M", "L", "XL"]
    run.details.quote.breaks = [prices.Break { quantity: 5, price: 1 }]
    run.details.quote.surcharges = [prices.Surcharge { size: "XL", amount: 2 }]
    run.stage = stage
    run.spares = ["S", "L"]
  })

  db
}

fn resize(edit db: State, anns: [SizeName], bos: [SizeName], spares: List<SizeName>) {
  if anns != ["M", "XL"] { force_order(edit db, "vest", "ann", anns) }
  if bos != ["M"] { force_order(edit db, "vest", "bo", bos) }
  edit_run(edit db, "vest", run => { run.spares = spares })
}

test "only its organizer swaps, once the shirts are here" {
  (user_id, stage) = (each("olga", "ann", "omar", "admin"), each(Stage.closed, Stage.arrived))
  broken = broken_from(
    with_spares(stage: stage),
    user_id,
    db => resize(edit db, ["L", "XL"], ["M"], ["S", "M"]),
  )
  expect (broken == "") == (user_id == "olga" and stage is :arrived)
}

test "after the closing, a shirt changes size only by swapping it for a spare" {
  rule = "only by swapping"
  expect broken_by("ann", db => force_order(edit db, "vest", "ann", ["L"])).contains(rule)

  // It's the same if the buyers are guests, whose sizes the organizer chose.
  var before = with_spares()
  if each(false, true) {
    for id in ["ann", "bo"] { before.names.remove(id) }
  }

  // Ann's L is still a spare, or her M isn't one, or the wrong spare has gone.
  spares: List<SizeName> = each(["S", "L"], ["S", "S"], ["M", "L"], ["M", "M"])
  expect broken_from(before, "olga", db => resize(edit db, ["L", "XL"], ["M"], spares))
    .contains(rule)

  // Both of them get the one L.
  expect broken_from(before, "olga", db => resize(edit db, ["L", "XL"], ["L"], ["S", "M"]))
    .contains(rule)
}

test "a spare changes size only when a shirt is swapped for it" {
  // A spare L turns into an M by itself, or as a shirt in another group order goes the other way.
  is_offset = each(false, true)
  var before = with_spares()
  force_order(edit before, "tee", "guest", ["M"])
  expect broken_from(before, "olga", db => {
    resize(edit db, ["M", "XL"], ["M"], ["S", "M"])
    if is_offset { force_order(edit db, "tee", "guest", ["L"]) }
  }).contains("a spare changes size only")
}

test "a swap doesn't drop a surcharge from a share" {
  expect broken_from(with_spares(), "olga", db => resize(edit db, ["M", "L"], ["M"], ["S", "XL"]))
    .contains("nobody's share")
}
