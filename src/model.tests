// Compares the server with a plain model of NOTES.md. A server that refused everything would keep
// every proved rule, so this checks that each fair request is accepted, and does what was asked.
import calls { Seen }
import server/scenarios { TestClient, kill, start, wait }
import ../share/costs
import ../share/details { Details }
import ../share/prices { Money, Surcharge }
import ./account { signed_in }
import ./club {
  Club, announce, change_details, close_run, lines, new_club, order, reopen_run, set_disabled, tee,
}
import ./handout { OrderRef, ShirtRef }
import ./main { play }
import ./people
import ./state { Stage }
import ./runs
import ./roster
import ../share/sizes { SizeName }
import ./orders

type Member = ann | bo | cy
type Few = Int where 0 <= it <= 4
type Nudge = Int where -1 <= it <= 1
type Extra = Int where 0 <= it <= 2
type Position = Int where 0 <= it <= 2

table Fit | label: Str {
  small   | "S"
  medium  | "M"
  large   | "L"
}

// How many dollars are added to the tee's first two prices, and to its fee, and how many are
// charged extra for an S and an L.
data Terms {
  first: Nudge = 0,
  second: Nudge = 0,
  fee: Nudge = 0,
  small: Extra = 0,
  large: Extra = 0,
}

// An order's position is in the order that they were placed.
type Step =
  | place(Member, small: Few, large: Few)
  | withdraw(Member)
  | add_guest(large: Few)
  | remove(Position)
  | close(spares: Few)
  | close_with_a_large_spare
  | reopen
  | arrive
  | flip_paid(Position)
  | flip_collected(Position, shirt: Position)
  | swap(Position, shirt: Position, wanted: Fit)
  | flip_deadline
  | reprice(Terms, lifts_deadline: Bool)
  | flip_currency
  | flip_disabled(Member)
  | restart

type Steps = List<Step> where it.size <= 8

// ## The model, which calls none of the server's code

data ModelOrder { name: Text, shirts: List<(Text, Bool)>, is_paid: Bool = false }

data Model {
  orders: List<ModelOrder> = [],
  stage: Stage = :open,
  spares: List<Text> = [],
  is_late: Bool = false,
  terms: Terms = Terms {},
  disabled: Set<Text> = Set(),
}

fn Model.bill(self, count: Int) -> Int {
  (first, second) = (2000 + 100 * @terms.first, 1600 + 100 * @terms.second)
  price = if count >= 24 { 1250 } else if count >= 12 { second } else { first }
  if count == 0 { 0 } else { 2500 + 100 * @terms.fee + price * count }
}

fn new_order(name: Str, small: Few, large: Few) -> ModelOrder {
  ModelOrder {
    name,
    shirts: List.filled(small, (Text("S"), false)) + List.filled(large, (Text("L"), false)),
  }
}

fn Model.count(self) -> Int { @orders.sum(it => it.shirts.size) }

fn Model.surcharges(self, buyer: ModelOrder) -> Int {
  buyer.shirts.sum(shirt => @surcharge(shirt.0))
}

fn Model.surcharge(self, size: Str) -> Int {
  100 * if size == "S" { @terms.small } else if size == "L" { @terms.large } else { 0 }
}

// Deals the shared part out a cent at a time, to each shirt in turn, on top of each order's
// surcharges.
fn Model.deal(self, bill: Int) -> List<Int> {
  var owed = @orders.map(it => @surcharges(it)), payers = List<Int>()
  for at, it in @orders { payers.append(List.filled(it.shirts.size, at)) }
  for cent in 0..bill { owed[payers[cent % payers.size]] += 1 }
  owed
}

fn Model.is_shut_out(self, step: Step) -> Bool {
  step is :place(member, _, _) | :withdraw(member) and @disabled.has(member.name)
}

// Returns whether the step is allowed.
fn Model.apply(edit self, step: Step) -> Bool {
  is_open = @stage is :open
  match step {
    :place(member, small, large) if is_open and not @is_late and small + large > 0 => {
      wanted = new_order(member.name, small, large)
      if @orders.find_where(it => it.name == member.name) is some(at) {
        @orders[at] = wanted
      } else {
        @orders.push(wanted)
      }
    }
    :withdraw(member) if is_open and not @is_late => @orders.retain(it => it.name != member.name)
    :add_guest(large) if is_open and large > 0 => @orders.push(new_order("Gran", 0, large))
    :remove(at) if is_open => if at < @orders.size { _ = @orders.remove(at) }
    :close(spares) if is_open and @count() > 0 => {
      if spares > 0 and @bill(@count() + spares) >= @bill(@count()) { return false }
      (@stage, @spares) = (:closed, List.filled(spares, Text("M")))
    }
    :close_with_a_large_spare if @terms.large == 0 => {
      if not @apply(:close(1)) { return false }
      @spares = ["L"]
    }
    :reopen if not is_open => {
      if @orders.any(it => it.is_paid or it.shirts.any(shirt => shirt.1)) { return false }
      (@stage, @spares) = (:open, [])
    }
    :arrive if not is_open => @stage = :arrived
    :flip_paid(at) if not is_open and at < @orders.size =>
      @orders[at].is_paid = not @orders[at].is_paid
    :flip_collected(at, shirt) if not is_open and shirt < (@orders.get(at)?.shirts.size else 0) =>
      @orders[at].shirts[shirt].1 = not @orders[at].shirts[shirt].1
    :swap(at, shirt, wanted) if @stage is :arrived => {
      size = copy @orders.get(at)?.shirts.get(shirt)?.0 else return false
      if size == wanted.label or @surcharge(size) > 0 { return false }
      _ = @spares.remove(@spares.find(wanted.label) else return false)
      @spares.push(size)
      @orders[at].shirts[shirt].0 = wanted.label
    }
    :flip_deadline => @is_late = not @is_late
    :reprice(terms, lifts_deadline) if is_open or terms == @terms => {
      edited = Model { ..self, terms }
      agreed = @deal(@bill(@count()))
      for at, asked in edited.deal(edited.bill(@count())) {
        if asked > agreed[at] and @is_late and not lifts_deadline { return false }
      }

      @terms = terms
      if lifts_deadline { @is_late = false }
    }
    :flip_currency if is_open and (not @is_late or @count() == 0) => {}
    :flip_disabled(member) => if not @disabled.add(member.name) {
      @disabled.swap_remove(member.name)
    }
    :restart => {}
    else => return false
  }

  true
}

// ## The server

fn Club.client(self, member: Member) -> edit TestClient {
  match member {
    :ann => @ann
    :bo => @bo
    :cy => @cy
  }
}

// Takes the step from a screen that's up to date.
fn Club.apply(edit self, step: Step) fails calls.CallError {
  (id, run, buyers) =
    (@id, @olga.send(Server.runs.one(@id)), @olga.send(Server.roster.get(@id)).buyers)
  surcharges = buyers.sum(buyer => buyer.surcharges)
  refs = List.filled_by(3, at => OrderRef {
    run_id: id,
    buyer_id: buyers.get(at)?.id else "nobody",
    reopenings: run.reopenings,
  })

  match step {
    :place(member, small, large) => order(@client(member), id, lines(s: small, l: large))
    :withdraw(member) => {
      shirts = buyers.first_where(it => it.name == member.name)?.shirts else []
      seen = Seen.of(sizes.tally(tee.sizes, shirts.map(shirt => shirt.size)))
      @client(member).send(Server.orders.withdraw(id, seen))
    }
    :add_guest(large) => @olga.send(
      Server.orders.add_guest(id, Seen.of(run.details.quote.surcharges), "Gran", lines(l: large))
    )
    :remove(at) => @olga.send(
      Server.orders.remove(id, refs[at].buyer_id, Seen.of(buyers.get(at)?.shirts else []))
    )
    :close(spares) => close_run(@olga, id, lines(m: spares), surcharges: surcharges)
    :close_with_a_large_spare => close_run(@olga, id, lines(l: 1), surcharges: surcharges)
    :reopen => reopen_run(@olga, id)
    :arrive => announce(@olga, id, note: "Here")
    :flip_paid(at) => @olga.send(Server.handout.set_paid(refs[at], buyers.get(at)?.is_paid != true))
    :flip_collected(at, position) => {
      was_collected = buyers.get(at)?.shirts.get(position)?.is_collected == true
      @olga.send(
        Server.handout.set_collected(ShirtRef { order: refs[at], position }, not was_collected)
      )
    }
    :swap(at, position, wanted) => {
      seen = Seen<SizeName>.of(buyers.get(at)?.shirts.get(position)?.size else "S")
      @olga.send(Server.handout.swap(ShirtRef { order: refs[at], position }, seen, wanted.label))
    }
    :flip_deadline => {
      deadline: Moment? = if run.details.deadline is none { Clock.now() + 5s } else { none }
      change_details(@olga, id, Details { ..run.details, deadline })
      wait(5s)
    }
    :reprice(terms, lifts_deadline) => {
      var wanted: Details = run.details
      wanted.quote.base_price = Money(20 + terms.first)
      wanted.quote.breaks[0].price = Money(16 + terms.second)
      wanted.quote.setup_fee = Money(25 + terms.fee)
      wanted.quote.surcharges = [
        Surcharge { size: "S", amount: Money(terms.small) },
        Surcharge { size: "L", amount: Money(terms.large) },
      ]

      if lifts_deadline { wanted.deadline = none }
      change_details(@olga, id, wanted)
    }
    :flip_currency => {
      var wanted: Details = run.details
      wanted.quote.currency = if wanted.quote.currency is :usd { :eur } else { :usd }
      change_details(@olga, id, wanted)
    }
    :flip_disabled(member) => {
      was_disabled =
        @olga.send(Server.people.list()).any(it => it.name == member.name and it.is_disabled)
      set_disabled(@olga, member.name, not was_disabled)
      if was_disabled { @client(member) = signed_in(member.name) }
    }
    :restart => {
      kill()
      start([])
    }
  }
}

fn Club.expect_same(self, model: Model) fails calls.CallError {
  count = model.count()
  owed = model.deal(model.bill(count + model.spares.size))
  listed = @olga.send(Server.roster.get(@id))
  expect listed.buyers.map(it => ModelOrder {
    name: it.name,
    shirts: pairs(it.shirts),
    is_paid: it.is_paid,
  }) == model.orders

  for buyer in listed.buyers {
    expect buyer.is_disabled == model.disabled.has(buyer.name)
    expect if buyer.name == "Gran" {
      buyer.email is none
    } else {
      buyer.email == "{buyer.name}@example.com"
    }
  }

  expect listed.buyers.map(it => it.share) == owed
  expect listed.buyers.map(it => it.surcharges) == model.orders.map(it => model.surcharges(it))
  expect listed.by_size.map(it => (it.ordered, it.spares)) == Fit.all.map(
    fit => (
      model.orders.sum(it => it.shirts.count(shirt => shirt.0 == fit.label)),
      model.spares.count(size => size == fit.label),
    )
  )

  // The page works out the whole bill like this.
  quote = @olga.send(Server.runs.one(@id)).details.quote
  ordered = listed.by_size.map(row => sizes.Line { size: row.size, quantity: row.ordered })
  expect quote.bill(count + model.spares.size) + costs.surcharges_on(ordered, quote) == owed.sum()

  at_best = model.deal(List.filled_by(25, spares => model.bill(count + spares)).min() else 0)
  for member in Member.all {
    if model.disabled.has(member.name) { continue }
    run = @client(member).send(Server.runs.one(@id))
    expect run.count == count and run.spares == model.spares.size and run.stage == model.stage
    expect run.is_taking_orders == (model.stage is :open and not model.is_late)
    own = model.orders.find_where(it => it.name == member.name)
    expect run.my_order?.surcharges == own.map(at => model.surcharges(model.orders[at]))
    expect run.pickup_note == if model.stage is :arrived and own is not none { "Here" } else { "" }
    expect run.my_order.map(it => (pairs(it.shirts), it.is_paid, it.share, it.best_share))
      == own.map(
        at => (copy model.orders[at].shirts, model.orders[at].is_paid, owed[at], at_best[at])
      )
  }
}

fn pairs(shirts: [runs.ShownShirt]) -> List<(Text, Bool)> {
  shirts.map(it => (Text(it.size), it.is_collected))
}

fn compare(steps: [Step]) {
  play(() => {
    var club = new_club(), model = Model {}
    for step in steps {
      if model.is_shut_out(step) {
        expect club.apply(step) fails e and e.kind is :signed_out
      } else if model.apply(step) {
        club.apply(step)
      } else {
        expect club.apply(step) fails e and e.kind is :invalid | :not_found
      }

      club.expect_same(model)
    }
  })
}

// It starts near the first break, and tries to close halfway, or few runs would get as far as
// ticks.
test "the server agrees with a plain model" (terms: Terms, early: Steps, spares: Few, late: Steps)
    with scenarios {
  set_time_limit(5m)
  opening: List<Step> = [:reprice(terms, false), :place(:cy, 3, 4), :place(:ann, 2, 2)]
  closing: List<Step> = [:close(spares), :close(0)]
  compare(opening + early + closing + late)
}

test "the organizer carries on after the deadline, and a reopening starts afresh" with scenarios {
  compare([
    :place(:bo, 4, 4), :place(:ann, 1, 0), :flip_deadline, :place(:cy, 1, 0), :withdraw(:bo),
    :add_guest(3), :remove(1), :close(1), :flip_collected(1, 2), :arrive, :reopen,
    :flip_collected(1, 2), :restart, :reopen, :flip_deadline, :withdraw(:bo), :remove(0), :close(0),
  ])
}

// Eleven shirts are billed at the first price, though a spare would get them the second.
test "late prices are judged by the shirts ordered, after a reopening too" (terms: Terms)
    with scenarios {
  set_time_limit(5m)
  history: List<Step> = [:place(:cy, 3, 4), :add_guest(4), :close(1), :reopen, :add_guest(1)]
  edits: List<Step> = [
    :flip_deadline,
    :flip_currency,
    :reprice(terms, false),
    :withdraw(:cy),
    :reprice(terms, true),
    :withdraw(:cy),
  ]
  compare(history[..each(0, 2, 4, 5)] + edits)
}

// Cy has only Ls, so a lower surcharge can make up for a higher price until Ann orders an S.
test "late surcharges are judged by each buyer's share" (agreed: Terms, asked: Terms)
    with scenarios {
  set_time_limit(5m)
  history: List<Step> = [:reprice(agreed, false), :place(:cy, 0, 3), :place(:ann, 1, 0)]
  compare(history[..each(2, 3)] + [Step.flip_deadline, Step.reprice(asked, false)])
}

test "a higher price is saved after the deadline if it's made up to every buyer" with scenarios {
  compare([
    :reprice(Terms { large: 2 }, false),
    :place(:cy, 0, 4),
    :add_guest(4),
    :add_guest(3),
    :flip_deadline,
    :close_with_a_large_spare,
    :reprice(Terms { first: 1, large: 2 }, false),
    :reprice(Terms { first: 1, large: 1 }, false),
    :reprice(Terms { first: 1 }, false),
    :close_with_a_large_spare,
    :reprice(Terms { first: 1, small: 1 }, true),
  ])
}

type Swaps = List<(Position, Position, Fit)> where it.size <= 6

// Few of the runs above get as far as a swap. Here Cy has S, L, L, L, Ann has S, S, L, and Gran has
// three Ls, with two spare Ms.
test "swaps agree with the model, whatever comes between them" (
  small: Extra,
  early: Swaps,
  between: Steps,
  late: Swaps,
) with scenarios {
  set_time_limit(5m)
  var steps: List<Step> = [
    :reprice(Terms { small }, false), :place(:cy, 1, 3), :place(:ann, 2, 1), :add_guest(3),
    :close(2), :arrive, :swap(2, 0, :medium),
  ]

  for (at, shirt, wanted) in early { steps.push(:swap(at, shirt, wanted)) }
  steps.append(between)
  for (at, shirt, wanted) in late { steps.push(:swap(at, shirt, wanted)) }
  compare(steps)
}

test "a swapped size can be changed, and closed with new spares, after a reopening" with scenarios {
  compare([
    :place(:cy, 3, 4), :place(:ann, 2, 2), :close(1), :swap(1, 0, :medium), :arrive,
    :swap(1, 0, :medium), :swap(0, 0, :medium), :reopen, :reprice(Terms { small: 1 }, false),
    :close_with_a_large_spare, :arrive, :swap(1, 1, :large), :swap(1, 0, :large),
    :swap(1, 2, :medium), :restart, :reopen, :place(:ann, 1, 0), :withdraw(:cy),
  ])
}
