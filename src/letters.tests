import calls { Seen }
import server/scenarios {
  Checkpoint, TestClient, checkpoint, kill, last_as_reply, set_peer, start, wait,
}
import ../share/details { Details }
import ../share/prices { Money, Quote }
import ./account { joined, signed_in }
import ./club {
  announce, change_details, close_run, disable, lines, order, reopen_run, started, tee,
}
import ./handout
import ./main { play }
import ./orders
import ./people { invited }
import ./roster
import ./runs

with scenarios

// The newest mail to someone, or "" if there's none.
fn mail_to(name: Str, since: Checkpoint) -> Text {
  wait(20s)
  sent = since.outgoing_calls("MAIL {name}@example.com")
  if sent.is_empty() { "" } else { copy last_as_reply(sent).body }
}

test "those who ordered are mailed their own share, and then where to collect" {
  play(() => {
    ((olga, id), _) = (started(), joined("cy"))
    change_details(olga, id, Details { ..tee, payment_note: "Cash, please." })
    order(joined("ann"), id, lines(m: 6))
    order(joined("bo"), id, lines(l: 4))
    since = checkpoint()
    close_run(olga, id, lines(m: 2))
    expect mail_to("ann", since).contains("Your share is 130.20 USD. Cash, please.")
    expect mail_to("bo", since).contains("Your share is 86.80 USD.")

    announce(olga, id, note: "At the clubhouse.")
    expect mail_to("bo", since).contains("ready to collect. At the clubhouse.")
    expect mail_to("bo", since).contains("https://app.example/shirts/{id}")
    expect mail_to("cy", since) == ""
  })
}

test "a member is told of new prices, a reopening and the removal of their order" {
  play(() => {
    (olga, id) = started()
    order(joined("ann"), id, lines(m: 1))
    since = checkpoint()
    change_details(olga, id, Details { ..tee, payment_note: "Cash" })
    expect mail_to("ann", since) == ""
    change_details(olga, id, Details { ..tee, quote: Quote { base_price: 30 } })
    expect mail_to("ann", since).contains("prices for Club tee have changed")

    close_run(olga, id, lines())
    expect mail_to("ann", since).contains("30.00 USD")
    reopen_run(olga, id)
    expect mail_to("ann", since).contains("don't pay yet")

    anns = copy olga.send(Server.roster.get(id)).buyers[0]
    olga.send(Server.orders.remove(id, anns.id, Seen.of(anns.shirts)))
    expect mail_to("ann", since).contains("removed your order")
  })
}

test "nobody is asked to pay twice, and the organizer and those who have left aren't mailed" {
  play(() => {
    ((olga, id), (bo, _)) = (started(), invited("bo"))
    for buyer in [joined("ann"), copy bo, copy olga] { order(buyer, id, lines(m: 1)) }
    disable(signed_in("admin"), "bo")
    since = checkpoint()
    close_run(olga, id, lines())
    expect mail_to("ann", since).contains("Your share is 28.34 USD.")

    buyer_id = copy olga.send(Server.roster.get(id)).buyers[0].id
    olga.send(
      Server.handout.set_paid(handout.OrderRef { run_id: id, buyer_id, reopenings: 0 }, true)
    )
    announce(olga, id, note: "At the clubhouse.")
    latest = mail_to("ann", since)
    expect latest.contains("You've paid.") and not latest.contains("Your share")
    expect mail_to("olga", since) == "" and mail_to("bo", since) == ""
  })
}

test "a corrected account number reaches a member, though the relay was down" {
  play(() => {
    (olga, id) = started()
    order(joined("ann"), id, lines(m: 1))
    change_details(olga, id, Details { ..tee, payment_note: "Account 111" })
    since = checkpoint()
    set_peer("smtp", :down)
    close_run(olga, id, lines())
    change_details(olga, id, Details { ..tee, payment_note: "Account 222" })
    wait(1m)
    set_peer("smtp", :ok)
    wait(20m)
    expect mail_to("ann", since).contains("Your share is 45.00 USD. Account 222")
    expect since.outgoing_calls("MAIL").size == 1
  })
}

test "a letter waits three days for the relay, and one that it refuses isn't tried again" {
  set_time_limit(2m)
  play(() => {
    (olga, id) = started()
    order(joined("ann"), id, lines(m: 1))
    (is_refused, outage) = (each(false, true), each(70h, 80h))
    set_peer("smtp", if is_refused { :status(550) } else { :down })
    close_run(olga, id, lines())
    wait(outage)
    set_peer("smtp", :ok)
    since = checkpoint()
    wait(30m)
    expect (mail_to("ann", since) != "") == (outage < 72h and not is_refused)
  })
}

test "a letter outlasts a start with a mail setting that's wrong" {
  play(() => {
    (olga, id) = started()
    order(joined("ann"), id, lines(m: 1))
    since = checkpoint()
    start(["MAIL_FROM=mistyped"])
    close_run(olga, id, lines())
    wait(1h)
    start(["MAIL_FROM=app@example.com"])
    expect mail_to("ann", since).contains("Your share is 45.00 USD.")
  })
}

// ## Any run of changes and outages

type Few = Int where 1 <= it <= 3

type Step =
  | close_or_reopen
  | arrive(room: Few)
  | set_account(Few)
  | set_price(Few)
  | set_relay(is_up: Bool)
  | restart(has_good_settings: Bool)

type Steps = List<Step> where it.size <= 6

// A step that doesn't fit the group order's stage is skipped.
fn take_step(olga: TestClient, id: Str, step: Step) fails calls.CallError {
  run = olga.send(Server.runs.one(id))
  match step {
    :close_or_reopen if run.stage is :open => close_run(olga, id, lines())
    :close_or_reopen => reopen_run(olga, id)
    :arrive(room) => if run.stage is not :open { announce(olga, id, note: "Room {room}") }
    :set_account(number) =>
      change_details(olga, id, Details { ..run.details, payment_note: "Account {number}" })
    :set_price(cents) => if run.stage is :open {
      quote = Quote { base_price: Money.units(cents) }
      change_details(olga, id, Details { ..run.details, quote })
    }
    :set_relay(is_up) => set_peer("smtp", if is_up { :ok } else { :down }, optional: true)
    :restart(has_good_settings) => {
      kill()
      start([if has_good_settings { "MAIL_FROM=app@example.com" } else { "MAIL_FROM=mistyped" }])
    }
  }
}

test "a member who goes by their newest mail does what their screen says" (steps: Steps) {
  set_time_limit(5m)
  opening: List<Step> = [
    each(Step.set_relay(true), Step.set_relay(false), Step.restart(false)),
    :close_or_reopen,
  ]
  mending: List<Step> = [:set_relay(true), :restart(true)]
  play(() => {
    ((olga, id), ann) = (started(), joined("ann"))
    order(ann, id, lines(m: 1))
    since = checkpoint()
    for step in opening + steps + mending {
      take_step(olga, id, step)
      wait(1s)
    }

    wait(20m)
    (newest, run) = (mail_to("ann", since), ann.send(Server.runs.one(id)))
    share = Money.units(run.my_order?.share else panic("Ann has ordered"))
    expect newest.contains("Your share is") == (run.stage is not :open)
    expect run.stage is :open or newest.contains("is {share} USD. {run.details.payment_note}\n")
    expect newest.contains("ready to collect. {run.pickup_note}\n") == (run.stage is :arrived)
  })
}
