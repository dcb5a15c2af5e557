import calls
import server/scenarios { checkpoint, set_peer, start, wait }
import ../share/details { Details }
import ../share/prices { Money, Quote }
import ./account { joined, signed_in }
import ./club {
  Club, announce, change_details, close_run, disable, letters_to, lines, order, remove_order,
  reopen_run, set_payment_note, started, subjects_to, tee, with_two_orders,
}
import ./handout
import ./main { play }
import ./people { invited }
import ./roster
import ./setup
import ./story { Step, Story, mail_conditions, mending, new_story }

with scenarios

test "those who ordered are mailed their own share, and then where to collect" {
  play(() => {
    ((olga, id), _) = (started(), joined("cy"))
    change_details(olga, id, Details { ..tee, payment_note: "Cash, please." })
    order(joined("ann"), id, lines(m: 6))
    order(joined("bo"), id, lines(l: 4))
    since = checkpoint()
    close_run(olga, id, lines(m: 2))
    wait(20s)
    expect letters_to("ann", since) is [letter]
      and letter.contains("Your share is 130.20 USD. Cash, please.")
    expect letters_to("bo", since) is [letter] and letter.contains("Your share is 86.80 USD.")

    announce(olga, id, note: "At the clubhouse.")
    wait(20s)
    expect letters_to("bo", since) is [_, letter]
      and letter.contains("ready to collect. At the clubhouse.")
      and letter.contains("https://app.example/shirts/{id}")
    expect letters_to("cy", since).is_empty()
  })
}

test "a member is told of new prices, a reopening and the removal of their order" {
  play(() => {
    (olga, id) = started()
    order(joined("ann"), id, lines(m: 1))
    since = checkpoint()
    change_details(olga, id, Details { ..tee, payment_note: "Cash" })
    wait(20s)
    expect letters_to("ann", since).is_empty()
    change_details(olga, id, Details { ..tee, quote: Quote { base_price: 30 } })
    wait(20s)
    expect letters_to("ann", since) is [letter]
      and letter.contains("prices for Club tee have changed")

    close_run(olga, id, lines())
    wait(20s)
    expect letters_to("ann", since) is [_, letter] and letter.contains("30.00 USD")
    reopen_run(olga, id)
    wait(20s)
    expect letters_to("ann", since) is [_, _, letter] and letter.contains("don't pay yet")

    remove_order(olga, id, "ann")
    wait(20s)
    expect letters_to("ann", since) is [_, _, _, letter] and letter.contains("removed your order")
  })
}

test "each kind of news has its own subject and words" {
  play(() => {
    Club { id, olga, .. } = with_two_orders()
    since = checkpoint()
    var cheaper = olga.send(Server.setup.to_edit(id))
    cheaper.quote.base_price = 18
    for step in 0..6 {
      match step {
        0 => change_details(olga, id, cheaper)
        1 => close_run(olga, id, lines())
        2 => set_payment_note(olga, id, "Olga, account 222")
        3 => announce(olga, id)
        4 => reopen_run(olga, id)
        else => remove_order(olga, id, "ann")
      }

      wait(20s)
    }

    expect subjects_to("ann", since) == [
      "The prices have changed", "The order has closed", "How to pay has changed",
      "The shirts are here", "The order has reopened", "Your order was removed",
    ]

    bodies: List<Text> = [
      "The printer's prices for Club tee have changed. Please look over your order.",
      "The order for Club tee has closed.\n\nYour share is 52.67 USD. Olga, account 111",
      "The order for Club tee has closed.\n\nYour share is 52.67 USD. Olga, account 222",
      "Your order of Club tee is ready to collect. At the clubhouse\n\n"
        + "Your share is 52.67 USD. Olga, account 222",
      "The order for Club tee has reopened. Your share may change, so don't pay yet.",
      "The organizer has removed your order of Club tee.",
    ]

    expect letters_to("ann", since)
      == bodies.map(body => "{body}\n\nhttps://app.example/shirts/{id}\n")
  })
}

test "nobody is asked to pay twice, and the organizer and those who have left aren't mailed" {
  play(() => {
    ((olga, id), (bo, _)) = (started(), invited("bo"))
    for buyer in [joined("ann"), copy bo, copy olga] { order(buyer, id, lines(m: 1)) }
    disable(signed_in("admin"), "bo")
    since = checkpoint()
    close_run(olga, id, lines())
    wait(20s)
    expect letters_to("ann", since) is [letter] and letter.contains("Your share is 28.34 USD.")

    buyer_id = copy olga.send(Server.roster.get(id)).buyers[0].id
    olga.send(
      Server.handout.set_paid(handout.OrderRef { run_id: id, buyer_id, reopenings: 0 }, true)
    )
    announce(olga, id, note: "At the clubhouse.")
    wait(20s)
    expect letters_to("ann", since) is [_, letter]
      and letter.contains("You've paid.")
      and not letter.contains("Your share")
    expect letters_to("olga", since).is_empty() and letters_to("bo", since).is_empty()
  })
}

test "a corrected account number reaches a member, though the relay was down" {
  play(() => {
    (olga, id) = started()
    order(joined("ann"), id, lines(m: 1))
    change_details(olga, id, Details { ..tee, payment_note: "Account 111" })
    since = checkpoint()
    set_peer("smtp", :down)
    close_run(olga, id, lines())
    change_details(olga, id, Details { ..tee, payment_note: "Account 222" })
    wait(1m)
    set_peer("smtp", :ok)
    wait(20m)
    expect letters_to("ann", since) is [letter]
      and letter.contains("Your share is 45.00 USD. Account 222")
    expect since.outgoing_calls("MAIL").size == 1
  })
}

test "a letter waits three days for the relay, and one that it refuses isn't tried again" {
  set_time_limit(2m)
  play(() => {
    (olga, id) = started()
    order(joined("ann"), id, lines(m: 1))
    (is_refused, outage) = (each(false, true), each(70h, 80h))
    set_peer("smtp", if is_refused { :status(550) } else { :down })
    close_run(olga, id, lines())
    wait(outage)
    set_peer("smtp", :ok)
    since = checkpoint()
    wait(30m)
    expect letters_to("ann", since).is_empty() == (outage > 72h or is_refused)
  })
}

test "a letter outlasts a start with a mail setting that's wrong" {
  play(() => {
    (olga, id) = started()
    order(joined("ann"), id, lines(m: 1))
    since = checkpoint()
    start(["MAIL_FROM=mistyped"])
    close_run(olga, id, lines())
    wait(1h)
    start(["MAIL_FROM=app@example.com"])
    wait(20s)
    expect letters_to("ann", since) is [letter] and letter.contains("Your share is 45.00 USD.")
  })
}

// ## Any run of changes and outages

type Few = Int where 1 <= it <= 3

// Olga stays the organizer, and the orders stay as they are.
type QuietStep = Step where it is not :take_over | :place_or_remove(_) | :disable_or_enable_bo

// With so few numbers, a step often enters what's saved already, or what was saved before that.
type Moves = List<(QuietStep, Few)> where it.size <= 6

test "a member who goes by their newest mail does what their screen says" (moves: Moves) {
  set_time_limit(5m)
  opening = [each(mail_conditions), Step.close_or_reopen]
  play(() => {
    var story = new_story()
    change_details(story.client(:olga), story.id, tee)  // so that there's no note on how to pay
    since = checkpoint()
    for step in opening { take_slowly(edit story, step) }
    for (step, number) in moves { take_slowly(edit story, step, number: number) }
    for step in mending { take_slowly(edit story, step) }
    wait(20m)
    (newest, run) = (letters_to("ann", since).last() else "", story.seen_by(:ann))
    share = Money.units(run.my_order?.share else panic("Ann has ordered"))
    expect newest.contains("Your share is") == (run.stage is not :open)
    expect run.stage is :open or newest.contains("is {share} USD. {run.details.payment_note}\n")
    expect newest.contains("ready to collect. {run.pickup_note}\n") == (run.stage is :arrived)
  })
}

fn take_slowly(edit story: Story, step: Step, number: Int? = none) fails calls.CallError {
  story.take_step(step, number: number)
  wait(1s)
}
