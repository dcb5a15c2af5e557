import tasks
import test_tabs { css }
import server/scenarios { kill, start, wait }
import ../share/details { Details }
import ../share/prices { Break }
import ../share/sizes { Line }
import ./account { joined, signed_in }
import ./club {
  change_details, close_run, disable, lines, order, order_for_guest, placing, reopen_run,
  seen_preview, spares_field, started, tee, with_two_orders,
}
import ./main { play }
import ./people { invited }
import ./roster
import ./runs

with scenarios

test "closing with spares lowers every share, and they add up to the bill after a restart" {
  play(() => {
    (olga, id) = started()
    buyers = ["ann", "bo", "cy"].map(name => joined(name))
    for i, buyer in buyers { order(buyer, id, lines(m: [1, 3, 7][i])) }

    // Eleven shirts are $245, and twelve are $217.
    expect olga.send(Server.roster.get(id)).buyers.map(it => it.share) == [2228, 6683, 15_589]
    close_run(olga, id, lines(l: 1))
    kill()
    start([])
    owed = [1973, 5919, 13_808]
    expect olga.send(Server.roster.get(id)).buyers.map(it => it.share) == owed
    for i, buyer in buyers {
      expect buyer.send(Server.runs.one(id)).my_order?.share == owed[i]
    }
  })
}

test "spares are refused unless they make the bill strictly lower" {
  play(() => {
    (olga, id) = started()
    expect close_run(olga, id, lines()) fails e and e.message.contains("Nobody has ordered")

    // Eight shirts and ten are both $80.
    quote = Quote { base_price: 10, breaks: [Break { quantity: 10, price: 8 }] }
    change_details(olga, id, Details { ..tee, quote })
    order(olga, id, lines(m: 8))
    for spares in 1..=3 {
      expect close_run(olga, id, lines(m: spares)) fails e and e.message.contains("wouldn't lower")
    }

    order(olga, id, lines(m: 9))
    expect close_run(olga, id, lines(m: 100_000)) fails e and e.kind is :invalid
    expect close_run(olga, id, [Line { size: "XXS", quantity: 1 }]) fails e
      and e.message.contains("doesn't come in")
    close_run(olga, id, lines(m: 2))
  })
}

test "once it's closed, no order, price or size changes until it's reopened" {
  play(() => {
    ((olga, id), ann) = (started(), joined("ann"))
    order(ann, id, lines(m: 11))
    anns = copy olga.send(Server.roster.get(id)).buyers[0]
    close_run(olga, id, lines(m: 1))

    closed = "This group order has closed."
    expect order(ann, id, lines(l: 11)) fails e and e.message == closed
    expect order(joined("bo"), id, lines(l: 1)) fails e and e.message == closed
    expect ann.send(Server.orders.withdraw(id, Seen.of(lines(m: 11)))) fails e
      and e.message == closed
    expect olga.send(Server.orders.remove(id, anns.id, Seen.of(anns.shirts))) fails e
      and e.message == closed
    expect close_run(olga, id, lines()) fails e and e.message == closed
    expect order_for_guest(olga, id, "Gran", lines(s: 1)) fails e and e.message == closed
    for wanted in [
      Details { ..tee, sizes: ["M"] },
      Details { ..tee, quote: Quote { base_price: 9 } },
    ] {
      expect change_details(olga, id, wanted) fails e and e.message.contains("Reopen")
    }

    change_details(olga, id, Details { ..tee, payment_note: "Cash" })
    reopen_run(olga, id)
    expect ann.send(Server.runs.one(id)).spares == 0
    order(ann, id, lines(l: 11))
  })
}

test "nobody else closes or reopens it" {
  play(() => {
    ((olga, id), ann) = (started(), joined("ann"))
    order(ann, id, lines(m: 1))
    others = [ann, invited("omar", :organizer).0, signed_in("admin")]
    for other in others {
      expect close_run(other, id, lines()) fails e and e.kind is :forbidden
    }

    close_run(olga, id, lines())
    for other in others {
      expect reopen_run(other, id) fails e and e.kind is :forbidden
    }
  })
}

test "a Close that arrives late doesn't undo a reopening" {
  play(() => {
    (olga, id) = started()
    order(olga, id, lines(m: 1))
    late = Server.closing.close(id, seen_preview(olga, id), lines())
    close_run(olga, id, lines())
    reopen_run(olga, id)
    expect olga.send(late) fails e and e.code == "changed_elsewhere"
  })
}

test "a stale closing is told what has changed, and may leave out the disabled members' shirts" {
  play(() => {
    club = with_two_orders()
    seen = Seen.of(Preview { ..seen_preview(club.olga, club.id).value, disabled_shirts: 0 })
    stale = Server.closing.close(club.id, seen, lines())
    order_for_guest(club.olga, club.id, "Gil", lines(s: 1))
    expect club.olga.send(stale) fails e
      and e.message == "The bill has changed. Look it over, and try again."
    disable(club.ada, "bo")
    expect club.olga.send(stale) fails e
      and e.message
        == "The number of disabled members' shirts has changed. Look it over, and try again."

    close_run(club.olga, club.id, lines())
    expect ["ann", "bo", "Gil"].map(name => club.buyer(name).share) == [5250, 2625, 2625]
  })
}

test "if an order races the closing, just one of them goes through" {
  play(() => {
    ((olga, id), bo) = (started(), joined("bo"))
    order(olga, id, lines(m: 11))
    closing = Server.closing.close(id, seen_preview(olga, id), lines(m: 1))
    simulate(only: [], () => {
      replies = tasks.map_index(2, i => if i == 0 {
        olga.post_call(closing)
      } else {
        bo.post_call(placing(id, lines(s: 1)))
      })

      expect replies.count(reply => reply.status() == 200) == 1
    })

    run = bo.send(Server.runs.one(id))
    expect (run.stage, run.count, run.spares) is (:closed, 11, 1) | (:open, 12, 0)
  })
}

// ## Through the page

test "the organizer picks the spares' sizes, closes, and gets the printer's count" with test_tabs {
  play(() => {
    ((olga, id), ann) = (started(), joined("ann"))
    change_details(olga, id, Details { ..tee, payment_note: "Cash on Tuesday" })
    order(ann, id, lines(s: 1, m: 5))
    order(joined("bo"), id, lines(l: 4))
    (desk, anns) = (olga.open_tab("/shirts/{id}"), ann.open_tab("/shirts/{id}"))
    desk.click("Close the order…")
    desk.click(css("dialog [aria-label='One fewer L']"))
    expect desk.is_visible("1 spare wouldn't lower the bill.")
      and desk.is_disabled("Close with 1 spare")
    desk.click(css("dialog [aria-label='One more S']"))
    expect desk.texts(css("dialog .bill dd")) == ["$160.00", "$32.00", "$25.00", "$217.00"]
    desk.click("Close with 2 spares")

    expect desk.texts(css("td")) == ["S", "1", "1", "2", "M", "5", "1", "6", "L", "4", "0", "4"]
    desk.click("Copy for the printer")
    expect desk.copied() == "Club tee (Navy)\nS: 2\nM: 6\nL: 4\nTotal: 12 shirts"

    wait(3s)
    expect anns.texts(css(".price-card dd, .distance"))
      == ["$16.00", "10 shirts", "Adding 2 spares saved the club $8.00."]
    expect anns.texts(css(".ladder [aria-current] small")) == ["12–23"]
    expect anns.texts(css(".chart .label")) == ["10 for $225.00", "12 for $217.00"]
    expect anns.texts(css(".bill dd")) == ["$160.00", "$32.00", "$25.00", "$217.00"]
    expect anns.texts(css(".my-order dd")) == ["S, 5 × M", "$130.20"]
    expect anns.is_visible("Cash on Tuesday") and not anns.is_visible("Save changes")
  })
}

test "the organizer closes without the spares, edits a note, and reopens" with test_tabs {
  play(() => {
    (olga, id) = started()
    order(olga, id, lines(m: 10))
    desk = olga.open_tab("/shirts/{id}")
    desk.click("Close the order…")
    desk.click("Leave them out")
    desk.click("Close without spares")
    expect desk.texts(css(".bill dd")) == ["$200.00", "$25.00", "$225.00"]

    desk.click("Edit")
    expect desk.is_disabled("Starting price")
    desk.type("How to pay (optional)", "Cash")
    desk.click("Save")
    expect desk.is_visible("Cash") and desk.texts(css(".my-order dd")) == ["10 × M", "$225.00"]
    desk.click("Reopen")
    desk.click("Reopen it")
    expect desk.is_visible("Taking orders")
  })
}

test "an order that comes in during the closing changes the spares, and asks again" with test_tabs {
  play(() => {
    ((olga, id), bo) = (started(), joined("bo"))
    order(olga, id, lines(m: 10))
    desk = olga.open_tab("/shirts/{id}")
    desk.click("Close the order…")
    order(bo, id, lines(s: 1))
    wait(5s)
    desk.click("Close with 1 spare")
    expect desk.has_text(css("dialog"), "has changed")
      and bo.send(Server.runs.one(id)).stage is :open
    desk.click("Close with 1 spare")
    expect bo.send(Server.runs.one(id)).spares == 1
  })
}

test "spares that the organizer left out stay out when a member changes size" with test_tabs {
  play(() => {
    ((olga, id), ann) = (started(), joined("ann"))
    order(ann, id, lines(m: 10))
    desk = olga.open_tab("/shirts/{id}")
    desk.click("Close the order…")
    desk.click("Leave them out")
    order(ann, id, lines(l: 10))
    wait(5s)
    desk.click(css("dialog button.primary"))
    run = ann.send(Server.runs.one(id))
    expect run.stage is :closed and run.spares == 0
  })
}

type Few = Int where 0 <= it <= 2

// Nobody has ordered an S, so `small` is never what was suggested. The club ends up with 9 to 15
// shirts, and spares help only at 10 and 11.
test "no order changes or hides the organizer's own spares" (s: Few, m: Few, l: Few)
    with test_tabs {
  set_time_limit(5m)
  (small, medium) = (each("", "1"), each("0", "2"))
  play(() => {
    ((olga, id), ann) = (started(), joined("ann"))
    order(ann, id, lines(m: 10))
    desk = olga.open_tab("/shirts/{id}")
    desk.click("Close the order…")
    desk.type(spares_field("S"), small)
    desk.type(spares_field("M"), medium)
    order(ann, id, lines(s: s, m: m, l: 9 + l))
    wait(5s)
    expect tee.sizes.map(size => desk.value(spares_field(size))) == [small, medium, "0"]
  })
}
