import tasks
import test_tabs { css }
import server/scenarios { TestClient, wait }
import ./account { joined, signed_in }
import ./closing
import ./club { close_run, lines, order, seen_standing, started }
import ./main { play }
import ./people { invited }
import ./roster
import ./runs

with scenarios

// Returns Olga, Ann, and Ann's order of an S and an L in a group order that has closed.
fn closed() -> (TestClient, TestClient, OrderRef) fails calls.CallError {
  ((olga, run_id), ann) = (started(), joined("ann"))
  order(ann, run_id, lines(s: 1, l: 1))
  order(joined("bo"), run_id, lines(m: 1))
  close_run(olga, run_id, lines())
  buyer_id = copy olga.send(Server.roster.get(run_id)).buyers[0].id
  (olga, ann, OrderRef { run_id, buyer_id, reopenings: 0 })
}

test "two shirts in one order are ticked off at once, from two phones" {
  play(() => {
    (olga, ann, anns) = closed()
    simulate(only: [], () => {
      _ = tasks.map_index(
        2,
        position => olga.post_call(
          Server.handout.set_collected(ShirtRef { order: anns, position }, true)
        ),
      )
    })

    shirts = ann.send(Server.runs.one(anns.run_id)).my_order?.shirts else []
    expect shirts.map(shirt => shirt.is_collected) == [true, true]
    expect olga.send(
      Server.handout.set_collected(ShirtRef { order: anns, position: 2 }, true)
    ) fails e and e.message == "That order has no such shirt."
  })
}

test "nobody else ticks anything off, or says that the shirts have arrived" {
  play(() => {
    (_, ann, anns) = closed()
    for other in [ann, invited("omar", :organizer).0, signed_in("admin")] {
      arrival = Server.handout.announce_arrival(anns.run_id, Edit.of("", ""))
      expect other.send(arrival) fails e and e.kind is :forbidden
      for call in [
        Server.handout.set_paid(anns, true),
        Server.handout.set_collected(ShirtRef { order: anns, position: 0 }, true),
      ] {
        expect other.send(call) fails e and e.kind is :forbidden
      }
    }
  })
}

test "a tick stops a reopening, and a reopening stops a tick that was meant for before it" {
  play(() => {
    (olga, _, anns) = closed()
    (id, shirt) = (anns.run_id, ShirtRef { order: anns, position: 1 })
    (tick, untick) = each(
      (Server.handout.set_paid(anns, true), Server.handout.set_paid(anns, false)),
      (Server.handout.set_collected(shirt, true), Server.handout.set_collected(shirt, false)),
    )

    reopening = Server.closing.reopen(id, seen_standing(olga, id))
    olga.send(tick)
    expect olga.send(reopening) fails e and e.message.contains("Untick")
    olga.send(untick)
    olga.send(reopening)
    expect olga.send(tick) fails e and e.message == "This group order is still open."
    expect olga.send(Server.handout.announce_arrival(id, Edit.of("", ""))) fails e
      and e.kind is :invalid
    close_run(olga, id, lines())
    expect olga.send(tick) fails e and e.message.contains("may have changed")
  })
}

// ## Through the page

test "the organizer hands out shirts, and a member's page follows" with test_tabs {
  play(() => {
    (olga, ann, anns) = closed()
    desk = olga.open_tab("/shirts/{anns.run_id}?tab=orders")
    phone = ann.open_tab("/shirts/{anns.run_id}")
    expect phone.texts(css(".badge, .advice strong"))
      == ["At the printer", "Please pay olga $56.67"]

    desk.click("The shirts are here…")
    desk.type("Where and when to collect them", "At the clubhouse")
    desk.click("Tell everyone who ordered")
    desk.click("ann (ann@example.com) has collected shirt 2, L")
    desk.click("ann (ann@example.com) has paid")
    wait(3s)
    expect desk.texts(css(".stats dd")) == ["1 of 3", "$56.67", "$28.33"]
    expect phone.texts(css(".badge, .advice strong"))
      == ["Shirts are here", "You've paid", "Ready to collect: S"]
    expect phone.is_visible("At the clubhouse")

    desk.click("Hide those who are done")
    expect desk.texts(css("td:first-child")) == ["ann ann@example.com", "bo bo@example.com"]
    desk.click("ann (ann@example.com) has collected shirt 1, S")
    wait(3s)
    expect desk.texts(css("td:first-child")) == ["bo bo@example.com"]
    expect phone.is_visible("You've collected your order")
    phone.click("Group orders")
    expect phone.texts(css(".mine > *")) == ["Yours: S, L for $56.67"]
    expect signed_in("bo").open_tab("/").texts(css("h2, .mine > *"))
      == ["Closed", "Yours: M for $28.33", "To pay", "To collect"]

    // Bo isn't done until he has paid too.
    desk.click("bo (bo@example.com) has collected shirt 1, M")
    wait(3s)
    expect desk.texts(css("td:first-child")) == ["bo bo@example.com"] and desk.is_visible("3 of 3")
  })
}

test "a tick goes back if it can't be saved" with test_tabs {
  play(() => {
    (olga, _, anns) = closed()
    desk = olga.open_tab("/shirts/{anns.run_id}?tab=orders")
    desk.set_network(:offline)
    desk.click("bo (bo@example.com) has collected shirt 1, M")
    expect desk.is_checked("bo (bo@example.com) has collected shirt 1, M")
    wait(1m)
    expect not desk.is_checked("bo (bo@example.com) has collected shirt 1, M")
  })
}
