// Editing the prices once members can no longer withdraw.
import calls { CallError, Seen }
import test_tabs { css }
import server/scenarios { checkpoint, wait }
import ../share/details { Details }
import ../share/prices { Fee, Price }
import ./club {
  Club, at_the_handout, big_tee, change_details, close_run, letters_to, lines, share_of, tee,
  with_a_big_order, with_two_orders,
}
import ./main { play }
import ./orders
import ./runs
import ./setup

with scenarios

fn past_deadline() -> Club fails CallError {
  club = with_two_orders()
  change_details(club.olga, club.id, Details { ..tee, deadline: Clock.now() + 1m })
  wait(1m)
  club
}

test "a higher bill or another currency is refused after the deadline" with test_tabs {
  play(() => {
    club = past_deadline()
    (since, saved) = (checkpoint(), club.olga.send(Server.setup.to_edit(club.id)))
    tab = club.olga.open_tab("/shirts/{club.id}/edit")
    (field, typed) =
      each(("Starting price", "40"), ("Setup and shipping", "25.01"), ("Currency", "EUR"))
    was = tab.value(field)
    tab.type(field, typed)
    tab.type("How to pay (optional)", "Cash")
    tab.click("Save")
    wait(20s)
    expect share_of(club.ann, club.id) == 5667
    expect tab.has_text(css("form"), "remove the deadline or move it into the future")
    expect club.olga.send(Server.setup.to_edit(club.id)) == saved
    expect since.outgoing_calls("MAIL").is_empty()

    // She can also take the change back, and leave the deadline alone.
    tab.type(field, was)
    tab.click("Save")
    expect club.olga.send(Server.setup.to_edit(club.id))
      == Details { ..saved, payment_note: "Cash" }
  })
}

test "a rise is saved if the same edit lets members withdraw again" with test_tabs {
  play(() => {
    club = past_deadline()
    (since, tab) = (checkpoint(), club.olga.open_tab("/shirts/{club.id}/edit"))
    tab.type("Starting price", "40")
    is_refused_first = each(false, true)
    if is_refused_first { tab.click("Save") }
    tab.type("Deadline (optional)", each("2027-03-02T09:00", ""))
    tab.click("Save")
    wait(20s)
    expect letters_to("ann", since) is [letter] and letter.contains("look over your order")
    expect club.ann.open_tab("/shirts/{club.id}").is_visible("$96.67")
    club.ann.send(Server.orders.withdraw(club.id, Seen.of(lines(m: 2))))
    expect share_of(club.bo, club.id) == 6500
  })
}

test "prices that give the same bill or a lower one are saved after the deadline" with test_tabs {
  play(() => {
    club = past_deadline()
    tab = club.olga.open_tab("/shirts/{club.id}")
    for (price, fee, share) in [(21, 22, 5667), (18, 25, 5267)] {
      tab.click("Edit")
      tab.type("Starting price", "{price}")
      tab.type("Setup and shipping", "{fee}")
      tab.click("Save")
      expect club.olga.send(Server.setup.to_edit(club.id)).quote.base_price.units == 100 * price
      expect share_of(club.ann, club.id) == share
    }

    expect club.ann.send(Server.orders.withdraw(club.id, Seen.of(lines(m: 2)))) fails e
      and e.message.contains("The deadline has passed")
  })
}

fn repriced(saved: Details, price: Price = 20, xxl: Fee = 2, xxxl: Fee = 3.50) -> Details {
  var wanted = copy saved
  wanted.quote.base_price = price
  wanted.quote.surcharges[0].amount = xxl
  wanted.quote.surcharges[1].amount = xxxl
  wanted
}

test "a late edit is refused if it raises any one share, even though the whole bill falls" {
  play(() => {
    Club { id, olga, ann, bo, .. } = with_a_big_order()
    saved = Details { ..big_tee, deadline: Clock.now() + 1m }
    change_details(olga, id, saved)
    wait(1m)
    since = checkpoint()
    rises = [
      repriced(saved, xxl: 2.01),
      repriced(saved, price: 19, xxl: 4),
      repriced(saved, price: 20.50, xxl: 0),
    ]
    for wanted in rises {
      expect change_details(olga, id, wanted) fails e and e.message.contains("can't withdraw")
    }

    wait(20s)
    expect olga.send(Server.setup.to_edit(id)) == saved and since.outgoing_calls("MAIL").is_empty()

    for wanted in [
      repriced(saved, price: 19, xxl: 3),
      repriced(saved, price: 19, xxl: 3, xxxl: 9),
    ] {
      change_details(olga, id, wanted)
      expect olga.send(Server.setup.to_edit(id)) == wanted
      expect share_of(ann, id) == 5467 and share_of(bo, id) == 3033
    }

    deadline: Moment? = each(none, some(Clock.now() + 1h))
    change_details(olga, id, Details { ..rises[1], deadline })
    expect share_of(bo, id) == 3133
  })
}

test "a late edit can take away the spares' saving, and the design can change after the closing" {
  play(() => {
    Club { id, olga, ann, .. } = at_the_handout(stage: :open)
    var wanted = Details { ..tee, deadline: Clock.now() + 1m }
    change_details(olga, id, wanted)
    wait(1m)
    expect ann.send(Server.runs.one(id)).my_order is some(mine)
      and (mine.share, mine.best_share) == (5158, 4644)

    _ = wanted.quote.breaks.pop()
    change_details(olga, id, wanted)
    expect close_run(olga, id, lines(m: 2, l: 1)) fails e
      and e.message.contains("wouldn't lower the bill")
    wait(20s)
    since = checkpoint()
    close_run(olga, id, lines())
    wait(20s)
    for (name, share) in [("ann", "51.58"), ("bo", "154.71")] {
      expect letters_to(name, since) is [letter] and letter.contains("Your share is {share} USD.")
    }

    wanted.design.title = "Summer tee"
    change_details(olga, id, wanted)
    wait(20s)
    expect ann.send(Server.runs.one(id)).details.design.title == "Summer tee"
    expect since.outgoing_calls("MAIL").size == 2
  })
}
