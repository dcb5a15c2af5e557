// Closing a group order that has surcharges, and what its organizer sees of them.
import calls { Edit, Seen }
import tasks
import test_tabs { BrowserTab, css }
import server/scenarios { wait }
import ./account { joined, signed_in }
import ./closing
import ./club {
  Club, big_lines, big_tee, change_details, close_run, enable, order, seen_preview, share_of,
  spares_field, started, with_a_big_order,
}
import ./main { play }
import ./orders
import ./roster
import ./runs

with scenarios, test_tabs

fn bill_total(tab: BrowserTab) -> List<Text> { tab.texts(css(".bill div:last-child > *")) }

test "only the organizer sees the whole bill, and each buyer's surcharges" {
  play(() => {
    club = with_a_big_order()
    desk = club.olga.open_tab("/shirts/{club.id}?tab=sizes")
    expect desk.texts(css(".bill dt, .bill dd")) == [
      "3 shirts at $20.00", "$60.00", "Setup and shipping", "$25.00", "1 × 2XL at $2.00 extra",
      "$2.00", "Whole bill", "$87.00",
    ]

    for other in [club.ann, club.bo, club.cy, club.ada] {
      tab = other.open_tab("/shirts/{club.id}?tab=sizes")
      expect bill_total(tab) == ["Total before surcharges", "$85.00"]
      expect not tab.screen().contains("87.00")
    }

    order(club.bo, club.id, big_lines(xxxl: 1))
    wait(5s)
    expect bill_total(desk) == ["Whole bill", "$88.50"]
    desk.click("Orders")
    expect desk.texts(css("td:nth-child(3)")) == ["$56.67", "$31.83 includes $3.50 in surcharges"]
  })
}

test "the whole bill goes to whoever takes over" {
  play(() => {
    club = with_a_big_order()
    close_run(club.olga, club.id, big_lines(), surcharges: 200)
    club.replace_olga()
    enable(club.ada, "olga")
    address: Text = "/shirts/{club.id}?tab=sizes"
    expect bill_total(club.ada.open_tab(address)) == ["Whole bill", "$87.00"]
    expect bill_total(signed_in("olga").open_tab(address)) == ["Total before surcharges", "$85.00"]
  })
}

test "if a change of size alters the whole bill, the closing asks her to look again" {
  play(() => {
    club = with_a_big_order()
    var dearer = big_tee
    dearer.quote.surcharges[0].amount = 3
    change_details(club.olga, club.id, dearer)
    desk = club.olga.open_tab("/shirts/{club.id}")
    desk.click("Close the order…")
    expect desk.texts(css("dialog .bill dd")).last() == "$88.00"

    // Either the press is slow to arrive, or the screen changes just before it.
    is_slow = each(true, false)
    if is_slow {
      desk.set_network(:late_request(5s), only: "closing/close")
      desk.click("Close without spares")
    }

    order(club.bo, club.id, big_lines(xxxl: 1))
    wait(15s)
    if not is_slow { desk.click("Close without spares") }
    expect desk.has_text(css("dialog"), "has changed")
    expect club.bo.send(Server.runs.one(club.id)).stage is :open
    expect desk.texts(css("dialog .bill dd")).last() == "$88.50"

    desk.set_network(:ok)
    desk.click("Close without spares")
    expect bill_total(desk) == ["Whole bill", "$88.50"]
  })
}

test "if a change of size races the closing, just one of them goes through" {
  play(() => {
    Club { id, olga, bo, .. } = with_a_big_order()
    closing = Server.closing.close(id, seen_preview(olga, id, surcharges: 200), big_lines())
    change = Server.orders.place(
      id,
      Seen.of(big_tee.quote),
      Edit.of(big_lines(xxl: 1), big_lines(xxxl: 1)),
    )
    simulate(only: [], () => {
      replies =
        tasks.map_index(2, i => if i == 0 { olga.post_call(closing) } else { bo.post_call(change) })
      expect replies.count(reply => reply.status() == 200) == 1
    })

    run = bo.send(Server.runs.one(id))
    expect (run.stage, run.my_order?.share) is (:closed, some(3033)) | (:open, some(3183))
  })
}

test "spares come only in sizes with no surcharge, and a guest is charged like anyone else" {
  play(() => {
    ((olga, id), ann, bo) = (started(wanted: big_tee), joined("ann"), joined("bo"))
    order(ann, id, big_lines(s: 1, m: 2))
    order(bo, id, big_lines(m: 6, l: 3))
    olga.send(
      Server.orders.add_guest(
        id,
        Seen.of(big_tee.quote.surcharges),
        "Gil",
        big_lines(xxl: 8, xxxl: 1),
      )
    )
    expect close_run(olga, id, big_lines(m: 2, xxl: 1), surcharges: 1950) fails e
      and e.message == "2XL has a surcharge, so spares can't be bought in it."

    desk = olga.open_tab("/shirts/{id}?tab=sizes")
    expect bill_total(desk) == ["Whole bill", "$380.50"]
    desk.click("Overview")
    for tab in [desk, ann.open_tab("/shirts/{id}")] {
      expect tab.is_visible("Adding 3 spares would save $36.00")
    }

    desk.click("Close the order…")
    expect desk.texts(css("dialog .stepper strong")) == ["S", "M", "L"]
    expect ["S", "M", "L"].map(size => desk.value(spares_field(size))) == ["0", "2", "1"]
    desk.click("Close with 3 spares")
    expect desk.texts(css(".bill dt, .bill dd")) == [
      "21 shirts at $12.50",
      "$262.50",
      "3 spares at $12.50",
      "$37.50",
      "Setup and shipping",
      "$25.00",
      "8 × 2XL at $2.00 extra",
      "$16.00",
      "1 × 3XL at $3.50 extra",
      "$3.50",
      "Whole bill",
      "$344.50",
    ]

    expect share_of(ann, id) == 4644 and share_of(bo, id) == 13_932
    desk.click("Orders")
    desk.click("Gil has paid")
    expect desk.texts(css(".stats dd")) == ["0 of 21", "$158.74", "$185.76"]
  })
}

test "if only surcharged sizes were ordered, the spares get the first size with none" {
  play(() => {
    ((olga, id), bo) = (started(wanted: big_tee), joined("bo"))
    order(bo, id, big_lines(xxl: 11))
    expect bo.send(Server.runs.one(id)).my_order is some(mine)
      and (mine.share, mine.best_share) == (26_700, 23_900)

    desk = olga.open_tab("/shirts/{id}")
    desk.click("Close the order…")
    desk.click("Leave them out")
    desk.click("Add the spares")
    desk.click("Close with 1 spare")
    expect olga.send(Server.roster.get(id)).by_size.map(row => row.spares) == [1, 0, 0, 0, 0]
    expect share_of(bo, id) == 23_900
  })
}
