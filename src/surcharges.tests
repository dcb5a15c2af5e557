// Entering the printer's surcharges, changing them, and charging them.
import calls { Edit, Seen }
import test_tabs { css }
import server/scenarios { checkpoint, set_peer, wait }
import ../share/details { Details }
import ../share/prices { Surcharge }
import ./account { joined, signed_in }
import ./club {
  announce, big_lines, big_tee, change_details, close_run, letters_to, lines, order, share_of,
  started, tee, with_a_big_order,
}
import ./main { play }
import ./orders
import ./roster
import ./runs
import ./setup

with scenarios

test "a blank, a 0 or another order of the same surcharges is no change of prices" {
  play(() => {
    (club, since) = (with_a_big_order(), checkpoint())
    var typed = big_tee
    typed.quote.surcharges.reverse()
    typed.quote.surcharges.push(Surcharge { size: "S", amount: 0 })
    typed.quote.surcharges.push(Surcharge { size: "M" })
    change_details(club.olga, club.id, typed)
    wait(20s)
    expect since.outgoing_calls("MAIL").is_empty()
    for id in [copy club.id, club.olga.send(Server.setup.start(typed))] {
      expect club.olga.send(Server.setup.to_edit(id)) == big_tee
    }
  })
}

test "taking a size away drops its surcharge" {
  play(() => {
    (olga, id) = started(wanted: big_tee)
    change_details(olga, id, Details { ..big_tee, sizes: ["S", "M", "L", "2XL"] })
    expect olga.send(Server.setup.to_edit(id)).quote.surcharges
      == [Surcharge { size: "2XL", amount: 2 }]
  })
}

test "a new surcharge is mailed to every buyer, stops a stale order, and is locked by the closing" {
  play(() => {
    (club, since) = (with_a_big_order(), checkpoint())
    var dearer = big_tee
    dearer.quote.surcharges[0].amount = 3
    change_details(club.olga, club.id, dearer)
    wait(20s)
    for name in ["ann", "bo"] {
      expect letters_to(name, since) is [letter] and letter.contains("have changed")
    }

    expect share_of(club.bo, club.id) == 3133
    stale =
      Server.orders.place(club.id, Seen.of(big_tee.quote), Edit.of(big_lines(), big_lines(s: 1)))
    expect club.cy.send(stale) fails e
      and e.message == "The prices have changed. Look them over, and try again."

    close_run(club.olga, club.id, lines(), surcharges: 300)
    expect change_details(club.olga, club.id, big_tee) fails e and e.message.contains("Reopen")
  })
}

test "a guest isn't ordered for at surcharges that the organizer hasn't been shown" with test_tabs {
  play(() => {
    (olga, id) = started(wanted: big_tee)
    tab = olga.open_tab("/shirts/{id}?tab=orders")
    tab.click("Order for a guest…")
    tab.type("Their name", "Gil")
    tab.click("One more 2XL")
    var dearer = big_tee
    dearer.quote.surcharges[0].amount = 3
    change_details(olga, id, dearer)
    stale = Seen.of(big_tee.quote.surcharges)
    expect olga.send(Server.orders.add_guest(id, stale, "Gil", big_lines(xxl: 1))) fails e
      and e.message.contains("surcharges have changed")

    wait(5s)
    tab.click("Add their order")
    expect tab.has_text(css("dialog"), "has changed") and tab.is_visible("2XL +$3.00")
    tab.click("Add their order")
    expect olga.send(Server.roster.get(id)).buyers.map(it => it.share) == [4800]
  })
}

test "the server itself refuses a bad surcharge, and takes a quote that has none listed" {
  play(() => {
    admin = signed_in("admin")
    for (surcharges, status) in [
      (`, "surcharges": [{"size": "L", "amount": -1}]`, 400),
      (`, "surcharges": [{"size": "L", "amount": 2.005}]`, 400),
      (`, "surcharges": [{"size": "L", "amount": 100000.01}]`, 400),
      (`, "surcharges": [{"size": "L", "amount": 1}, {"size": "M", "amount": 1}]`, 400),
      (`, "surcharges": [{"size": "L", "amount": 100000}]`, 200),
      ("", 200),
    ] {
      body =
        `{"wanted": {"design": {"title": "Tee"}, "sizes": ["M", "L"], "quote": {"base_price": 20`
          + surcharges
          + "}}}"
      expect admin.post("/_calls/setup/start", body).status() == status
    }
  })
}

// ## The form

test "an organizer enters surcharges as she starts a group order" with test_tabs {
  play(() => {
    admin = signed_in("admin")
    tab = admin.open_tab("/new")
    tab.type("Name", "Club tee")
    tab.type("Starting price", "20")
    tab.type("Surcharge for XL", "1")
    tab.type("Surcharge for 2XL", "0.01")
    tab.click("Remove: XL")
    tab.type("Sizes", "3XL")
    tab.press_in("Sizes", "enter")
    tab.type("Surcharge for 3XL", "100000")
    tab.type("Surcharge for S", "0")
    tab.click("Open for orders")
    expect admin.send(Server.runs.list())[0].details.quote.surcharges
      == [Surcharge { size: "2XL", amount: 0.01 }, Surcharge { size: "3XL", amount: 100_000 }]
  })
}

test "a surcharge that's out of range or under a cent is refused, as is one on every size"
    with test_tabs {
  play(() => {
    (olga, id) = started(wanted: big_tee)
    tab = olga.open_tab("/shirts/{id}/edit")
    for typed in ["-1", "2.005", "100000.01"] {
      tab.type("Surcharge for 2XL", typed)
      tab.click("Save")
      expect tab.count(css(".surcharge-fields .field-error")) == 1
    }

    for size in big_tee.sizes { tab.type("Surcharge for {size}", "1") }
    tab.click("Save")
    expect tab.has_text(css("form"), "Leave at least one size with no surcharge.")
    expect olga.send(Server.setup.to_edit(id)) == big_tee

    for size in big_tee.sizes { tab.type("Surcharge for {size}", "") }
    tab.click("Save")
    expect olga.send(Server.setup.to_edit(id)).quote.surcharges.is_empty()
  })
}

test "a size that's taken away and added again has no surcharge" with test_tabs {
  play(() => {
    (olga, id) = started(wanted: big_tee)
    tab = olga.open_tab("/shirts/{id}/edit")
    expect tab.value("Surcharge for 3XL") == "3.50"
    tab.click("Remove: 3XL")
    if each(true, false) {
      tab.click("Save")
      tab.click("Edit")
    }

    tab.type("Sizes", "3XL")
    tab.press_in("Sizes", "enter")
    expect tab.value("Surcharge for 3XL") == ""
    tab.click("Save")
    saved = olga.send(Server.setup.to_edit(id))
    expect saved.sizes == big_tee.sizes
      and saved.quote.surcharges == [Surcharge { size: "2XL", amount: 2 }]
  })
}

test "the form keeps up with sizes and surcharges that are saved on another device" with test_tabs {
  set_time_limit(2m)
  play(() => {
    (olga, id) = started(wanted: big_tee)
    tab = olga.open_tab("/shirts/{id}/edit")
    has_begun = each(false, true)
    if has_begun { tab.type("Surcharge for S", "1") }
    var other = Details { ..big_tee, sizes: ["S", "M", "L", "2XL", "4XL"] }
    other.quote.surcharges = [
      Surcharge { size: "4XL", amount: 5 },
      Surcharge { size: "L", amount: 4 },
    ]
    change_details(olga, id, other)
    wait(5s)
    expect other.sizes.map(size => tab.value("Surcharge for {size}"))
      == [if has_begun { "1" } else { "" }, "", "4.00", "", "5.00"]

    // If the change came while she was typing, she's asked about the surcharge that it removed.
    tab.type("Surcharge for 2XL", "3")
    tab.click("Save")
    keeps_hers = not has_begun or each(true, false)
    if has_begun {
      tab.click(if keeps_hers { "Keep mine" } else { "Use theirs" })
      tab.click("Save")
    }

    saved = olga.send(Server.setup.to_edit(id))
    expect other.sizes.map(size => Int(saved.quote.surcharge(size)))
      == [if has_begun { 100 } else { 0 }, 0, 400, if keeps_hers { 300 } else { 0 }, 500]
  })
}

test "a surcharge that was typed and not saved is still there after a reload" with test_tabs {
  play(() => {
    (olga, id) = started(wanted: big_tee)
    tab = olga.open_tab("/shirts/{id}/edit")
    tab.type("Surcharge for L", "1")
    wait(5s)
    tab.reload()
    expect big_tee.sizes.map(size => tab.value("Surcharge for {size}"))
      == ["", "", "1", "2.00", "3.50"]
  })
}

// ## Charging them

test "each buyer pays their own surcharges, and nobody else is sent anything new" {
  play(() => {
    club = with_a_big_order()
    expect share_of(club.ann, club.id) == 5667 and share_of(club.bo, club.id) == 3033
    others = [club.ann, club.cy, club.ada]
    sent = others.map(other => other.send(Server.runs.list()))
    order(club.bo, club.id, big_lines(xxxl: 1))
    expect share_of(club.bo, club.id) == 3183
    expect others.map(other => other.send(Server.runs.list())) == sent
    expect club.olga.send(Server.roster.get(club.id)).buyers.map(it => (it.share, it.surcharges))
      == [(5667, 0), (3183, 350)]
  })
}

test "with no surcharges, as in an older group order, a 2XL costs what any shirt does"
    with test_tabs {
  play(() => {
    (_, id) = started(wanted: Details { ..big_tee, quote: tee.quote })
    (ann, bo) = (joined("ann"), joined("bo"))
    order(ann, id, big_lines(m: 2))
    order(bo, id, big_lines(xxl: 1))
    expect share_of(ann, id) == 5667 and share_of(bo, id) == 2833
    expect bo.open_tab("/shirts/{id}").texts(css(".bill div:last-child > *")) == ["Total", "$85.00"]
  })
}

test "each letter has its buyer's own surcharges, and is the same whatever size another has" {
  play(() => {
    club = with_a_big_order()
    (bos, extra, share) = each((big_lines(l: 1), 0, "28.33"), (big_lines(xxxl: 1), 350, "31.83"))
    order(club.bo, club.id, bos)
    since = checkpoint()
    close_run(club.olga, club.id, lines(), surcharges: extra)
    wait(20s)
    change_details(club.olga, club.id, Details { ..big_tee, payment_note: "Cash" })
    wait(20s)
    announce(club.olga, club.id, note: "Here")
    wait(20s)
    for (name, owed) in [("ann", "56.67"), ("bo", share)] {
      expect letters_to(name, since).count(it => it.contains("Your share is {owed} USD.")) == 3
    }
  })
}

test "a letter that a takeover rewrites still has its buyer's surcharges" {
  play(() => {
    club = with_a_big_order()
    set_peer("smtp", :down)
    close_run(club.olga, club.id, lines(), surcharges: 200)
    club.replace_olga()
    since = checkpoint()
    set_peer("smtp", :ok)
    wait(20m)
    for (name, share) in [("ann", "56.67"), ("bo", "30.33")] {
      expect letters_to(name, since).filter(letter => letter.contains("has closed")) is [letter]
        and letter.contains("Your share is {share} USD.")
    }
  })
}
