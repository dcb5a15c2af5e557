import test_tabs { BrowserTab, css }
import server/scenarios { wait }
import ../share/details { Design }
import ./account { joined, signed_in }
import ./club { change_details, close_run, lines, order, seen_tee, started, tee }
import ./main { play }
import ./people { invited }
import ./runs
import ../share/prices

with scenarios

test "a member can't start a group order" {
  play(() => {
    expect joined("ann").send(Server.setup.start(tee)) fails e
      and e.message == "Only an organizer can start a group order."
  })
}

test "only its own organizer edits or deletes a group order" {
  play(() => {
    (olga, id) = started()
    for other in [joined("ann"), invited("omar", :organizer).0, signed_in("admin")] {
      expect other.send(Server.setup.update(id, Edit.of(tee, tee))) fails e and e.kind is :forbidden
      expect other.send(Server.setup.delete(id, seen_tee())) fails e and e.kind is :forbidden
    }

    olga.send(Server.setup.delete(id, seen_tee()))
    expect olga.send(Server.runs.list()).is_empty()
  })
}

test "an edit from a screen that's out of date doesn't undo a newer one" {
  play(() => {
    (olga, id) = started()
    change_details(olga, id, Details { ..tee, payment_note: "Cash" })
    stale = Edit.of(tee, Details { ..tee, payment_note: "Check" })
    expect olga.send(Server.setup.update(id, stale)) fails e and e.code == "changed_elsewhere"
  })
}

test "a new deadline can't be in the past, but one that has passed doesn't stop other edits" {
  play(() => {
    (olga, id) = started()
    late = Details { ..tee, deadline: Clock.now() - 1m }
    expect olga.send(Server.setup.start(late)) fails e and e.message.contains("already passed")
    expect change_details(olga, id, late) fails e and e.message.contains("already passed")

    soon = Details { ..tee, deadline: Clock.now() + 1h }
    change_details(olga, id, soon)
    wait(2h)
    change_details(olga, id, Details { ..soon, payment_note: "Cash" })
  })
}

// ## Through the page

fn add_break(tab: BrowserTab, number: Int, quantity: Str, price: Str) {
  tab.click("Add a price break")
  tab.type("Break {number} quantity", quantity)
  tab.type("Break {number} price", price)
}

test "an organizer enters a design, its sizes and its price breaks" with test_tabs {
  play(() => {
    admin = signed_in("admin")
    tab = admin.open_tab("/")
    tab.click("Start a group order")
    tab.type("Name", "Club tee")
    tab.click("Forest")
    tab.click("Remove: 2XL")
    for size in ["Tall", "XS"] {
      tab.type("Sizes", size)
      tab.press_in("Sizes", "enter")
    }

    tab.type("Starting price", "20")
    tab.type("Setup and shipping", "25")
    add_break(tab, 1, "12", "16")
    add_break(tab, 2, "24", "17")
    tab.click("Open for orders")
    expect tab.has_text(css("form"), "Each break needs more shirts and a lower price.")

    tab.type("Break 2 price", "12.50")
    tab.click("Open for orders")
    expect tab.is_visible("Edit")
    expect admin.send(Server.runs.list())[0].details == Details {
      ..tee,
      design: Design { title: "Club tee", color: :forest },
      sizes: ["XS", "S", "M", "L", "XL", "Tall"],
    }
  })
}

test "an organizer removes a break, and then deletes the group order" with test_tabs {
  play(() => {
    (olga, id) = started()
    tab = olga.open_tab("/shirts/{id}/edit")
    tab.click("Remove break 1")
    tab.click("Save")
    expect olga.send(Server.runs.one(id)).details.quote.breaks.map(it => Int(it.quantity)) == [24]

    tab.click("Edit")
    tab.click("Delete group order")
    tab.click("Delete")
    expect tab.is_visible("No shirts yet")
  })
}

test "a member is offered no way to start or edit a group order" with test_tabs {
  play(() => {
    _ = started()
    tab = joined("ann").open_tab("/")
    expect not tab.is_visible("Start a group order")
    tab.click("Club tee")
    expect tab.has_text(css("hgroup"), "Organized by olga") and not tab.is_visible("Edit")
    tab.visit("/new")
    expect tab.has_text(css("main"), "Only an organizer") and tab.count(css("form")) == 0
  })
}

test "a double click on a break's Remove leaves the next break" with test_tabs {
  play(() => {
    (olga, id) = started()
    tab = olga.open_tab("/shirts/{id}/edit")
    tab.double_click("Remove break 1")
    tab.click("Save")
    expect olga.send(Server.runs.one(id)).details.quote.breaks.map(it => Int(it.quantity)) == [24]
  })
}

type Press = click | double_click | enter

test "however Remove is pressed, it takes just its own break or size" with test_tabs {
  set_time_limit(2m)
  breaks = List.filled_by(3, at => prices.Break { quantity: 10 + at, price: prices.Money(15 - at) })
  var wanted = Details { ..tee, quote: prices.Quote { base_price: 20, breaks } }
  play(() => {
    (olga, id) = started()
    change_details(olga, id, wanted)
    tab = olga.open_tab("/shirts/{id}/edit")
    (at, way) = (each(0..3), each(Press.all))
    for button in ["Remove break {at + 1}", "Remove: {tee.sizes[at]}"] {
      match way {
        :click => tab.click(button)
        :double_click => tab.double_click(button)
        :enter => tab.press_in(button, "enter")
      }
    }

    tab.click("Save")
    _ = wanted.quote.breaks.remove(at)
    _ = wanted.sizes.remove(at)
    expect olga.send(Server.setup.to_edit(id)) == wanted
  })
}

test "a price that was being typed at the closing doesn't stop a note being saved" with test_tabs {
  play(() => {
    (olga, id) = started()
    order(olga, id, lines(m: 1))
    tab = olga.open_tab("/shirts/{id}/edit")
    tab.type("Starting price", "21")
    tab.type("How to pay (optional)", "Cash")
    close_run(olga, id, lines())
    wait(5s)
    tab.click("Save")
    expect olga.send(Server.setup.to_edit(id)).payment_note == "Cash"
  })
}

type Slip = blank_price | fee | currency | new_break | fewer_breaks | fewer_sizes | surcharge

test "whatever a closing locks goes back to what's saved, and the rest stays" with test_tabs {
  set_time_limit(2m)
  play(() => {
    (olga, id) = started()
    order(olga, id, lines(m: 1))
    tab = olga.open_tab("/shirts/{id}/edit")
    match each(Slip.all) {
      :blank_price => tab.type("Starting price", "")
      :fee => tab.type("Setup and shipping", "30")
      :currency => tab.type("Currency", "EUR")
      :new_break => tab.click("Add a price break")
      :fewer_breaks => tab.click("Remove break 1")
      :fewer_sizes => tab.click("Remove: S")
      :surcharge => tab.type("Surcharge for L", each("2", "-1"))
    }

    tab.type("How to pay (optional)", "Cash")
    close_run(olga, id, lines())
    wait(5s)
    tab.click("Save")
    expect olga.send(Server.setup.to_edit(id)) == Details { ..tee, payment_note: "Cash" }
  })
}
