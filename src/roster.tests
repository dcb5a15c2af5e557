import calls { Seen }
import test_tabs { css }
import server/scenarios { TestClient, anonymous, checkpoint, wait }
import ./account { joined, mailed_code, signed_in }
import ./club { close_run, letters_to, lines, order, order_for_guest, started, tee }
import ./main { play }
import ./orders
import ./people { invited }
import ./reset

with scenarios

test "the organizer sees everyone's sizes and shares, and the count by size" with test_tabs {
  play(() => {
    (olga, id) = started()
    tab = olga.open_tab("/shirts/{id}")
    tab.click("Orders")
    expect tab.is_visible("Nobody has ordered yet.")

    // The bill is $233, so the first four shirts are $17.93 and the other nine $17.92.
    order(joined("bo"), id, lines(l: 3))
    order(joined("ann"), id, lines(s: 1, l: 9))
    tab.reload()
    expect tab.texts(css("td:not(:last-child)"))
      == ["ann ann@example.com", "S, 9 × L", "$179.21", "bo bo@example.com", "3 × L", "$53.79"]
    tab.type("Find a name", "bo")
    expect tab.texts(css("td:first-child")) == ["bo bo@example.com"]

    tab.click("Count by size")
    expect tab.texts(css("td")) == ["S", "1", "0", "1", "M", "0", "0", "0", "L", "12", "0", "12"]
    tab.click("Copy for the printer")
    expect tab.copied() == "Club tee (Navy)\nS: 1\nL: 12\nTotal: 13 shirts"
  })
}

test "the organizer removes an order, unless it has changed since she saw it" with test_tabs {
  play(() => {
    ((olga, id), ann) = (started(), joined("ann"))
    order(ann, id, lines(m: 1))
    seen = copy olga.send(Server.roster.get(id)).buyers[0]
    order(ann, id, lines(m: 2))
    expect olga.send(Server.orders.remove(id, seen.id, Seen.of(seen.shirts))) fails e
      and e.code == "changed_elsewhere"

    tab = olga.open_tab("/shirts/{id}?tab=orders")
    tab.click("Remove the order for ann (ann@example.com)")
    expect tab.has_text(css("dialog"), "ann (ann@example.com)")
    tab.click("Remove order")
    expect tab.is_visible("Nobody has ordered yet.") and ann.send(Server.runs.one(id)).count == 0
  })
}

test "the organizer orders for guests, once each though a reply is lost" with test_tabs {
  play(() => {
    (olga, id) = started()
    order(joined("ann"), id, lines(m: 2))
    tab = olga.open_tab("/shirts/{id}?tab=orders")
    for (name, size) in [("Gran", "S"), ("Coach", "L")] {
      tab.click("Order for a guest…")
      tab.type("Their name", name)
      tab.click("One more {size}")
      tab.set_network(:lost_reply(1), only: "add_guest")
      tab.click("Add their order")
      wait(45s)
    }

    expect tab.texts(css("td:not(:last-child)")) == [
      "ann ann@example.com",
      "2 × M",
      "$52.50",
      "Coach Guest",
      "L",
      "$26.25",
      "Gran Guest",
      "S",
      "$26.25",
    ]
  })
}

test "nobody else sees the roster, or adds or removes an order" with test_tabs {
  play(() => {
    (olga, id) = started()
    order(joined("ann"), id, lines(m: 1))
    anns = copy olga.send(Server.roster.get(id)).buyers[0]
    expect anonymous().send(Server.roster.get(id)) fails e and e.kind is :signed_out
    for other in [joined("bo"), invited("omar", :organizer).0, signed_in("admin")] {
      expect other.send(Server.roster.get(id)) fails e and e.kind is :forbidden
      expect other.send(Server.orders.remove(id, anns.id, Seen.of(anns.shirts))) fails e
        and e.kind is :forbidden
      expect order_for_guest(other, id, "Gran", lines(s: 1)) fails e and e.kind is :forbidden
      tab = other.open_tab("/shirts/{id}?tab=orders")
      expect tab.is_visible("1 shirt") and not tab.is_visible("Orders")
    }
  })
}

// Their address is `mailbox` at example.com.
fn member_named(name: Str, mailbox: Str) -> TestClient fails calls.CallError {
  since = checkpoint()
  signed_in("admin").send(Server.people.invite(name, "{mailbox}@example.com", :member))
  anonymous().send(Server.reset.set_password(mailed_code(mailbox, since), "a-password"))
  signed_in(mailbox)
}

test "the organizer tells three Sams apart, and nobody else learns an address" with test_tabs {
  play(() => {
    ((olga, id), ann) = (started(), joined("ann"))
    (since, sams) = (checkpoint(), [member_named("Sam", "sam1"), member_named("Sam", "sam2")])
    order(ann, id, lines(m: 2))
    for sam in sams { order(sam, id, lines(s: 1)) }
    order_for_guest(olga, id, "Sam", lines(s: 1))
    close_run(olga, id, lines())
    tab = olga.open_tab("/shirts/{id}?tab=orders")
    expect tab.texts(css("td:first-child"))
      == ["ann ann@example.com", "Sam sam1@example.com", "Sam sam2@example.com", "Sam Guest"]

    tab.click("Sam (sam2@example.com) has paid")
    wait(20s)
    expect sams.map(sam => sam.open_tab("/shirts/{id}").is_visible("You've paid")) == [false, true]
    for reply in [
      ann.post_call(Server.runs.list()),
      ann.post_call(Server.runs.one(id)),
      ann.post_call(Server.roster.get(id)),
    ] {
      expect not reply.contains("@example.com")
    }

    expect letters_to("ann", since) is [letter] and not letter.contains("@example.com")
  })
}

test "no two members' rows or controls read alike, at any stage or width" with test_tabs {
  set_time_limit(5m)
  (name, stem) = each((Text("Sam"), Text("sam")), ("W".repeat(100), "w".repeat(60)))
  play(() => {
    (olga, id) = started()
    for number in 1..=2 { order(member_named(name, "{stem}{number}"), id, lines(s: 2)) }
    is_closed = each(false, true)
    if is_closed { close_run(olga, id, lines()) }
    tab = olga.open_tab("/shirts/{id}?tab=orders")
    controls = tab.count(css("td button, td input"))
    for width in [320, 390, 1280] {
      tab.resize(width, 800)
      for number in 1..=2 {
        address: Text = "{stem}{number}@example.com"
        expect tab.is_visible(address)
        expect tab.count(css("td [aria-label*='{address}']")) == controls / 2
        shown = css("td .email", text: address)
        box = tab.bounding_box(shown)
        expect box.x + box.width <= F64(width) and not tab.overflows_horizontally(shown)
      }
    }

    tab.type("Find a name", "{stem}2@")
    expect tab.texts(css("td .email")) == ["{stem}2@example.com"]
    if is_closed { return }
    tab.resize(320, 800)
    tab.click(css("td button"))
    expect not tab.overflows_horizontally(css("dialog"))
  })
}

test "on a phone, a buyer's ticks use the full width" with test_tabs {
  play(() => {
    (olga, id) = started()
    order(joined("ann"), id, lines(s: 6, m: 6, l: 6))
    close_run(olga, id, lines())
    tab = olga.open_tab("/shirts/{id}?tab=orders")
    for width in [320, 390] {
      tab.resize(width, 800)
      (ticks, row) = (tab.bounding_box(css(".ticks")), tab.bounding_box(css("tr:has(.ticks)")))
      expect ticks.width > row.width - 1.0 and ticks.height < 250.0
      expect not tab.overflows_horizontally(css(".ticks"))
    }
  })
}
