import test_tabs { BoundingBox, BrowserTab, css, open_tab }
import server/scenarios { anonymous, becomes_true, wait }
import ../share/details { Design }
import ../share/prices { Break, Currency, Money, Quote }
import ./account { join_by_form, joined, signed_in }
import ./club { announce, change_details, close_run, lines, order, started, tee }
import ./main { play }
import ./setup

test "a newcomer finds no shirts yet, and a sign-out clears every tab" with scenarios, test_tabs {
  play(() => {
    tab = open_tab("/")
    join_by_form(tab, "ann")
    expect tab.is_visible("No shirts yet")
    open_tab("/account").click("Sign out")
    expect tab.is_visible("Sign in") and not tab.is_visible("No shirts yet")
  })
}

test "members see the newest group order first, and visitors see none" with scenarios, test_tabs {
  play(() => {
    admin = signed_in("admin")
    _ = admin.send(Server.setup.start(tee))
    _ = admin.send(Server.setup.start(Details { ..tee, design: Design { title: "Summer tee" } }))
    expect joined("ann").open_tab("/").texts(css(".run-card h3")) == ["Summer tee", "Club tee"]
    expect anonymous().send(Server.runs.list()) fails e and e.kind is :signed_out
  })
}

fn price_figures(tab: BrowserTab) -> List<Text> { tab.texts(css(".price-card dd, .distance")) }

test "a member watches the price fall as others order" with scenarios, test_tabs {
  play(() => {
    ((_, id), bo) = (started(), joined("bo"))
    tab = joined("ann").open_tab("/shirts/{id}")
    expect price_figures(tab) == ["$20.00", "0 shirts", "12 more and every shirt drops to $16.00."]
    expect tab.texts(css(".ladder strong, .ladder small"))
      == ["$20.00", "1–11", "$16.00", "12–23", "$12.50", "24+"]
    expect tab.count(css(".advice")) == 0

    order(bo, id, lines(m: 12))
    wait(3s)
    expect price_figures(tab) == ["$16.00", "12 shirts", "12 more and every shirt drops to $12.50."]
    expect tab.texts(css(".ladder [aria-current] small")) == ["12–23"]
    expect [1, 2, 3].map(
      step => tab.attribute(css(".ladder li:nth-child({step}) .bar div"), "style") else ""
    ) == ["width: 100%;", "width: 7%;", "width: 0%;"]

    order(bo, id, lines(m: 24))
    wait(3s)
    expect price_figures(tab) == ["$12.50", "24 shirts", "That's the printer's lowest price."]
  })
}

test "spares are suggested as soon as they'd lower the bill" with scenarios, test_tabs {
  play(() => {
    ((_, id), bo) = (started(), joined("bo"))
    order(bo, id, lines(m: 18))
    tab = joined("ann").open_tab("/")
    expect tab.texts(css(".count, .distance"))
      == ["18 shirts ordered", "6 more and every shirt drops to $12.50."]
    tab.click("Club tee")
    expect tab.is_visible("Spares wouldn't help")

    order(bo, id, lines(m: 19))
    wait(3s)
    expect tab.is_visible("Adding 5 spares would save $4.00")
    expect tab.is_visible("The bill is $325.00 for 24 shirts, and $329.00 for 19.")
  })
}

test "the graph drops at each break, and marks the bill with spares and without"
    with scenarios, test_tabs {
  play(() => {
    ((_, id), ann) = (started(), joined("ann"))
    order(ann, id, lines(m: 21))
    tab = ann.open_tab("/shirts/{id}")
    expect tab.texts(css(".chart text")) == ["12", "24", "21 for $361.00", "24 for $325.00"]

    // It's 376 units across for 28 shirts, and 140 up for the $393 that 23 shirts cost.
    expect tab.attribute(css(".chart .line"), "points")
      == "25,150 159,79 173,89 320,26 334,51 388,33"
    expect ["cx", "cy"].map(name => tab.attribute(css(".chart .now"), name) else "")
      == ["294", "38"]
    expect ["cx", "cy"].map(name => tab.attribute(css(".chart .padded"), name) else "")
      == ["334", "51"]
  })
}

// Follows the line in small steps, with a pen that's as wide as its stroke.
fn has_clear_labels(tab: BrowserTab) -> Bool {
  (frame, labels) = (tab.bounding_box(css(".chart svg")), tab.bounding_boxes(css(".chart .label")))
  unit = frame.width / 400.0
  numbers = (tab.attribute(css(".chart .line"), "points") else "").replace(" ", ",")
    .split(',')
    .list()
    .map(number => unit * (number.to_float() else panic("a point has two numbers")))
  for at in 2..numbers.size by 2 {
    for step in 0..=200 {
      part = F64(step) / 200.0
      pen = BoundingBox {
        x: frame.x + numbers[at - 2] + part * (numbers[at] - numbers[at - 2]) - unit,
        y: frame.y + numbers[at - 1] + part * (numbers[at + 1] - numbers[at - 1]) - unit,
        width: 2.0 * unit,
        height: 2.0 * unit,
      }

      if labels.any(label => label.overlaps(pen)) { return false }
    }
  }

  labels.all(label => {
    label.y >= frame.y and label.x >= frame.x and label.x + label.width <= frame.x + frame.width
  })
}

test "the graph's labels keep clear of its line, at any count" with scenarios, test_tabs {
  set_time_limit(5m)
  play(() => {
    ((olga, id), ann) = (started(), joined("ann"))
    change_details(olga, id, each(tee, with_breaks(:chf, 9000, 2)))
    tab = ann.open_tab("/shirts/{id}")
    for count in 1..=26 {
      order(ann, id, lines(m: count))
      expect becomes_true(5s, () => tab.is_visible(count.with_noun("shirt", "shirts")))
      expect has_clear_labels(tab)
    }
  })
}

test "the bill is shown line by line" with scenarios, test_tabs {
  play(() => {
    ((_, id), ann) = (started(), joined("ann"))
    tab = ann.open_tab("/shirts/{id}")
    expect tab.is_visible(
      "Nobody has ordered yet. The shirts will share $25.00 for setup and shipping."
    )
    order(ann, id, lines(m: 13))
    wait(3s)
    expect tab.texts(css(".bill dt, .bill dd"))
      == ["13 shirts at $16.00", "$208.00", "Setup and shipping", "$25.00", "Total", "$233.00"]
    expect tab.is_visible(
      "That's $17.92 for each shirt that was ordered, and $0.01 more for 4 of them."
    )
  })
}

test "a stranger who joins isn't sent the organizer's bank account or address" with scenarios {
  play(() => {
    (olga, id) = started()
    change_details(olga, id, Details { ..tee, payment_note: "Account 111" })
    order(joined("ann"), id, lines(m: 1))
    close_run(olga, id, lines())
    announce(olga, id, note: "12 Elm Street")
    reply = joined("eve").post_call(Server.runs.list())
    expect reply.contains("Club tee")
    expect not reply.contains("Account 111") and not reply.contains("12 Elm Street")
  })
}

// Each is 1.50 below the one before.
fn with_breaks(currency: Currency, base_price: Int, count: Int) -> Details {
  breaks = List.filled_by(count, at => Break {
    quantity: 12 * (at + 1),
    price: Money.units(100 * base_price - 150 * (at + 1)),
  })

  Details { ..tee, quote: Quote { currency, base_price: Money(base_price), breaks } }
}

fn has_clear_prices(tab: BrowserTab) -> Bool {
  boxes = tab.bounding_boxes(css(".ladder strong"))
  boxes.all(box => boxes.count(other => other.overlaps(box)) == 1)
    and not tab.overflows_horizontally(css(".ladder"))
}

test "prices in francs don't run into each other on a phone" with scenarios, test_tabs {
  play(() => {
    (olga, id) = started()
    change_details(olga, id, with_breaks(:chf, 40, 4))
    tab = olga.open_tab("/shirts/{id}")
    tab.resize(390, 800)
    expect has_clear_prices(tab)
  })
}

test "every price can be read, in any currency" with scenarios, test_tabs {
  set_time_limit(5m)
  play(() => {
    (olga, id) = started()
    change_details(olga, id, with_breaks(each(Currency.all), each(40, 100_000), prices.max_breaks))
    for address in [Text("/"), "/shirts/{id}"] {
      tab = olga.open_tab(address)
      for width in [320, 390, 1280] {
        tab.resize(width, 800)
        expect has_clear_prices(tab)
      }
    }
  })
}
