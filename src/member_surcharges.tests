// What a member's screens say about surcharges.
import test_tabs { css }
import server/scenarios { wait }
import ./account { joined }
import ./club { big_lines, big_tee, close_run, order, started, with_a_big_order, with_two_orders }
import ./main { play }

with scenarios, test_tabs

test "a member sees each size's surcharge, and their own apart from the rest of their share" {
  play(() => {
    club = with_a_big_order()
    tab = club.bo.open_tab("/")
    expect tab.is_visible("Yours: 2XL for $30.33")
    expect tab.is_visible("These prices are before surcharges: 2XL +$2.00, 3XL +$3.50.")
    tab.click("Club tee")
    expect tab.texts(css(".stepper strong")) == ["S", "M", "L", "2XL +$2.00", "3XL +$3.50"]
    expect tab.texts(css(".my-order dd, .breakdown")) == [
      "2XL",
      "$30.33",
      "Your share is $28.33 of the shared bill, plus $2.00 in surcharges on your sizes.",
    ]

    expect club.ann.open_tab("/shirts/{club.id}").texts(css(".my-order dd, .breakdown"))
      == ["2 × M", "$56.67"]
    close_run(club.olga, club.id, big_lines(), surcharges: 200)
    wait(5s)
    expect tab.is_visible("Please pay olga $30.33") and tab.has_text(css(".breakdown"), "$28.33")
  })
}

test "the share with the spares includes surcharges" {
  play(() => {
    ((_, id), bo) = (started(wanted: big_tee), joined("bo"))
    order(bo, id, big_lines(xxl: 11))
    expect bo.open_tab("/shirts/{id}").texts(css(".my-order dd"))
      == ["11 × 2XL", "$267.00", "$239.00"]
  })
}

test "the price, the bill, the graph and the advice say so, though no big size was ordered" {
  play(() => {
    ((_, id), ann) = (started(wanted: big_tee), joined("ann"))
    count = each(0, 3, 11)
    if count > 0 { order(ann, id, big_lines(m: count)) }
    tab = ann.open_tab("/shirts/{id}")
    expect tab.is_visible("Price per shirt before surcharges")
    expect tab.has_text(css(".distance"), "drops to $16.00 before surcharges.")
    expect tab.is_visible("The bill before surcharges")
    expect tab.is_visible("The total bill before surcharges, by number of shirts")
    if count > 0 {
      expect tab.has_text(css(".price-card .advice"), "before surcharges")
    }
  })
}

test "a group order with no surcharges doesn't mention them" {
  play(() => {
    club = with_two_orders()
    tab = club.ann.open_tab("/")
    expect not tab.screen().lower_ascii().contains("surcharge")
    tab.click("Club tee")
    tab.click("One more L")
    expect tab.is_visible("If you saved now, you'd pay about $78.75.")
    expect not tab.screen().lower_ascii().contains("surcharge")
  })
}

test "as a member picks sizes, the form shows about what they'd pay" {
  play(() => {
    club = with_a_big_order()
    (cys, bos) = (club.cy.open_tab("/shirts/{club.id}"), club.bo.open_tab("/shirts/{club.id}"))
    expect cys.count(css(".estimate")) == 0 and bos.count(css(".estimate")) == 0
    cys.click("One more 3XL")
    expect cys.texts(css(".estimate"))
      == ["If you saved now, you'd pay about $29.75, including $3.50 in surcharges."]

    bos.type("How many 2XL", "3")
    expect bos.texts(css(".estimate strong")) == ["$81.00"]
    bos.click("Save changes")
    expect bos.texts(css(".my-order dd")) == ["3 × 2XL", "$81.00"]
      and bos.count(css(".estimate")) == 0

    // It follows Bo's order, leaves out the spare that 11 shirts would get, and reaches a break.
    wait(5s)
    for (mediums, cost) in [(0, "$27.67"), (5, "$137.14"), (6, "$130.08")] {
      cys.type("How many M", "{mediums}")
      expect cys.texts(css(".estimate strong")) == [cost]
    }

    for typed in ["50", "some"] {
      cys.type("How many M", typed)
      expect cys.count(css(".estimate")) == 0
    }
  })
}
