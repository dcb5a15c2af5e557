// What a member's screens say about surcharges.
import test_tabs { css }
import server/scenarios { wait }
import ./account { joined }
import ./club { big_lines, big_tee, close_run, order, started, with_a_big_order, with_two_orders }
import ./main { play }

with scenarios, test_tabs

test "a member sees each size's surcharge, and their own apart from the rest of their share" {
  play(() => {
    club = with_a_big_order()
    tab = club.bo.open_tab("/")
    expect tab.is_visible("Yours: 2XL for $30.33")
    expect tab.is_visible("These prices are before surcharges: 2XL +$2.00, 3XL +$3.50.")
    tab.click("Club tee")
    expect tab.texts(css(".stepper strong")) == ["S", "M", "L", "2XL +$2.00", "3XL +$3.50"]
    expect tab.texts(css(".my-order dd, .breakdown")) == [
      "2XL",
      "$30.33",
      "Your share is $28.33 of the shared bill, plus $2.00 in surcharges on your sizes.",
    ]

    expect club.ann.open_tab("/shirts/{club.id}").texts(css(".my-order dd, .breakdown"))
      == ["2 × M", "$56.67"]
    close_run(club.olga, club.id, big_lines())
    wait(5s)
    expect tab.is_visible("Please pay olga $30.33") and tab.has_text(css(".breakdown"), "$28.33")
  })
}

test "the share with the spares includes surcharges" {
  play(() => {
    ((_, id), bo) = (started(wanted: big_tee), joined("bo"))
    order(bo, id, big_lines(xxl: 11))
    expect bo.open_tab("/shirts/{id}").texts(css(".my-order dd"))
      == ["11 × 2XL", "$267.00", "$239.00"]
  })
}

test "the price, the bill, the graph and the advice say so, though no big size was ordered" {
  play(() => {
    ((_, id), ann) = (started(wanted: big_tee), joined("ann"))
    count = each(0, 3, 11)
    if count > 0 { order(ann, id, big_lines(m: count)) }
    tab = ann.open_tab("/shirts/{id}")
    expect tab.is_visible("Price per shirt before surcharges")
    expect tab.has_text(css(".distance"), "drops to $16.00 before surcharges.")
    expect tab.is_visible("The bill before surcharges")
    expect tab.is_visible("The total bill before surcharges, by number of shirts")
    if count > 0 {
      expect tab.has_text(css(".price-card .advice"), "before surcharges")
    }
  })
}

test "a group order with no surcharges doesn't mention them" {
  play(() => {
    club = with_two_orders()
    tab = club.ann.open_tab("/")
    expect not tab.screen().lower_ascii().contains("surcharge")
    tab.click("Club tee")
    tab.click("One more L")
    expect not tab.screen().lower_ascii().contains("surcharge")
  })
}
