// Closing a group order that has surcharges, and what its organizer sees of them.
import test_tabs { css }
import server/scenarios
import ./account { joined }
import ./club { big_lines, big_tee, close_run, order, share_of, started }
import ./main { play }
import ./orders
import ./roster
import ./runs

with scenarios, test_tabs

test "spares come only in sizes with no surcharge, and a guest is charged like anyone else" {
  play(() => {
    ((olga, id), ann, bo) = (started(wanted: big_tee), joined("ann"), joined("bo"))
    order(ann, id, big_lines(s: 1, m: 2))
    order(bo, id, big_lines(m: 6, l: 3))
    olga.send(Server.orders.add_guest(id, "Gil", big_lines(xxl: 8, xxxl: 1)))
    expect close_run(olga, id, big_lines(m: 2, xxl: 1)) fails e
      and e.message == "2XL has a surcharge, so spares can't be bought in it."

    desk = olga.open_tab("/shirts/{id}")
    for tab in [desk, ann.open_tab("/shirts/{id}")] {
      expect tab.is_visible("Adding 3 spares would save $36.00")
    }

    desk.click("Close the order…")
    expect desk.texts(css("dialog .stepper strong")) == ["S", "M", "L"]
    expect ["S", "M", "L"].map(size => desk.value(spares_field(size))) == ["0", "2", "1"]
    desk.click("Close with 3 spares")
    expect share_of(ann, id) == 4644 and share_of(bo, id) == 13_932
    desk.click("Orders")
    desk.click("Gil has paid")
    expect desk.texts(css(".stats dd")) == ["0 of 21", "$158.74", "$185.76"]
  })
}

fn spares_field(size: Str) -> Text { css("dialog [aria-label='How many {size}']") }

test "if only surcharged sizes were ordered, the spares get the first size with none" {
  play(() => {
    ((olga, id), bo) = (started(wanted: big_tee), joined("bo"))
    order(bo, id, big_lines(xxl: 11))
    expect bo.send(Server.runs.one(id)).my_order is some(mine)
      and (mine.share, mine.best_share) == (26_700, 23_900)

    desk = olga.open_tab("/shirts/{id}")
    desk.click("Close the order…")
    desk.click("Leave them out")
    desk.click("Add the spares")
    desk.click("Close with 1 spare")
    expect olga.send(Server.roster.get(id)).by_size.map(row => row.spares) == [1, 0, 0, 0, 0]
    expect share_of(bo, id) == 23_900
  })
}
