// What an organizer is shown about buyers who have been disabled.
import calls { CallError }
import test_tabs { BrowserTab, css }
import server/scenarios { wait }
import ./club { Club, disable, enable, lines, order, order_for_guest, share_of, with_two_orders }
import ./main { play }
import ./runs

with scenarios, test_tabs

// Bo has ordered 50 L.
fn with_a_stranger() -> Club fails CallError {
  club = with_two_orders()
  order(club.bo, club.id, lines(l: 50))
  club
}

fn names(tab: BrowserTab) -> List<Text> { tab.texts(css("tbody tr > :first-child")) }

fn warnings(tab: BrowserTab) -> List<Text> { tab.texts(css("dialog .alert")) }

const marked: List<Text> = ["ann ann@example.com", "bo Disabled bo@example.com"]

const warning: Text = "Members who have been disabled ordered 50 of the 52 shirts. "
  + "You can remove those orders first, under Orders."

test "a disabled buyer is marked at every stage, and the closing warns of his shirts" {
  set_time_limit(2m)
  play(() => {
    club = with_a_stranger()
    disable(club.ada, "bo")
    desk = club.olga.open_tab("/shirts/{club.id}?tab=orders")
    expect names(desk) == marked
    desk.click("Close the order…")
    expect warnings(desk) == [warning]
    desk.click("Close without spares")
    desk.click("Orders")
    expect names(desk) == marked and desk.texts(css("td:nth-child(3)")) == ["$25.98", "$649.02"]
    desk.click("The shirts are here…")
    desk.click("Tell everyone who ordered")
    expect names(desk) == marked
  })
}

test "there's no warning once a disabled buyer's order is removed" {
  play(() => {
    club = with_a_stranger()
    disable(club.ada, "bo")
    desk = club.olga.open_tab("/shirts/{club.id}?tab=orders")
    desk.click("Remove the order for bo (bo@example.com)")
    desk.click("Remove order")
    desk.click("Close the order…")
    expect warnings(desk).is_empty()
    desk.click("Close without spares")
    expect share_of(club.ann, club.id) == 6500
  })
}

test "the mark and the warning go when he's enabled, and a guest is never marked" {
  play(() => {
    club = with_a_stranger()
    order_for_guest(club.olga, club.id, "gran", lines(s: 1))
    disable(club.ada, "bo")
    desk = club.olga.open_tab("/shirts/{club.id}?tab=orders")
    expect names(desk) == marked + ["gran Guest"]
    desk.click("Close the order…")
    expect warnings(desk) == [warning.replace("52", "53")]
    enable(club.ada, "bo")
    wait(5s)
    expect warnings(desk).is_empty()
    desk.click("Cancel")
    expect names(desk) == ["ann ann@example.com", "bo bo@example.com", "gran Guest"]
  })
}

test "if a buyer is disabled just as she closes, she's warned and asked again" {
  play(() => {
    club = with_a_stranger()
    desk = club.olga.open_tab("/shirts/{club.id}")
    desk.click("Close the order…")
    desk.set_network(:late_request(3s))
    desk.click("Close without spares")
    desk.set_network(:ok)
    disable(club.ada, "bo")
    wait(5s)
    expect club.ann.send(Server.runs.one(club.id)).stage is :open
    expect warnings(desk).has(warning)
    desk.click("Close without spares")
    expect club.ann.send(Server.runs.one(club.id)).stage is :closed
  })
}
