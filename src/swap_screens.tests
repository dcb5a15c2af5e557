// Swapping a shirt through the page.
import test_tabs { BrowserTab, css }
import server/scenarios { wait }
import ./club { Club, announce, at_a_big_handout, at_the_handout, close_run, lines, reopen_run }
import ./main { play }
import ./state { Stage }

with scenarios, test_tabs

const for_ann = "Swap a shirt for ann (ann@example.com)"

fn Club.open_roster(self) -> BrowserTab { @olga.open_tab("/shirts/{@id}?tab=orders") }

fn offers(tab: BrowserTab) -> List<Text> { tab.texts(css(".spares button")) }

test "the organizer is offered the spares, and a member's page follows a swap" {
  play(() => {
    club = at_the_handout()
    (desk, phone) = (club.open_roster(), club.ann.open_tab("/shirts/{club.id}"))
    desk.click(for_ann)
    expect offers(desk) == ["M, 2 left", "L, 1 left"]
    desk.click("M, 2 left")
    wait(3s)
    expect desk.count(css("dialog")) == 0
    expect desk.texts(css(".ticks label"))[..3] == ["M", "M", "M"]
    expect phone.texts(css(".my-order dd")) == ["3 × M", "$46.44"]
    expect phone.is_visible("Ready to collect: 3 × M")
    desk.click("Count by size")
    expect desk.texts(css("td")) == ["S", "0", "1", "1", "M", "9", "1", "10", "L", "12", "1", "13"]

    desk.click("Orders")
    desk.click("Swap a shirt for Gil")
    desk.click("Shirt 9, L")
    expect offers(desk) == ["S, 1 left", "M, 1 left"]
    desk.click("S, 1 left")
    expect club.sizes_of("Gil") == "LLLLLLLLS" and club.counts() == [(1, 0), (9, 1), (11, 2)]
  })
}

test "a shirt that's ticked off is swapped, and swapped straight back" {
  play(() => {
    desk = at_the_handout().open_roster()
    desk.click("ann (ann@example.com) has collected shirt 1, S")
    desk.click("ann (ann@example.com) has paid")
    wait(3s)
    shown = desk.screen()
    desk.click(for_ann)
    expect desk.texts(css("dialog label")) == ["S, collected", "M", "M"]
    desk.click("Shirt 2, M")
    expect offers(desk) == ["L, 1 left"]
    desk.click("Shirt 1, S, collected")
    desk.click("L, 1 left")
    expect ["collected shirt 1, L", "collected shirt 2, M", "collected shirt 3, M", "paid"].map(
      tick => desk.is_checked("ann (ann@example.com) has {tick}")
    ) == [true, false, false, true]

    desk.click(for_ann)
    desk.click("S, 1 left")
    expect desk.texts(css(".ticks label"))[..3] == ["S", "M", "M"]
    expect desk.screen().starts_with(shown)
  })
}

test "a screen whose swap comes second is told why it's refused" {
  (button, reason) = each(
    ("Swap a shirt for bo (bo@example.com)", "No spare L is left."),
    (for_ann, "That shirt's size has changed. Look it over, and try again."),
  )

  play(() => {
    club = at_the_handout()
    (desk, phone) = (club.open_roster(), club.open_roster())
    desk.click(for_ann)
    phone.click(button)
    phone.set_network(:late_request(5s), only: "swap")
    phone.click("L, 1 left")
    desk.click(if button == for_ann { "M, 2 left" } else { "L, 1 left" })
    counts = club.counts()
    wait(10s)
    expect phone.is_visible(reason) and club.counts() == counts
    expect club.sizes_of("ann") == if button == for_ann { "MMM" } else { "LMM" }
  })
}

test "a swap is stopped once if the shirt changes while its dialog is open" {
  play(() => {
    club = at_the_handout()
    phone = club.open_roster()
    phone.click(for_ann)
    club.olga.send(club.swapping("ann", 0, "S", "M"))
    wait(5s)
    expect offers(phone) == ["S, 1 left", "L, 1 left"]
    phone.click("L, 1 left")
    expect club.sizes_of("ann") == "MMM"
    wait(1s)
    phone.click("L, 1 left")
    expect club.sizes_of("ann") == "LMM"
  })
}

test "a swap whose reply is lost takes just one spare" {
  play(() => {
    club = at_the_handout()
    desk = club.open_roster()
    desk.click(for_ann)
    desk.set_network(:lost_reply(1), only: "swap")
    desk.click("M, 2 left")
    wait(45s)
    expect club.counts() == [(0, 1), (9, 1), (12, 1)]
    expect desk.count(css("dialog")) == 0 and not desk.screen().contains("has changed")
  })
}

test "the roster offers no swap without spares, or before the shirts are here" {
  play(() => {
    club = if each(true, false) {
      at_the_handout(spares: lines())
    } else {
      at_the_handout(stage: Stage.closed)
    }

    desk = club.open_roster()
    expect desk.count(css("td input")) == 24 and not desk.screen().contains("Swap")
  })
}

test "the dialog says why a shirt has no offers" {
  play(() => {
    desk = at_a_big_handout().open_roster()
    desk.click(for_ann)
    desk.click("Shirt 2, 2XL")
    expect offers(desk).is_empty() and desk.has_text(css("dialog"), "2XL has a surcharge")
    desk.click("Shirt 1, M")
    desk.click("L, 1 left")
    desk.click("Swap a shirt for bo (bo@example.com)")
    expect offers(desk).is_empty() and desk.is_visible("There's no spare in another size.")
  })
}

test "a reopening closes the dialog for good, and the buyer sees the swapped sizes" {
  play(() => {
    club = at_the_handout()
    club.olga.send(club.swapping("ann", 0, "S", "M"))
    desk = club.open_roster()
    desk.click(for_ann)
    reopen_run(club.olga, club.id)
    wait(3s)
    expect desk.count(css("dialog")) == 0
    phone = club.ann.open_tab("/shirts/{club.id}")
    expect phone.is_visible("3 × M") and phone.is_disabled("Save changes")
    expect phone.texts(css(".bill > div > *"))
      == ["21 shirts at $16.00", "$336.00", "Setup and shipping", "$25.00", "Total", "$361.00"]

    close_run(club.olga, club.id, lines(m: 3))
    announce(club.olga, club.id)
    wait(3s)
    expect desk.is_visible(for_ann) and desk.count(css("dialog")) == 0
  })
}

// The size of each row, and of each tick's target.
fn tick_layout(tab: BrowserTab) -> List<(F64, F64)> {
  tab.bounding_boxes(css("tbody tr, .tick")).map(box => (box.width, box.height))
}

test "swaps take no room from the ticks, and fit a phone" {
  set_time_limit(5m)
  width = each(320, 390, 768, 1280)
  play(() => {
    club = at_the_handout(stage: Stage.closed)
    tab = club.open_roster()
    tab.resize(width, 800)
    layout = tick_layout(tab)
    announce(club.olga, club.id)
    wait(3s)
    expect tab.is_visible(for_ann) and tick_layout(tab) == layout
    tab.click("Swap a shirt for Gil")
    expect not tab.overflows_horizontally(css("dialog"))
    expect tab.bounding_boxes(css("dialog label, .spares button")).all(box => box.height >= 32.0)
  })
}
