// Follows the group order in README.md through the page, so that its buttons and figures stay true.
import test_tabs { css }
import server/scenarios { checkpoint, wait }
import ./account { joined, signed_in }
import ./club { letters_to, spares_field }
import ./main { play }

test "one group order goes from its prices to the handout" with scenarios, test_tabs {
  set_time_limit(2m)
  play(() => {
    desk = signed_in("admin").open_tab("/")
    desk.click("Start a group order")
    desk.type("Name", "Club tee")
    for size in ["XL", "2XL"] { desk.click("Remove: {size}") }
    desk.type("Starting price", "20")
    desk.type("Setup and shipping", "25")
    for (number, quantity, price) in [(1, "12", "16"), (2, "24", "12.50")] {
      desk.click("Add a price break")
      desk.type("Break {number} quantity", quantity)
      desk.type("Break {number} price", price)
    }

    desk.type("How to pay (optional)", "Account 111")
    desk.click("Open for orders")

    (anns, bos) = (joined("ann").open_tab(desk.address()), joined("bo").open_tab(desk.address()))
    anns.type("How many S", "1")
    anns.type("How many M", "2")
    anns.click("Order 3 shirts")
    expect anns.texts(css(".my-order dd")) == ["S, 2 × M", "$85.00"]
    expect anns.is_visible("9 more and every shirt drops to $16.00.")
    bos.type("How many M", "6")
    bos.type("How many L", "3")
    bos.click("Order 9 shirts")
    wait(3s)
    expect anns.texts(css(".my-order dd")) == ["S, 2 × M", "$54.27"]

    desk.click("Orders")
    desk.click("Order for a guest…")
    desk.type("Their name", "Gil")
    desk.type(css("dialog [aria-label='How many L']"), "9")
    desk.click("Add their order")
    wait(3s)
    expect desk.texts(css("td:nth-child(3)")) == ["$51.58", "$154.71", "$154.71"]
    expect anns.is_visible("Adding 3 spares would save $36.00")
    expect anns.is_visible("The bill is $325.00 for 24 shirts, and $361.00 for 21.")

    since = checkpoint()
    desk.click("Close the order…")
    expect ["S", "M", "L"].map(size => desk.value(spares_field(size))) == ["0", "1", "2"]
    desk.click("Close with 3 spares")
    desk.click("Copy for the printer")
    expect desk.copied() == "Club tee (Navy)\nS: 1\nM: 9\nL: 14\nTotal: 24 shirts"
    desk.click("Orders")
    expect desk.texts(css("td:nth-child(3)")) == ["$46.44", "$139.32", "$139.24"]
    wait(20s)
    expect letters_to("ann", since) is [letter] and letter.contains("46.44 USD. Account 111")

    desk.click("The shirts are here…")
    desk.type("Where and when to collect them", "At the clubhouse")
    desk.click("Tell everyone who ordered")
    desk.click("ann (ann@example.com) has paid")
    desk.click("Swap a shirt for ann (ann@example.com)")
    desk.click("M, 1 left")
    wait(3s)
    expect desk.texts(css(".stats dd")) == ["0 of 21", "$46.44", "$278.56"]
    expect anns.texts(css(".my-order dd")) == ["3 × M", "$46.44"]
    desk.click("Count by size")
    expect desk.texts(css("td")) == ["S", "0", "1", "1", "M", "9", "0", "9", "L", "12", "2", "14"]
  })
}
