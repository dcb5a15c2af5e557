import tasks
import test_tabs { css }
import server/scenarios { anonymous, kill, start, wait }
import ../share/details { Details }
import ../share/sizes { Line }
import ./account { joined }
import ./club { change_details, lines, order, placing, seen_tee, started, tee }
import ./main { play }
import ./runs
import ./setup

with scenarios

test "the count and the shares follow each order, change and withdrawal" {
  play(() => {
    ((_, id), ann, bo) = (started(), joined("ann"), joined("bo"))
    order(ann, id, lines(s: 1, l: 1))
    order(bo, id, lines(m: 1))

    // Three shirts and the setup are $85, which is $28.33 each with a cent left over.
    expect ann.send(Server.runs.one(id)).my_order?.share == 5667
    expect bo.send(Server.runs.one(id)).my_order?.share == 2833

    order(ann, id, lines(m: 4))
    expect bo.send(Server.runs.one(id)).count == 5
    ann.send(Server.orders.withdraw(id, Seen.of(lines(m: 4))))
    expect ann.send(Server.runs.one(id)).my_order is none
    expect bo.send(Server.runs.one(id)).my_order?.share == 4500
  })
}

test "a leftover cent goes to whoever ordered first, even once they've changed their sizes" {
  play(() => {
    ((_, id), ann, bo) = (started(), joined("ann"), joined("bo"))
    order(bo, id, lines(m: 1))
    order(ann, id, lines(l: 2))
    expect bo.send(Server.runs.one(id)).my_order?.share == 2834
    order(bo, id, lines(s: 1))
    expect bo.send(Server.runs.one(id)).my_order?.share == 2834
    expect ann.send(Server.runs.one(id)).my_order?.share == 5666
  })
}

test "a mistaken order is refused with the reason" {
  play(() => {
    ((_, id), ann) = (started(), joined("ann"))
    expect ann.send(placing(id, lines())) fails e and e.message == "Choose at least one shirt."
    expect ann.send(placing(id, lines(s: 25, m: 26))) fails e and e.message.contains("up to 50")
    expect ann.send(placing(id, [Line { size: "XXS", quantity: 1 }])) fails e
      and e.message == "This shirt doesn't come in XXS."
    expect ann.send(placing("gone", lines(s: 1))) fails e and e.kind is :not_found
    expect anonymous().send(placing(id, lines(s: 1))) fails e and e.kind is :signed_out
    order(ann, id, lines(s: 25, m: 25))
  })
}

test "a screen that's out of date can't order at old prices, or undo a newer order" {
  play(() => {
    ((olga, id), ann) = (started(), joined("ann"))
    order(ann, id, lines(m: 1))
    expect ann.send(placing(id, lines(l: 1))) fails e and e.code == "changed_elsewhere"
    expect ann.send(Server.orders.withdraw(id, Seen.of(lines(s: 1)))) fails e
      and e.code == "changed_elsewhere"

    change_details(olga, id, Details { ..tee, quote: Quote { base_price: 90 } })
    expect joined("bo").send(placing(id, lines(l: 1))) fails e
      and e.message.contains("prices have changed")
  })
}

test "orders stop at the deadline, until the organizer moves it" {
  play(() => {
    ((olga, id), ann) = (started(), joined("ann"))
    change_details(olga, id, Details { ..tee, deadline: Clock.now() + 1h })
    order(ann, id, lines(m: 1))
    wait(1h)
    expect order(ann, id, lines(m: 2)) fails e and e.message.contains("deadline has passed")
    expect ann.send(Server.orders.withdraw(id, Seen.of(lines(m: 1)))) fails e
      and e.message.contains("deadline has passed")
    change_details(olga, id, tee)
    order(ann, id, lines(m: 2))
  })
}

test "the organizer can't take away a size that's been ordered, or delete the group order" {
  play(() => {
    (olga, id) = started()
    order(joined("ann"), id, lines(m: 1))
    expect change_details(olga, id, Details { ..tee, sizes: ["S", "L"] }) fails e
      and e.message == "Someone has ordered M, so that size has to stay."
    expect olga.send(Server.setup.delete(id, seen_tee())) fails e
      and e.message.contains("Remove their orders")
    change_details(olga, id, Details { ..tee, sizes: ["M", "XL"] })
  })
}

test "every shirt is counted when several people order at once" {
  play(() => {
    (olga, id) = started()
    buyers = ["ann", "bo", "cy", "di"].map(name => joined(name))
    simulate(only: [], () => {
      replies = tasks.map_index(buyers.size, i => buyers[i].post_call(placing(id, lines(m: i + 1))))
      expect replies.all(reply => reply.status() == 200)
    })

    expect olga.send(Server.runs.one(id)).count == 10
  })
}

test "an order is counted once, though it's sent again after the server is killed" {
  play(() => {
    ((_, id), ann) = (started(), joined("ann"))
    same_call = ann.with_header("idempotency-key", "first-order")
    _ = same_call.send(placing(id, lines(m: 2)))
    kill()
    start([])
    _ = same_call.send(placing(id, lines(m: 2)))
    expect ann.send(Server.runs.one(id)).count == 2
  })
}

// ## Through the page

test "a member orders, changes their mind, and withdraws" with test_tabs {
  play(() => {
    (_, id) = started()
    order(joined("bo"), id, lines(m: 7))
    tab = joined("ann").open_tab("/shirts/{id}")
    tab.click("Order")
    expect tab.is_visible("Choose at least one shirt.")

    for size in ["L", "S", "L"] { tab.click("One more {size}") }
    tab.click("Order 3 shirts")

    // These are three tenths of $225, and of the $217 that 12 shirts would cost.
    expect tab.texts(css(".my-order dd")) == ["S, 2 × L", "$67.50", "$65.10"]
    tab.click("Group orders")
    expect tab.is_visible("Yours: S, 2 × L for $67.50")

    tab.click("Club tee")
    tab.click("One fewer L")
    tab.click("Save changes")
    expect tab.texts(css(".my-order dd")) == ["S, L", "$45.54"]
    tab.click("Group orders")
    expect tab.is_visible("Yours: S, L for $45.54")

    tab.click("Club tee")
    tab.click("Withdraw my order")
    tab.click("Withdraw")
    expect tab.texts(css(".count")) == ["7 shirts"] and tab.value("How many L") == "0"
  })
}

test "an order is placed once, whatever the network does" with test_tabs {
  play(() => {
    (_, id) = started()
    tab = joined("ann").open_tab("/shirts/{id}")
    tab.type("How many M", "2")
    tab.set_network(each(:lost_request(1), :lost_reply(1), :repeat(5s)))
    tab.click("Order 2 shirts")
    wait(45s)
    expect tab.texts(css(".count, .my-order dd")) == ["2 shirts", "2 × M", "$65.00"]
  })
}

test "a member who is choosing sizes is stopped once if the prices change" with test_tabs {
  play(() => {
    (olga, id) = started()
    tab = joined("ann").open_tab("/shirts/{id}")
    tab.click("One more M")
    change_details(olga, id, Details { ..tee, quote: Quote { base_price: 90 } })
    wait(5s)
    tab.click("Order 1 shirt")
    expect tab.has_text(css("main"), "has changed") and tab.is_visible("0 shirts")
    tab.click("Order 1 shirt")
    expect tab.texts(css(".my-order dd")) == ["M", "$90.00"]
  })
}

test "the form goes when the deadline comes" with test_tabs {
  play(() => {
    (olga, id) = started()
    change_details(olga, id, Details { ..tee, deadline: Clock.now() + 1m })
    tab = joined("ann").open_tab("/shirts/{id}")
    expect tab.has_text(css("hgroup"), "Order by Mar 1, 2027, 9:01") and tab.is_visible("Order")
    wait(65s)
    expect tab.is_visible("Deadline passed") and not tab.is_visible("Order")
  })
}
