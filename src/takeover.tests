import calls { Edit }
import tasks
import test_tabs { css }
import server/scenarios { PeerResponse, checkpoint, set_peer, wait }
import ../share/details { Details }
import ./account { joined, signed_in }
import ./club {
  announce, change_details, close_run, disable, enable, letters_to, lines, order, order_for_guest,
  reopen_run, set_payment_note, take_over_run, tee, with_two_orders,
}
import ./handout { OrderRef }
import ./main { play }
import ./people { id_of, invited }
import ./roster
import ./runs
import ./setup

test "an admin takes over a group order only once its organizer has left"
    with scenarios, test_tabs {
  play(() => {
    ((olga, olga_id), ann, admin) = (invited("olga", :organizer), joined("ann"), signed_in("admin"))
    id = olga.send(Server.setup.start(tee))
    order(ann, id, lines(m: 1))
    tab = admin.open_tab("/shirts/{id}")
    expect not tab.is_visible("Take over")
    expect take_over_run(admin, id) fails e and e.kind is :forbidden

    admin.send(
      each(Server.people.set_role(olga_id, :member), Server.people.set_disabled(olga_id, true))
    )
    expect olga.send(Server.roster.get(id)) fails e and e.kind is :forbidden | :signed_out
    for other in [copy ann, invited("omar", :organizer).0] {
      expect take_over_run(other, id) fails e and e.kind is :forbidden
    }

    tab.reload()
    tab.click("Take over")
    tab.click("Take it over")
    expect tab.is_visible("Count by size") and ann.send(Server.runs.one(id)).organizer == "Admin"
  })
}

test "a takeover is confirmed first, and mails the former organizer and the buyers"
    with scenarios, test_tabs {
  play(() => {
    club = with_two_orders()
    since = checkpoint()
    disable(club.ada, "olga")
    saved = club.ann.send(Server.runs.one(club.id))
    tab = club.ada.open_tab("/shirts/{club.id}")
    tab.click("Take over")
    expect tab.has_text(css("dialog"), "olga and the members who have ordered will be mailed")
    expect tab.has_text(css("dialog"), "How to pay will be cleared")
    expect tab.has_text(css("dialog"), "can't be handed back")
    tab.click("Cancel")
    wait(20s)
    expect club.ann.send(Server.runs.one(club.id)) == saved
    expect since.outgoing_calls("MAIL").is_empty()

    tab.click("Take over")
    tab.click("Take it over")
    wait(20s)
    expect since.outgoing_calls("MAIL").size == 3
    for name in ["olga", "ann", "bo"] {
      expect letters_to(name, since) is [letter]
        and letter.contains("ada has taken over Club tee from olga")
        and letter.contains("can now see everyone's sizes")
    }

    tab.click("Edit")
    expect tab.value("How to pay (optional)") == ""
  })
}

test "an organizer hears of a takeover, though she's enabled again at once" with scenarios {
  play(() => {
    club = with_two_orders()
    since = checkpoint()
    club.replace_olga()
    enable(club.ada, "olga")
    wait(20s)
    expect letters_to("olga", since) is [letter] and letter.contains("ada has taken over")
  })
}

test "a takeover's letters outlast an outage in which other letters are given up" with scenarios {
  set_time_limit(2m)
  play(() => {
    club = with_two_orders()
    since = checkpoint()
    set_peer("smtp", :down)
    club.replace_olga()
    wait(100h)
    set_peer("smtp", :ok)
    wait(20m)
    expect since.outgoing_calls("MAIL").size == 3
  })
}

test "a takeover's letters outlast a relay that hangs or refuses them, and later news follows"
    with scenarios {
  set_time_limit(5m)
  play(() => {
    club = with_two_orders()
    close_run(club.olga, club.id, lines())
    wait(20s)
    set_peer("smtp", each(PeerResponse.stall, PeerResponse.status(550)))
    club.replace_olga()
    change_details(club.ada, club.id, Details { ..tee, payment_note: "Ada, account 222" })
    wait(100h)
    set_peer("smtp", :ok)
    since = checkpoint()
    wait(30m)
    expect letters_to("olga", since).size == 1
    expect letters_to("ann", since) is [warning, correction]
      and warning.contains("Don't use the earlier instructions")
      and correction.contains("account 222")
  })
}

test "after a takeover, buyers are told only the new organizer's way to pay"
    with scenarios, test_tabs {
  play(() => {
    club = with_two_orders()
    (id, olga, ada) = (club.id, club.olga, club.ada)
    close_run(olga, id, lines())
    bos = OrderRef { run_id: id, buyer_id: id_of(ada, "bo"), reopenings: 0 }
    olga.send(Server.handout.set_paid(bos, true))
    announce(olga, id, note: "Olga's porch")
    wait(20s)
    (since, listed) = (checkpoint(), olga.send(Server.roster.get(id)))
    ada.send(Server.people.set_role(id_of(ada, "olga"), :member))
    take_over_run(ada, id)
    wait(20s)
    anns = club.ann.open_tab("/shirts/{id}")
    expect anns.is_visible("Please pay ada $56.67") and anns.is_visible("Olga's porch")
    expect not anns.screen().contains("account 111")
    expect letters_to("ann", since) is [letter]
      and letter.contains("Don't use the earlier instructions on how to pay. Ask ada")
    expect letters_to("bo", since) is [letter] and not letter.contains("pay")
    expect club.bo.open_tab("/shirts/{id}").is_visible("You've paid")
    expect ada.send(Server.roster.get(id)) == listed

    change_details(ada, id, Details { ..tee, payment_note: "Club account 222" })
    wait(20s)
    expect anns.is_visible("Club account 222")
    expect letters_to("ann", since) is [_, letter]
      and letter.contains("Your share is 56.67 USD. Club account 222")
  })
}

test "a letter that was waiting at a takeover keeps its news, but not the old account"
    with scenarios {
  play(() => {
    club = with_two_orders()
    (id, since) = (club.id, checkpoint())
    arrival = Server.handout.announce_arrival(id, Edit.of("", "The clubhouse"))
    arrives_first = each(true, false)
    set_peer("smtp", :down)
    close_run(club.olga, id, lines())
    if arrives_first { _ = club.olga.send(arrival) }
    club.replace_olga()
    if not arrives_first { _ = club.ada.send(arrival) }
    wait(1m)
    set_peer("smtp", :ok)
    wait(20m)
    expect not since.outgoing_calls("MAIL").any(letter => letter.contains("account 111"))
    anns = letters_to("ann", since).join("")
    expect anns.contains("ada has taken over") and anns.contains("The clubhouse")
    expect anns.contains("Your share is 56.67 USD.")
    expect letters_to("olga", since) is [letter] and letter.contains("ada has taken over")
  })
}

test "unpaid buyers are warned off the old account if the group order has ever closed"
    with scenarios {
  play(() => {
    club = with_two_orders()
    (id, olga, steps) = (club.id, club.olga, each(0..=2))
    order(olga, id, lines(s: 1))
    order_for_guest(olga, id, "Gran", lines(s: 1))
    if steps >= 1 { close_run(olga, id, lines()) }
    if steps >= 2 { reopen_run(olga, id) }

    wait(20s)
    since = checkpoint()
    club.ada.send(Server.people.set_role(id_of(club.ada, "olga"), :member))
    take_over_run(club.ada, id)
    wait(20s)
    for name in ["olga", "ann", "bo"] {
      expect letters_to(name, since) is [letter] and letter.contains("Don't use") == (steps > 0)
    }
  })
}

test "an admin who has ordered isn't mailed about her own takeover" with scenarios {
  play(() => {
    club = with_two_orders()
    order(club.ada, club.id, lines(s: 1))
    close_run(club.olga, club.id, lines())
    expect ["ann", "bo", "ada"].map(name => club.buyer(name).share) == [5250, 2625, 2625]
    wait(20s)
    since = checkpoint()
    club.replace_olga()
    set_payment_note(club.ada, club.id, "Ada, account 222")
    wait(20s)
    for name in ["ann", "bo"] {
      expect letters_to(name, since) is [warning, correction]
        and warning.contains("ada has taken over")
        and correction.contains("Ada, account 222")
    }

    expect letters_to("olga", since) is [letter] and letter.contains("ada has taken over")
    expect letters_to("ada", since).is_empty()
  })
}

test "if two admins take over at once, one gets it, and the letters name that one" with scenarios {
  set_time_limit(2m)
  play(() => {
    club = with_two_orders()
    (since, admins) = (checkpoint(), [copy club.ada, signed_in("admin")])
    disable(club.ada, "olga")
    simulate(only: [], () => {
      replies = tasks.map_index(2, i => admins[i].post_call(Server.takeover.take_over(club.id)))
      expect replies.map(reply => reply.status()).sorted() == [200, 403]
    })

    wait(20s)
    winner = club.ann.send(Server.runs.one(club.id)).organizer
    expect letters_to("ann", since) is [letter] and letter.starts_with("{winner} has taken over")
  })
}
