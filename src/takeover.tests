import test_tabs { css }
import server/scenarios { checkpoint, set_peer, wait }
import ./account { joined, signed_in }
import ./club { letters_to, lines, order, tee, with_two_orders }
import ./main { play }
import ./people { id_of, invited }
import ./roster
import ./runs
import ./setup

test "an admin takes over a group order only once its organizer has left"
    with scenarios, test_tabs {
  play(() => {
    ((olga, olga_id), ann, admin) = (invited("olga", :organizer), joined("ann"), signed_in("admin"))
    id = olga.send(Server.setup.start(tee))
    order(ann, id, lines(m: 1))
    tab = admin.open_tab("/shirts/{id}")
    expect not tab.is_visible("Take over")
    expect admin.send(Server.takeover.take_over(id)) fails e and e.kind is :forbidden

    admin.send(
      each(Server.people.set_role(olga_id, :member), Server.people.set_disabled(olga_id, true))
    )
    expect olga.send(Server.roster.get(id)) fails e and e.kind is :forbidden | :signed_out
    for other in [copy ann, invited("omar", :organizer).0] {
      expect other.send(Server.takeover.take_over(id)) fails e and e.kind is :forbidden
    }

    tab.reload()
    tab.click("Take over")
    tab.click("Take it over")
    expect tab.is_visible("Count by size") and ann.send(Server.runs.one(id)).organizer == "Admin"
  })
}

test "a takeover is confirmed first, and mails the former organizer and the buyers"
    with scenarios, test_tabs {
  play(() => {
    club = with_two_orders()
    since = checkpoint()
    club.ada.send(Server.people.set_disabled(id_of(club.ada, "olga"), true))
    saved = club.ann.send(Server.runs.one(club.id))
    tab = club.ada.open_tab("/shirts/{club.id}")
    tab.click("Take over")
    expect tab.has_text(css("dialog"), "olga and the members who have ordered will be mailed")
    expect tab.has_text(css("dialog"), "can't be handed back")
    tab.click("Cancel")
    wait(20s)
    expect club.ann.send(Server.runs.one(club.id)) == saved
    expect since.outgoing_calls("MAIL").is_empty()

    tab.click("Take over")
    tab.click("Take it over")
    wait(20s)
    expect since.outgoing_calls("MAIL").size == 3
    for name in ["olga", "ann", "bo"] {
      expect letters_to(name, since) is [letter]
        and letter.contains("ada has taken over Club tee from olga")
        and letter.contains("can now see everyone's sizes")
    }
  })
}

test "an organizer hears of a takeover, though she's enabled again at once" with scenarios {
  play(() => {
    club = with_two_orders()
    (since, olga_id) = (checkpoint(), id_of(club.ada, "olga"))
    club.ada.send(Server.people.set_disabled(olga_id, true))
    club.ada.send(Server.takeover.take_over(club.id))
    club.ada.send(Server.people.set_disabled(olga_id, false))
    wait(20s)
    expect letters_to("olga", since) is [letter] and letter.contains("ada has taken over")
  })
}

test "a takeover's letters outlast an outage in which other letters are given up" with scenarios {
  set_time_limit(2m)
  play(() => {
    club = with_two_orders()
    since = checkpoint()
    set_peer("smtp", :down)
    club.ada.send(Server.people.set_disabled(id_of(club.ada, "olga"), true))
    club.ada.send(Server.takeover.take_over(club.id))
    wait(100h)
    set_peer("smtp", :ok)
    wait(20m)
    expect since.outgoing_calls("MAIL").size == 3
  })
}
