// Entering the printer's surcharges, changing them, and charging them.
import calls { Edit, Seen }
import server/scenarios { checkpoint, set_peer, wait }
import ../share/details { Details }
import ../share/prices { Surcharge }
import ./club {
  big_lines, big_tee, change_details, close_run, letters_to, lines, order, share_of, started,
  with_a_big_order,
}
import ./main { play }
import ./orders
import ./people { id_of }
import ./roster
import ./runs
import ./setup
import ./takeover

with scenarios

test "a blank, a 0 or another order of the same surcharges is no change of prices" {
  play(() => {
    (club, since) = (with_a_big_order(), checkpoint())
    var typed = big_tee
    typed.quote.surcharges.reverse()
    typed.quote.surcharges.push(Surcharge { size: "S", amount: 0 })
    typed.quote.surcharges.push(Surcharge { size: "M" })
    change_details(club.olga, club.id, typed)
    wait(20s)
    expect since.outgoing_calls("MAIL").is_empty()
    for id in [copy club.id, club.olga.send(Server.setup.start(typed))] {
      expect club.olga.send(Server.setup.to_edit(id)) == big_tee
    }
  })
}

test "taking a size away drops its surcharge" {
  play(() => {
    (olga, id) = started(wanted: big_tee)
    change_details(olga, id, Details { ..big_tee, sizes: ["S", "M", "L", "2XL"] })
    expect olga.send(Server.setup.to_edit(id)).quote.surcharges
      == [Surcharge { size: "2XL", amount: 2 }]
  })
}

test "a new surcharge is mailed to every buyer, stops a stale order, and is locked by the closing" {
  play(() => {
    (club, since) = (with_a_big_order(), checkpoint())
    var dearer = big_tee
    dearer.quote.surcharges[0].amount = 3
    change_details(club.olga, club.id, dearer)
    wait(20s)
    for name in ["ann", "bo"] {
      expect letters_to(name, since) is [letter] and letter.contains("have changed")
    }

    expect share_of(club.bo, club.id) == 3133
    stale =
      Server.orders.place(club.id, Seen.of(big_tee.quote), Edit.of(big_lines(), big_lines(s: 1)))
    expect club.cy.send(stale) fails e
      and e.message == "The prices have changed. Look them over, and try again."

    close_run(club.olga, club.id, lines())
    expect change_details(club.olga, club.id, big_tee) fails e and e.message.contains("Reopen")
  })
}

// ## Charging them

test "each buyer pays their own surcharges, and nobody else is sent anything new" {
  play(() => {
    club = with_a_big_order()
    expect share_of(club.ann, club.id) == 5667 and share_of(club.bo, club.id) == 3033
    others = [club.ann, club.cy, club.ada]
    sent = others.map(other => other.send(Server.runs.list()))
    order(club.bo, club.id, big_lines(xxxl: 1))
    expect share_of(club.bo, club.id) == 3183
    expect others.map(other => other.send(Server.runs.list())) == sent
    expect club.olga.send(Server.roster.get(club.id)).buyers.map(it => (it.share, it.surcharges))
      == [(5667, 0), (3183, 350)]
  })
}

test "a letter that a takeover rewrites still has its buyer's surcharges" {
  play(() => {
    club = with_a_big_order()
    set_peer("smtp", :down)
    close_run(club.olga, club.id, lines())
    club.ada.send(Server.people.set_disabled(id_of(club.ada, "olga"), true))
    club.ada.send(Server.takeover.take_over(club.id))
    since = checkpoint()
    set_peer("smtp", :ok)
    wait(20m)
    for (name, share) in [("ann", "56.67"), ("bo", "30.33")] {
      expect letters_to(name, since).filter(letter => letter.contains("has closed")) is [letter]
        and letter.contains("Your share is {share} USD.")
    }
  })
}
