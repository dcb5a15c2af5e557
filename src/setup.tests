import server/scenarios { wait }
import ./account { joined, signed_in }
import ./club { change_details, started, tee }
import ./main { play }
import ./people { invited }
import ./runs

with scenarios

test "a member can't start a group order" {
  play(() => {
    expect joined("ann").send(Server.setup.start(tee)) fails e
      and e.message == "Only an organizer can start a group order."
  })
}

test "only its own organizer edits or deletes a group order" {
  play(() => {
    (olga, id) = started()
    for other in [joined("ann"), invited("omar", :organizer).0, signed_in("admin")] {
      expect other.send(Server.setup.update(id, Edit.of(tee, tee))) fails e and e.kind is :forbidden
      expect other.send(Server.setup.delete(id)) fails e and e.kind is :forbidden
    }

    olga.send(Server.setup.delete(id))
    expect olga.send(Server.runs.list()).is_empty()
  })
}

test "an edit from a screen that's out of date doesn't undo a newer one" {
  play(() => {
    (olga, id) = started()
    change_details(olga, id, Details { ..tee, payment_note: "Cash" })
    stale = Edit.of(tee, Details { ..tee, payment_note: "Check" })
    expect olga.send(Server.setup.update(id, stale)) fails e and e.code == "changed_elsewhere"
  })
}

test "a new deadline can't be in the past, but one that has passed doesn't stop other edits" {
  play(() => {
    (olga, id) = started()
    late = Details { ..tee, deadline: Clock.now() - 1m }
    expect olga.send(Server.setup.start(late)) fails e and e.message.contains("already passed")
    expect change_details(olga, id, late) fails e and e.message.contains("already passed")

    soon = Details { ..tee, deadline: Clock.now() + 1h }
    change_details(olga, id, soon)
    wait(2h)
    change_details(olga, id, Details { ..soon, payment_note: "Cash" })
  })
}
