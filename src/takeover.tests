import test_tabs
import server/scenarios
import ./account { joined, signed_in }
import ./club { lines, order, tee }
import ./main { play }
import ./people { invited }
import ./roster
import ./runs
import ./setup

test "an admin takes over a group order only once its organizer has left"
    with scenarios, test_tabs {
  play(() => {
    ((olga, olga_id), ann, admin) = (invited("olga", :organizer), joined("ann"), signed_in("admin"))
    id = olga.send(Server.setup.start(tee))
    order(ann, id, lines(m: 1))
    tab = admin.open_tab("/shirts/{id}")
    expect not tab.is_visible("Take over")
    expect admin.send(Server.takeover.take_over(id)) fails e and e.kind is :forbidden

    admin.send(
      each(Server.people.set_role(olga_id, :member), Server.people.set_disabled(olga_id, true))
    )
    expect olga.send(Server.roster.get(id)) fails e and e.kind is :forbidden | :signed_out
    for other in [copy ann, invited("omar", :organizer).0] {
      expect other.send(Server.takeover.take_over(id)) fails e and e.kind is :forbidden
    }

    tab.reload()
    tab.click("Take over")
    expect tab.is_visible("Count by size") and ann.send(Server.runs.one(id)).organizer == "Admin"
  })
}
