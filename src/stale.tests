// An organizer may work on two devices. What she throws away on one mustn't take with it anything
// newer that she has saved on the other.
import calls { Edit }
import test_tabs
import server/scenarios { wait }
import ./artwork { logo }
import ./club { close_run, lines, order, started }
import ./handout
import ./main { play }
import ./runs

with scenarios, test_tabs

test "a Reopen that arrives late doesn't undo the shirts' arrival" {
  play(() => {
    (olga, id) = started()
    order(olga, id, lines(m: 1))
    close_run(olga, id, lines())
    phone = olga.open_tab("/shirts/{id}")
    phone.set_network(:late_request(10s), only: "reopen")
    phone.click("Reopen")
    phone.click("Reopen it")
    _ = olga.send(Server.handout.announce_arrival(id, Edit.of("", "At the clubhouse")))
    wait(1m)
    run = olga.send(Server.runs.one(id))
    expect run.stage is :arrived and run.pickup_note == "At the clubhouse"
  })
}
