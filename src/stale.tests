// An organizer may work on two devices. What she throws away on one mustn't take with it anything
// newer that she has saved on the other.
import calls
import test_tabs { BrowserTab }
import server/scenarios { TestClient, wait }
import ../share/details { Details }
import ./artwork { logo }
import ./club { announce, change_details, close_run, lines, order, started, tee }
import ./main { play }
import ./runs

with scenarios, test_tabs

test "a Reopen that arrives late doesn't undo the shirts' arrival" {
  play(() => {
    (olga, id) = started()
    order(olga, id, lines(m: 1))
    close_run(olga, id, lines())
    phone = olga.open_tab("/shirts/{id}")
    phone.set_network(:late_request(10s), only: "reopen")
    phone.click("Reopen")
    phone.click("Reopen it")
    announce(olga, id, note: "At the clubhouse")
    wait(1m)
    run = olga.send(Server.runs.one(id))
    expect run.stage is :arrived and run.pickup_note == "At the clubhouse"
  })
}

table Discard    | route: Str {
  remove_artwork | "artwork/remove"
  delete         | "setup/delete"
  reopen         | "closing/reopen"
}

type Work = artwork | details | pickup(Text)

fn save(olga: TestClient, id: Str, work: Work) fails calls.CallError {
  match work {
    :artwork => olga.send(Server.artwork.upload(id, logo()))
    :details => change_details(olga, id, Details { ..tee, payment_note: "Cash" })
    :pickup(note) => announce(olga, id, note: note)
  }
}

fn press(tab: BrowserTab, discard: Discard) {
  buttons: List<Text> = match discard {
    :remove_artwork => ["Remove it"]
    :delete => ["Delete group order", "Delete"]
    :reopen => ["Reopen", "Reopen it"]
  }

  for button in buttons { tab.click(button) }
}

test "a button that throws work away is stopped once if there's newer work" {
  set_time_limit(5m)
  (discard, older, newer) = each(
    (Discard.remove_artwork, Work.artwork, Work.artwork),
    (Discard.delete, Work.artwork, Work.artwork),
    (Discard.delete, Work.artwork, Work.details),
    (Discard.reopen, Work.artwork, Work.pickup("")),
    (Discard.reopen, Work.pickup(""), Work.pickup("At the clubhouse")),
  )

  play(() => {
    (olga, id) = started()
    if discard is :reopen {
      order(olga, id, lines(m: 1))
      close_run(olga, id, lines())
    }

    save(olga, id, older)
    phone = olga.open_tab(if discard is :delete { "/shirts/{id}/edit" } else { "/shirts/{id}" })

    // Either the press is slow to arrive, or the screen changes just before it.
    is_slow = each(true, false)
    if is_slow {
      phone.set_network(:late_request(5s), only: discard.route)
      press(phone, discard)
    }

    save(olga, id, newer)
    saved = olga.send(Server.runs.list())
    wait(15s)
    if not is_slow { press(phone, discard) }
    expect olga.send(Server.runs.list()) == saved

    press(phone, discard)
    expect olga.send(Server.runs.list()) != saved
  })
}
