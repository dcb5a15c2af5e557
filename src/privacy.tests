// Each of these tests plays a scene twice, changing only a secret, and fails if any route then
// sends an outsider something different. They cover the routes that privacy.stet doesn't, and a
// write that copies a secret to where members can see it.
import test_tabs
import server/scenarios { Reply, TestClient, anonymous, set_peer, start, wait }
import server/two_worlds
import ../share/prices { Quote, Surcharge }
import ./account { signed_in }
import ./artwork { logo }
import ./club {
  Club, announce, close_run, lines, new_club, order, placing, seen_preview, set_disabled, tee,
}
import ./main { play }
import ./people { id_of, invited }
import ./state { Stage }

with scenarios

// An S costs extra, so the whole bill would give away who has ordered one.
const quote = Quote { ..tee.quote, surcharges: [Surcharge { size: "S", amount: 2 }] }

// Bo, an admin, another group order's organizer, and a visitor.
data Outsiders {
  clients: List<TestClient>,

  // This is the first admin, who sent the invitations. With Ada in that place, the test finds no
  // arguments for withdrawing one.
  admin: TestClient,
  omars_id: Text,  // This group order stays open, so Bo can always withdraw from it.
}

// Bo has ordered one tee.
fn with_outsiders() -> (Club, Outsiders) fails calls.CallError {
  (club, (omar, _)) = (new_club(wanted: Details { ..tee, quote }), invited("omar", :organizer))
  omars_id = omar.send(Server.setup.start(tee))
  order(club.bo, club.id, lines(m: 1))
  order(club.bo, omars_id, lines(m: 1))
  admin = signed_in("admin")
  (club, Outsiders { clients: [club.bo, admin, omar, anonymous()], admin, omars_id })
}

// She has to be demoted before the scene ends.
fn Outsiders.and_olga(self, club: Club) -> Outsiders {
  Outsiders { ..self, clients: @clients + [club.olga] }
}

// The tee is still saved under her name afterward.
fn Outsiders.demote_olga(self) fails calls.CallError {
  @admin.send(Server.people.set_role(id_of(@admin, "olga"), :member))
}

// Sends the calls whose arguments the test can't make up.
fn Club.pry(self, outsiders: Outsiders) {
  for outsider in outsiders.clients {
    _ = outsider.post_call(Server.artwork.upload(@id, logo()))
    _ = outsider.post_call(Server.setup.update(@id, Edit.of(tee, Details { ..tee, sizes: ["M"] })))
    _ = outsider.post_call(Server.orders.withdraw(@id, Seen.of(lines(m: 1))))
  }

  _ = @bo.post_call(placing(@id, lines(l: 1), quote: quote))
  _ = @bo.post_call(Server.orders.withdraw(outsiders.omars_id, Seen.of(lines(m: 1))))
  _ = @bo.post_call(placing(outsiders.omars_id, lines(m: 1)))
}

// Any closing is part of the secret, since it has to give the `surcharges` on her order.
fn Club.order_for_ann(self, wanted: Lines, surcharges: Int, stage: Stage) -> Reply
    fails calls.CallError {
  reply = @ann.post_call(placing(@id, wanted, quote: quote))
  if stage is not :open { close_run(@olga, @id, lines(), surcharges: surcharges) }
  reply
}

test "only its organizer can tell which sizes a member has ordered, at any stage" {
  set_time_limit(10m)
  stage = each(state.Stage.all)
  two_worlds.run(play, worlds => {
    (club, others) = with_outsiders()
    outsiders = others.and_olga(club)
    _ = worlds.secretly_either(
      owner: club.ann,
      outsiders: outsiders.clients,
      () => club.order_for_ann(lines(s: 1, m: 1), 200, stage),
      () => club.order_for_ann(lines(l: 2), 0, stage),
    )
    if stage is :arrived { announce(club.olga, club.id, note: "Here") }

    outsiders.demote_olga()
    club.pry(outsiders)
  })
}

test "only its organizer can tell who has ordered" {
  set_time_limit(10m)
  is_for_guest = each(false, true)
  two_worlds.run(play, worlds => {
    (club, outsiders) = with_outsiders()

    // Three shirts leave a cent over, which once told Bo whether the other buyer had joined first.
    _ = worlds.secretly_either(
      owner: club.olga,
      outsiders: outsiders.clients,
      () => if is_for_guest {
        club.olga.post_call(
          Server.orders.add_guest(club.id, Seen.of(quote.surcharges), "Gran", lines(l: 2))
        )
      } else {
        club.ann.post_call(placing(club.id, lines(l: 2), quote: quote))
      },
      () => club.cy.post_call(placing(club.id, lines(l: 2), quote: quote)),
    )
    club.pry(outsiders)
  })
}

test "disabling and enabling people doesn't tell who has ordered, though letters are waiting" {
  set_time_limit(10m)
  is_relay_back = each(false, true)
  two_worlds.run(play, worlds => {
    (club, outsiders) = with_outsiders()

    // A wrong setting keeps the letters waiting to the end. An outage that lasted would too, but
    // its retries draw from the test's random numbers, which changes the random part of later ids.
    if is_relay_back { set_peer("smtp", :down) } else { start(["MAIL_FROM=mistyped"]) }
    _ = worlds.secretly_either(
      owner: club.olga,
      outsiders: outsiders.clients,
      () => club.ann.post_call(placing(club.id, lines(l: 2), quote: quote)),
      () => club.cy.post_call(placing(club.id, lines(l: 2), quote: quote)),
    )
    close_run(club.olga, club.id, lines())
    for name in ["ann", "cy"] {
      for is_disabled in [true, false] {
        set_disabled(outsiders.admin, name, is_disabled)
        if is_relay_back { set_peer("smtp", :ok, optional: true) }
        wait(5s)
        for outsider in outsiders.clients { _ = outsider.post_call(Server.people.list()) }
      }
    }

    club.pry(outsiders)
  })
}

test "an outsider's page is sent nothing when someone is disabled or enabled, buyer or not"
    with test_tabs {
  play(() => {
    (club, outsiders) = with_outsiders()
    order(club.ann, club.id, lines(l: 2))
    set_peer("smtp", :down)
    close_run(club.olga, club.id, lines())
    tabs = outsiders.clients[..3].map(outsider => outsider.open_tab("/shirts/{club.id}"))
    wait(5s)
    for name in ["ann", "cy"] {
      had = tabs.map(tab => tab.received_text().size)
      for is_disabled in [true, false] {
        set_disabled(outsiders.admin, name, is_disabled)
        wait(3s)
      }

      for at, tab in tabs { expect tab.received_text()[had[at]..].trim() == "" }
    }
  })
}

test "only its organizer can tell the spares' sizes" {
  set_time_limit(10m)
  two_worlds.run(play, worlds => {
    (club, outsiders) = with_outsiders()
    order(club.ann, club.id, lines(m: 9))
    seen = seen_preview(club.olga, club.id)
    _ = worlds.secretly_either(
      owner: club.olga,
      outsiders: outsiders.clients,
      () => club.olga.post_call(Server.closing.close(club.id, seen, lines(m: 2))),
      () => club.olga.post_call(Server.closing.close(club.id, seen, lines(l: 2))),
    )
    club.pry(outsiders)
  })
}

test "only its organizer can tell whether someone has paid or collected" {
  set_time_limit(10m)
  two_worlds.run(play, worlds => {
    (club, others) = with_outsiders()
    order(club.ann, club.id, lines(l: 2))
    close_run(club.olga, club.id, lines())
    buyer_id = copy club.olga.send(Server.roster.get(club.id)).buyers[1].id
    anns = OrderRef { run_id: club.id, buyer_id, reopenings: 0 }
    outsiders = others.and_olga(club)

    // Ann has only paid in one world, and has only collected in the other.
    _ = worlds.secretly_either(
      owner: club.ann,
      outsiders: outsiders.clients,
      () => club.olga.post_call(Server.handout.set_paid(anns, true)),
      () => club.olga.post_call(
        Server.handout.set_collected(ShirtRef { order: anns, position: 0 }, true)
      ),
    )
    outsiders.demote_olga()
    club.pry(outsiders)
  })
}

test "only its organizer and the buyer can tell that a shirt has been swapped" {
  set_time_limit(10m)
  two_worlds.run(play, worlds => {
    (club, others) = with_outsiders()
    order(club.ann, club.id, lines(m: 9))
    close_run(club.olga, club.id, lines(l: 2))
    announce(club.olga, club.id, note: "Here")
    buyer_id = copy club.olga.send(Server.roster.get(club.id)).buyers[1].id
    anns = ShirtRef { order: OrderRef { run_id: club.id, buyer_id, reopenings: 0 }, position: 0 }
    outsiders = others.and_olga(club)
    _ = worlds.secretly(
      owner: club.ann,
      outsiders: outsiders.clients,
      () => club.olga.post_call(Server.handout.swap(anns, Seen.of("M"), "L")),
    )
    outsiders.demote_olga()
    club.pry(outsiders)
  })
}
