// Swapping a shirt for a spare at the handout.
import calls { ExportCall }
import tasks
import server/scenarios { TestClient, checkpoint, kill, start, wait }
import ./account { signed_in }
import ./club {
  Club, announce, at_a_big_handout, at_the_handout, close_run, lines, order, reopen_run,
}
import ./handout
import ./main { play }
import ./people { invited }
import ./roster
import ./runs
import ./state { Stage }
import ./takeover

with scenarios

// Expects the call to be refused for this reason, and to change nothing.
fn Club.expect_refused(self, sender: TestClient, call: ExportCall<()>, reason: Str) {
  listed = @olga.send(Server.roster.get(@id))
  expect sender.send(call) fails e and e.message.starts_with(reason)
  expect @olga.send(Server.roster.get(@id)) == listed
}

fn all_sent_to(viewer: TestClient, id: Str) -> List<Text> {
  [
    viewer.post_call(Server.runs.list()).body,
    viewer.post_call(Server.runs.one(id)).body,
    viewer.post_call(Server.roster.get(id)).body,
    viewer.post_call(Server.takeover.is_offered(id)).body,
  ]
}

test "a swap changes a shirt and a spare, tells nobody else, and outlasts a restart" {
  play(() => {
    club = at_the_handout()
    others = [club.bo, club.cy, invited("omar", :organizer).0, signed_in("admin")]
    wait(1m)
    (sent, since) = (others.map(other => all_sent_to(other, club.id)), checkpoint())
    club.olga.send(club.swapping("ann", 0, "S", "M"))
    if each(false, true) {
      kill()
      start([])
    }

    wait(1m)
    expect club.ann.send(Server.runs.one(club.id)).my_order is some(own)
      and own.shirts.map(shirt => shirt.size) == ["M", "M", "M"]
      and own.share == 4644
    expect club.counts() == [(0, 1), (9, 1), (12, 1)]
    expect since.outgoing_calls("").is_empty()
    expect others.map(other => all_sent_to(other, club.id)) == sent
  })
}

test "a guest gets the shirt that a member gave back" {
  play(() => {
    club = at_the_handout()
    club.olga.send(club.swapping("ann", 0, "S", "M"))
    club.olga.send(club.swapping("Gil", 4, "L", "S"))
    expect club.sizes_of("Gil") == "LLLLSLLLL" and club.counts() == [(1, 0), (9, 1), (11, 2)]
  })
}

test "a swapped shirt keeps its tick, and swapping back undoes the swap" {
  play(() => {
    club = at_the_handout()
    small = club.shirt("ann", 0)
    club.olga.send(Server.handout.set_collected(small, true))
    club.olga.send(Server.handout.set_paid(small.order, true))
    listed = club.olga.send(Server.roster.get(club.id))
    club.olga.send(club.swapping("ann", 0, "S", "L"))
    anns = club.buyer("ann")
    expect club.sizes_of("ann") == "LMM" and anns.is_paid
    expect anns.shirts.map(shirt => shirt.is_collected) == [true, false, false]
    club.olga.send(club.swapping("ann", 0, "L", "S"))
    expect club.olga.send(Server.roster.get(club.id)) == listed
  })
}

test "if two swaps race for the last L, just one gets it" {
  play(() => {
    club = at_the_handout()
    swaps = [club.swapping("ann", 0, "S", "L"), club.swapping("bo", 0, "M", "L")]
    simulate(only: [], () => {
      replies = tasks.map_index(2, at => club.olga.post_call(swaps[at]))
      expect replies.count(reply => reply.status() == 200) == 1
      expect replies.count(reply => reply.contains("No spare L is left.")) == 1
    })

    expect if club.sizes_of("ann") == "LMM" {
      club.sizes_of("bo") == "MMMMMMLLL" and club.counts() == [(0, 1), (8, 2), (13, 0)]
    } else {
      club.sizes_of("bo") == "LMMMMMLLL" and club.counts() == [(1, 0), (7, 3), (13, 0)]
    }
  })
}

test "a swap and a tick of the same shirt are both kept, whichever comes first" {
  play(() => {
    club = at_the_handout()
    both = [
      club.swapping("ann", 0, "S", "L"),
      Server.handout.set_collected(club.shirt("ann", 0), true),
    ]
    simulate(only: [], () => { _ = tasks.map_index(2, at => club.olga.post_call(both[at])) })
    expect club.buyer("ann").shirts[0] == runs.ShownShirt { size: "L", is_collected: true }
  })
}

test "a swap is refused if the shirt's size isn't the one that was shown" {
  play(() => {
    club = at_the_handout()
    club.olga.send(club.swapping("ann", 0, "S", "M"))
    stale = club.swapping("ann", 0, "S", each("L", "M"))
    club.expect_refused(club.olga, stale, "That shirt's size has changed.")
  })
}

test "a swap is refused if the group order has been reopened since it was shown" {
  play(() => {
    club = at_the_handout()
    (stale, reason) = (club.swapping("ann", 0, "S", "M"), "This group order has been reopened")
    reopen_run(club.olga, club.id)
    club.expect_refused(club.olga, stale, reason)
    close_run(club.olga, club.id, lines(m: 2, l: 1))
    announce(club.olga, club.id)
    club.expect_refused(club.olga, stale, reason)
    club.olga.send(club.swapping("ann", 0, "S", "M"))
  })
}

test "a swap needs a shirt, a spare of another size, and the organizer" {
  play(() => {
    club = at_the_handout()
    club.expect_refused(club.olga, club.swapping("bo", 0, "M", "S"), "No spare S is left.")
    club.expect_refused(club.olga, club.swapping("bo", 0, "M", "XXS"), "No spare XXS is left.")
    club.expect_refused(club.olga, club.swapping("bo", 0, "M", "M"), "That shirt is in M already.")
    club.expect_refused(club.olga, club.swapping("ann", 3, "M", "L"), "That order has no such")
    for other in [club.ann, invited("omar", :organizer).0, signed_in("admin")] {
      club.expect_refused(other, club.swapping("ann", 0, "S", "M"), "Only this group order's")
    }
  })
}

test "nothing is swapped before the shirts are here" {
  play(() => {
    club = at_the_handout(stage: each(Stage.open, Stage.closed))
    club.expect_refused(
      club.olga,
      club.swapping("ann", 0, "S", "M"),
      "Say that the shirts are here",
    )
  })
}

test "a shirt with a surcharge isn't swapped, though its buyer's others can be" {
  play(() => {
    club = at_a_big_handout()
    club.expect_refused(club.olga, club.swapping("ann", 1, "2XL", "L"), "2XL has a surcharge")
    club.olga.send(club.swapping("ann", 0, "M", "L"))

    // The shared part is $217, so each of the first eight shirts is $19.73.
    expect club.sizes_of("ann") == "L2XL" and club.buyer("ann").share == 2 * 1973 + 200
  })
}

test "a reopening keeps the swapped sizes, and drops the spares" {
  play(() => {
    club = at_the_handout()
    club.olga.send(club.swapping("ann", 0, "S", "M"))
    reopen_run(club.olga, club.id)
    expect club.sizes_of("ann") == "MMM" and club.counts() == [(0, 0), (9, 0), (12, 0)]
    run = club.ann.send(Server.runs.one(club.id))
    expect run.count == 21 and run.spares == 0
    expect club.olga.send(Server.roster.get(club.id)).buyers.sum(buyer => buyer.share) == 36100
  })
}
