// Swapping a shirt for a spare at the handout.
import calls { CallError, Edit, ExportCall, Seen }
import tasks
import server/scenarios { TestClient, checkpoint, kill, start, wait }
import ../share/sizes { Lines, SizeName }
import ./account { joined, signed_in }
import ./club {
  announce, big_lines, big_tee, close_run, lines, order, reopen_run, seen_standing, started, tee,
}
import ./handout { OrderRef, ShirtRef }
import ./main { play }
import ./orders
import ./people { invited }
import ./roster { Buyer }
import ./runs
import ./state { Stage }
import ./takeover

with scenarios

pub data Handout { id: Text, olga: TestClient, ann: TestClient, bo: TestClient }

// Ann has an S and 2 Ms, Bo 6 Ms and 3 Ls, and Gil, a guest, 9 Ls.
pub fn at_the_handout(spares: Lines = lines(m: 2, l: 1), stage: Stage = :arrived) -> Handout
    fails CallError {
  ((olga, id), ann, bo) = (started(), joined("ann"), joined("bo"))
  order(ann, id, lines(s: 1, m: 2))
  order(bo, id, lines(m: 6, l: 3))
  olga.send(Server.orders.add_guest(id, Seen.of(tee.quote.surcharges), "Gil", lines(l: 9)))
  club = Handout { id, olga, ann, bo }
  if stage is not :open { close_run(olga, id, spares) }
  if stage is :arrived { announce(club.olga, club.id) }
  club
}

// Ann has an M and a 2XL, which is $2 extra, and Bo has 9 Ms. The one spare is an L.
pub fn with_a_surcharge() -> Handout fails CallError {
  ((olga, id), ann, bo) = (started(wanted: big_tee), joined("ann"), joined("bo"))
  order(ann, id, big_lines(m: 1, xxl: 1))
  order(bo, id, big_lines(m: 9))
  close_run(olga, id, big_lines(l: 1), surcharges: 200)
  club = Handout { id, olga, ann, bo }
  announce(club.olga, club.id)
  club
}

fn Handout.buyer(self, name: Str) -> Buyer {
  buyers = @olga.send(Server.roster.get(@id)).buyers
  buyers.first_where(it => it.name == name) else panic("they have ordered")
}

pub fn Handout.shirt(self, name: Str, position: Size) -> ShirtRef {
  reopenings = @olga.send(Server.runs.one(@id)).reopenings
  ShirtRef { order: OrderRef { run_id: @id, buyer_id: @buyer(name).id, reopenings }, position }
}

// The call from a screen that shows this shirt in the size `shown`.
pub fn Handout.swapping(
  self,
  name: Str,
  position: Size,
  shown: SizeName,
  wanted: SizeName,
) -> ExportCall<()> {
  Server.handout.swap(@shirt(name, position), Seen.of(shown), wanted)
}

// Such as "SMM".
pub fn Handout.sizes_of(self, name: Str) -> Text {
  @buyer(name).shirts.map(shirt => shirt.size).join("")
}

// How many were ordered, and how many are spare, in each size.
pub fn Handout.counts(self) -> List<(Int, Int)> {
  @olga.send(Server.roster.get(@id)).by_size.map(row => (row.ordered, row.spares))
}

// Expects the call to be refused for this reason, and to change nothing.
fn Handout.expect_refused(self, sender: TestClient, call: ExportCall<()>, reason: Str) {
  listed = @olga.send(Server.roster.get(@id))
  expect sender.send(call) fails e and e.message.starts_with(reason)
  expect @olga.send(Server.roster.get(@id)) == listed
}

fn all_sent_to(viewer: TestClient, id: Str) -> List<Text> {
  [
    viewer.post_call(Server.runs.list()).body,
    viewer.post_call(Server.runs.one(id)).body,
    viewer.post_call(Server.roster.get(id)).body,
    viewer.post_call(Server.takeover.is_offered(id)).body,
  ]
}

test "a swap changes a shirt and a spare, tells nobody else, and outlasts a restart" {
  play(() => {
    club = at_the_handout()
    others = [club.bo, joined("cy"), invited("omar", :organizer).0, signed_in("admin")]
    wait(1m)
    (sent, since) = (others.map(other => all_sent_to(other, club.id)), checkpoint())
    club.olga.send(club.swapping("ann", 0, "S", "M"))
    if each(false, true) {
      kill()
      start([])
    }

    wait(1m)
    expect club.ann.send(Server.runs.one(club.id)).my_order is some(own)
      and own.shirts.map(shirt => shirt.size) == ["M", "M", "M"]
      and own.share == 4644
    expect club.counts() == [(0, 1), (9, 1), (12, 1)]
    expect since.outgoing_calls("").is_empty()
    expect others.map(other => all_sent_to(other, club.id)) == sent
  })
}

test "a guest gets the shirt that a member gave back" {
  play(() => {
    club = at_the_handout()
    club.olga.send(club.swapping("ann", 0, "S", "M"))
    club.olga.send(club.swapping("Gil", 4, "L", "S"))
    expect club.sizes_of("Gil") == "LLLLSLLLL" and club.counts() == [(1, 0), (9, 1), (11, 2)]
  })
}

test "a swapped shirt keeps its tick, and swapping back undoes the swap" {
  play(() => {
    club = at_the_handout()
    small = club.shirt("ann", 0)
    club.olga.send(Server.handout.set_collected(small, true))
    club.olga.send(Server.handout.set_paid(small.order, true))
    listed = club.olga.send(Server.roster.get(club.id))
    club.olga.send(club.swapping("ann", 0, "S", "L"))
    anns = club.buyer("ann")
    expect club.sizes_of("ann") == "LMM" and anns.is_paid
    expect anns.shirts.map(shirt => shirt.is_collected) == [true, false, false]
    club.olga.send(club.swapping("ann", 0, "L", "S"))
    expect club.olga.send(Server.roster.get(club.id)) == listed
  })
}

test "if two swaps race for the last L, just one gets it" {
  play(() => {
    club = at_the_handout()
    swaps = [club.swapping("ann", 0, "S", "L"), club.swapping("bo", 0, "M", "L")]
    simulate(only: [], () => {
      replies = tasks.map_index(2, at => club.olga.post_call(swaps[at]))
      expect replies.count(reply => reply.status() == 200) == 1
      expect replies.count(reply => reply.contains("No spare L is left.")) == 1
    })

    expect if club.sizes_of("ann") == "LMM" {
      club.sizes_of("bo") == "MMMMMMLLL" and club.counts() == [(0, 1), (8, 2), (13, 0)]
    } else {
      club.sizes_of("bo") == "LMMMMMLLL" and club.counts() == [(1, 0), (7, 3), (13, 0)]
    }
  })
}

test "a swap and a tick of the same shirt are both kept, whichever comes first" {
  play(() => {
    club = at_the_handout()
    both = [
      club.swapping("ann", 0, "S", "L"),
      Server.handout.set_collected(club.shirt("ann", 0), true),
    ]
    simulate(only: [], () => { _ = tasks.map_index(2, at => club.olga.post_call(both[at])) })
    expect club.buyer("ann").shirts[0] == runs.ShownShirt { size: "L", is_collected: true }
  })
}

test "a swap is refused if the shirt's size isn't the one that was shown" {
  play(() => {
    club = at_the_handout()
    club.olga.send(club.swapping("ann", 0, "S", "M"))
    stale = club.swapping("ann", 0, "S", each("L", "M"))
    club.expect_refused(club.olga, stale, "That shirt's size has changed.")
  })
}

test "a swap is refused if the group order has been reopened since it was shown" {
  play(() => {
    club = at_the_handout()
    (stale, reason) = (club.swapping("ann", 0, "S", "M"), "This group order has been reopened")
    reopen_run(club.olga, club.id)
    club.expect_refused(club.olga, stale, reason)
    close_run(club.olga, club.id, lines(m: 2, l: 1))
    announce(club.olga, club.id)
    club.expect_refused(club.olga, stale, reason)
    club.olga.send(club.swapping("ann", 0, "S", "M"))
  })
}

test "a swap needs a shirt, a spare of another size, and the organizer" {
  play(() => {
    club = at_the_handout()
    club.expect_refused(club.olga, club.swapping("bo", 0, "M", "S"), "No spare S is left.")
    club.expect_refused(club.olga, club.swapping("bo", 0, "M", "XXS"), "No spare XXS is left.")
    club.expect_refused(club.olga, club.swapping("bo", 0, "M", "M"), "That shirt is in M already.")
    club.expect_refused(club.olga, club.swapping("ann", 3, "M", "L"), "That order has no such")
    for other in [club.ann, invited("omar", :organizer).0, signed_in("admin")] {
      club.expect_refused(other, club.swapping("ann", 0, "S", "M"), "Only this group order's")
    }
  })
}

test "nothing is swapped before the shirts are here" {
  play(() => {
    club = at_the_handout(stage: each(Stage.open, Stage.closed))
    club.expect_refused(
      club.olga,
      club.swapping("ann", 0, "S", "M"),
      "Say that the shirts are here",
    )
  })
}

test "a shirt with a surcharge isn't swapped, though its buyer's others can be" {
  play(() => {
    club = with_a_surcharge()
    club.expect_refused(club.olga, club.swapping("ann", 1, "2XL", "L"), "2XL has a surcharge")
    club.olga.send(club.swapping("ann", 0, "M", "L"))

    // The shared part is $217, so each of the first eight shirts is $19.73.
    expect club.sizes_of("ann") == "L2XL" and club.buyer("ann").share == 2 * 1973 + 200
  })
}

test "a reopening keeps the swapped sizes, and drops the spares" {
  play(() => {
    club = at_the_handout()
    club.olga.send(club.swapping("ann", 0, "S", "M"))
    reopen_run(club.olga, club.id)
    expect club.sizes_of("ann") == "MMM" and club.counts() == [(0, 0), (9, 0), (12, 0)]
    run = club.ann.send(Server.runs.one(club.id))
    expect run.count == 21 and run.spares == 0
    expect club.olga.send(Server.roster.get(club.id)).buyers.sum(buyer => buyer.share) == 36100
  })
}
