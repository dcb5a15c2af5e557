import calls { Seen }
import server/access_test { Customer }
import server/request_search
import server/scenarios { TestClient, anonymous, checkpoint }
import server/two_worlds
import ../share/details { Details }
import ./account { joined, mailed_code, signed_in }
import ./artwork { logo }
import ./club {
  announce, change_details, close_run, disable, lines, order, order_for_guest, reopen_run, seen_tee,
  take_over_run, tee,
}
import ./main { play }
import ./people { id_of, invited }
import ./handout { OrderRef, ShirtRef }
import ./orders
import ./roster
import ./runs
import ./setup
import ./reset

// This fails if a user can see or change what's another's, or use what's only for staff. It finds
// each export by itself. What the app is meant to share is listed here.
test "each route keeps users apart" with scenarios {
  set_time_limit(5m)
  access_test.run(play, set_up_users, [
    :shared("/_calls/account/join"),
    :shared("/_calls/orders/place"),
    :shared("/_calls/orders/withdraw"),
    :shared("/_calls/reset/*"),
    :shared("/_calls/runs/list"),
    :shared("/_calls/runs/one"),
    :shared("/_calls/takeover/is_offered"),
    :shared("/artwork/*"),
  ])
}

// The test above lets a `:shared` route send anything. This one plays a scene twice, changing only
// a secret, and fails if any route then sends an outsider something different.
test "only staff can tell what a member's email address is" with scenarios {
  set_time_limit(5m)
  two_worlds.run(play, worlds => {
    (admin, (bo, _)) = (signed_in("admin"), invited("bo"))
    _ = worlds.secretly_either(
      owner: admin,
      outsiders: [bo, anonymous()],
      () => admin.post_call(Server.people.invite("Ann", "ann@example.com", :member)),
      () => admin.post_call(Server.people.invite("Ann", "amy@example.com", :member)),
    )
    for outsider in [bo, anonymous()] {
      _ = outsider.post_call(Server.artwork.upload("none", logo()))
    }
  })
}

// Each seed takes about half a minute.
type Seed = u8 where it < 8

// A broken rule or a panic would reach someone as a bare 500, in place of a refusal that they could
// understand.
test "no request breaks a rule" (seed: Seed) with scenarios {
  set_time_limit(10m)
  request_search.run(play, seed, set_up_users)
}

const only_for_organizers: List<Text> = [
  "/_calls/people/*", "/_calls/setup/start", "/_calls/setup/to_edit", "/_calls/setup/update",
  "/_calls/setup/delete", "/_calls/roster/*", "/_calls/orders/remove", "/_calls/orders/add_guest",
  "/_calls/closing/*", "/_calls/takeover/take_over", "/_calls/artwork/*", "/_calls/handout/*",
]

// What an organizer may use comes after `except`, so that a route that's added later is refused
// too.
const only_for_admins = """
  /_calls/people/* except /_calls/people/list /_calls/people/invite /_calls/people/withdraw
  /_calls/people/set_disabled
  """

// This is called for each of two users, on one server. If the test can't make an export work, it
// prints a line to add here, and a release waits for that.
fn set_up_users(name: Str) -> Customer {
  (user, signed_out, admin) = (joined(name), joined("old-{name}"), signed_in("admin"))
  expect signed_out.post("/_calls/sign_out", "").status() == 204
  ((clerk, _), (leaver, leaver_id)) =
    (invited("clerk-{name}", :organizer), invited("left-{name}", :organizer))
  (unwanted_id, stranded_id) = (leave_invitations(admin, name), strand_runs(admin, "gone-{name}"))

  // These calls only work once, so they come after every account has been made.
  go_through_each_stage(clerk, user)
  admin.send(Server.people.withdraw(unwanted_id))
  take_over_run(admin, stranded_id)
  Customer {
    people: [user],
    staff: [copy admin, copy clerk],  // The test doesn't check what these two see.
    staff_only: only_for_organizers,
    refused: [(signed_out, "/_calls/account/my_name"), (clerk, only_for_admins)],
    leavers: [(leaver, admin.new_call(Server.people.set_disabled(leaver_id, true)))],
  }
}

// Sends the calls whose arguments the test can't make up.
fn go_through_each_stage(organizer: TestClient, member: TestClient) {
  unwanted_id = organizer.send(Server.setup.start(tee))
  organizer.send(Server.setup.delete(unwanted_id, seen_tee()))
  id = organizer.send(Server.setup.start(tee))
  change_details(organizer, id, Details { ..tee, deadline: Clock.now() + 240h })
  organizer.send(Server.artwork.upload(id, logo()))
  version = organizer.send(Server.runs.one(id)).artwork_version
  organizer.send(Server.artwork.remove(id, Seen.of(version)))
  organizer.send(Server.artwork.upload(id, logo()))
  order(member, id, lines(s: 1))
  member.send(Server.orders.withdraw(id, Seen.of(lines(s: 1))))
  order(member, id, lines(m: 1))
  buyer = copy organizer.send(Server.roster.get(id)).buyers[0]
  organizer.send(Server.orders.remove(id, buyer.id, Seen.of(buyer.shirts)))
  order(member, id, lines(m: 10))
  order_for_guest(organizer, id, "A guest", lines(s: 1))
  close_run(organizer, id, lines(l: 1))
  reopen_run(organizer, id)
  close_run(organizer, id, lines(l: 1))
  announce(organizer, id, note: "At the clubhouse")
  theirs = OrderRef { run_id: id, buyer_id: buyer.id, reopenings: 1 }
  organizer.send(Server.handout.set_paid(theirs, true))
  organizer.send(Server.handout.set_collected(ShirtRef { order: theirs, position: 0 }, true))
  organizer.send(Server.handout.swap(ShirtRef { order: theirs, position: 1 }, Seen.of("M"), "L"))
}

// Invites two people who don't accept, and returns the first one's id. The second tries a password
// that's too short, which shows the search a code that still works.
fn leave_invitations(admin: TestClient, name: Str) -> Text {
  since = checkpoint()
  for guest in ["unwanted-{name}", "slow-{name}"] {
    admin.send(Server.people.invite(guest, "{guest}@example.com", :member))
  }

  _ = anonymous().post_call(Server.reset.set_password(mailed_code("slow-{name}", since), "short"))
  id_of(admin, "unwanted-{name}")
}

// Leaves two group orders whose organizer is disabled, and returns the id of one. The other is for
// the search to take over.
fn strand_runs(admin: TestClient, name: Str) -> Text {
  (organizer, _) = invited(name, :organizer)
  _ = organizer.send(Server.setup.start(tee))
  id = organizer.send(Server.setup.start(tee))
  disable(admin, name)
  id
}
