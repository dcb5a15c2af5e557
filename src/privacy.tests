// Each of these tests plays a scene twice, changing only a secret, and fails if any route then
// sends an outsider something different.
import server/scenarios { TestClient, anonymous }
import server/two_worlds
import ./account { joined, signed_in }
import ./club { lines, order, placing, started }
import ./main { play }

with scenarios

test "only its organizer can tell who has ordered" {
  set_time_limit(5m)
  two_worlds.run(play, worlds => {
    ((olga, id), ann, bo, cy) = (started(), joined("ann"), joined("bo"), joined("cy"))
    order(bo, id, lines(m: 1))

    // Three shirts leave a cent over, and Bo joined between the other two.
    _ = worlds.secretly_either(
      owner: olga,
      outsiders: [bo],
      () => ann.post_call(placing(id, lines(l: 2))),
      () => cy.post_call(placing(id, lines(l: 2))),
    )
  })
}
