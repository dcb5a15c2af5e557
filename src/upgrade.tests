// Starts the server on data like that of an earlier release.
import server/members
import server/rules
import server/saved_state
import server/scenarios { kill, start }
import ./invitations { accept, invite, role_of }
import ./main { usual_settings }
import ./people { id_of, invited }
import ./state { database }

with scenarios

// With OLDER set, this first makes the data look older, and disables the member with that id.
fn main_on_older_data() -> u8 {
  if Env.get("OLDER") is some(id) and id != "" {
    age_the_data(id) catch e { panic("{e}") }
  }

  main.main()
}

fn age_the_data(disabled_id: Str) {
  with saved_state.Store = database.open(state.store_options) {
    database.change(rules.no_caller(), (db, tx) => {
      for id in db.role_givers.all().keys() { db.role_givers.remove(id) }
      members.disable(edit tx, disabled_id, members.allowed_by_app(), database)
    })
  }
}

fn play(scene: fn()) {
  settings = usual_settings()
  scenarios.run(main_on_older_data, settings: settings.map(it => it[..]), scene)
}

fn upgrade(disabled_id: Str) {
  kill()
  start(["OLDER={disabled_id}"])
}

test "older invitations end when any admin is disabled, even before the upgrade" {
  set_time_limit(2m)
  play(() => {
    ((_, ada_id), (max, _), (_, olga_id)) =
      (invited("ada", :admin), invited("max", :admin), invited("olga", :organizer))
    (eves, fays, guss) =
      (invite(max, "eve", :admin), invite(max, "fay", :organizer), invite(max, "gus", :member))
    if each(false, true) {
      upgrade(ada_id)
    } else {
      // Neither an organizer nor an invitee can have given a role.
      upgrade(olga_id)
      max.send(Server.people.set_disabled(olga_id, true))
      max.send(Server.people.set_disabled(id_of(max, "eve"), true))
      expect role_of(max, "eve") == :admin and role_of(max, "fay") == :organizer
      max.send(
        each(Server.people.set_disabled(ada_id, true), Server.people.set_role(ada_id, :member))
      )
    }

    for code in [eves, fays] { expect accept(code) fails e and e.code == "bad-link" }
    expect role_of(max, "eve") is none and role_of(max, "fay") is none
    accept(guss)

    // An invitation that's sent now outlasts a restart.
    hals = invite(max, "hal", :admin)
    start(["OLDER="])
    accept(hals)
  })
}
