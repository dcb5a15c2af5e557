// What becomes of invitations when an admin is disabled or demoted.
import calls { CallError }
import server/scenarios { TestClient, anonymous, checkpoint, kill, start }
import ./account { mailed_code, signed_in }
import ./main { play }
import ./people { id_of, invited }
import ./reset
import ./roles { Role }

with scenarios

// Returns the code in their link.
fn invite(staff: TestClient, name: Str, role: Role) -> Text fails CallError {
  since = checkpoint()
  staff.send(Server.people.invite(name, "{name}@example.com", role))
  mailed_code(name, since)
}

fn accept(code: Str) fails CallError {
  anonymous().send(Server.reset.set_password(code, "a-password"))
}

// Returns none if they aren't under People.
fn role_of(name: Str) -> Role? fails CallError {
  everyone = signed_in("admin").send(Server.people.list())
  everyone.first_where(it => it.email == "{name}@example.com")?.role
}

test "an admin's invitations to organizers and admins end when she's disabled or demoted" {
  set_time_limit(2m)
  play(() => {
    ((ada, ada_id), (max, _)) = (invited("ada", :admin), invited("max", :admin))
    (eves, fays) = (invite(ada, "eve", :admin), invite(ada, "fay", :organizer))
    (guss, hals) = (invite(ada, "gus", :member), invite(max, "hal", :admin))
    if each(false, true) {
      kill()
      start([])
    }

    if each(false, true) {
      max.send(Server.people.set_role(ada_id, each(Role.member, Role.organizer)))
      max.send(Server.people.set_role(ada_id, :admin))
    } else {
      max.send(Server.people.set_disabled(ada_id, true))
      max.send(Server.people.set_disabled(ada_id, false))
    }

    for code in [eves, fays] { expect accept(code) fails e and e.code == "bad-link" }
    expect role_of("eve") is none and role_of("fay") is none
    for code in [guss, hals, invite(max, "eve", :member), invite(max, "fay", :organizer)] {
      accept(code)
    }

    expect role_of("eve") == :member and role_of("fay") == :organizer
    expect role_of("gus") == :member and role_of("hal") == :admin
  })
}

test "a role that's given after the invitation ends it too, unless it has been accepted" {
  play(() => {
    ((ada, ada_id), (max, _)) = (invited("ada", :admin), invited("max", :admin))
    (code, has_accepted) = (invite(max, "eve", :member), each(false, true))
    ada.send(Server.people.set_role(id_of(ada, "eve"), :admin))
    if has_accepted { accept(code) }
    max.send(Server.people.set_role(ada_id, :member))
    expect accept(code) fails _
    expect role_of("eve") == if has_accepted { some(Role.admin) } else { none }
  })
}
