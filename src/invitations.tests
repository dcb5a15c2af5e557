// What becomes of invitations when an admin is disabled or demoted.
import calls { CallError }
import tasks
import server/scenarios { TestClient, anonymous, checkpoint, kill, start }
import ./account { mailed_code, signed_in }
import ./club { disable, enable, set_disabled }
import ./main { play }
import ./people { id_of, invited }
import ./reset
import ./roles { Role }

with scenarios

// Returns the code in their link.
pub fn invite(staff: TestClient, name: Str, role: Role) -> Text fails CallError {
  since = checkpoint()
  staff.send(Server.people.invite(name, "{name}@example.com", role))
  mailed_code(name, since)
}

pub fn accept(code: Str) fails CallError {
  anonymous().send(Server.reset.set_password(code, "a-password"))
}

// Returns none if they aren't under People.
pub fn role_of(staff: TestClient, name: Str) -> Role? fails CallError {
  everyone = staff.send(Server.people.list())
  everyone.first_where(it => it.email == "{name}@example.com")?.role
}

test "an admin's invitations to organizers and admins end when she's disabled or demoted" {
  set_time_limit(2m)
  play(() => {
    ((ada, ada_id), (max, _)) = (invited("ada", :admin), invited("max", :admin))
    (eves, fays) = (invite(ada, "eve", :admin), invite(ada, "fay", :organizer))
    (guss, hals) = (invite(ada, "gus", :member), invite(max, "hal", :admin))
    if each(false, true) {
      kill()
      start([])
    }

    if each(false, true) {
      max.send(Server.people.set_role(ada_id, each(Role.member, Role.organizer)))
      max.send(Server.people.set_role(ada_id, :admin))
    } else {
      disable(max, "ada")
      enable(max, "ada")
    }

    for code in [eves, fays] { expect accept(code) fails e and e.code == "bad-link" }
    expect role_of(max, "eve") is none and role_of(max, "fay") is none
    for code in [guss, hals, invite(max, "eve", :member), invite(max, "fay", :organizer)] {
      accept(code)
    }

    expect role_of(max, "eve") == :member and role_of(max, "fay") == :organizer
    expect role_of(max, "gus") == :member and role_of(max, "hal") == :admin
  })
}

test "a role that's given after the invitation ends it too, unless it has been accepted" {
  play(() => {
    ((ada, ada_id), (max, _)) = (invited("ada", :admin), invited("max", :admin))
    (code, has_accepted) = (invite(max, "eve", :member), each(false, true))
    ada.send(Server.people.set_role(id_of(ada, "eve"), :admin))
    if has_accepted { accept(code) }
    max.send(Server.people.set_role(ada_id, :member))
    expect accept(code) fails _
    expect role_of(max, "eve") == if has_accepted { some(Role.admin) } else { none }
  })
}

test "an invitation belongs to whoever last sent it or changed its role" {
  play(() => {
    ((ada, _), (max, _), first) =
      (invited("ada", :admin), invited("max", :admin), signed_in("admin"))
    for name in ["eve", "fay"] { _ = invite(ada, name, :admin) }
    max.send(Server.people.set_role(id_of(max, "eve"), :organizer))
    _ = invite(max, "fay", :admin)
    disable(first, "ada")
    expect role_of(first, "eve") == :organizer and role_of(first, "fay") == :admin
    expect first.send(Server.people.list()).count(person => person.is_invited) == 2
    disable(first, "max")
    expect role_of(first, "eve") is none and role_of(first, "fay") is none
  })
}

test "an invitation that's accepted just as its admin is disabled is either accepted or gone" {
  set_time_limit(2m)
  play(() => {
    ((ada, ada_id), (max, _)) = (invited("ada", :admin), invited("max", :admin))
    accepting = Server.reset.set_password(invite(ada, "eve", :admin), "a-password")
    (accepted, _) = simulate(
      only: [],
      () => tasks.all(
        () => anonymous().post_call(accepting),
        () => max.post_call(Server.people.set_disabled(ada_id, true)),
      ),
    )

    expect (role_of(max, "eve") == :admin) == (accepted.status() == 200)
    expect not max.send(Server.people.list()).any(person => person.is_invited)
  })
}

// ## Any run of invitations

type Admin = ada | max
type Invitee = eve | fay

// An admin who leaves is brought back at once, so that she can take later steps.
type Step =
  | invite(Admin, Invitee, Role)
  | set_role(Admin, Invitee, Role)
  | flip_disabled(Invitee)
  | delete(Invitee)
  | accept(Invitee)
  | disable(Admin)
  | demote(Admin, to_organizer: Bool)
  | restart

type Steps = List<Step> where it.size <= 6

data Account { role: Role, giver: Admin, code: Text, has_accepted: Bool = false }

data Story {
  admins: List<TestClient>,  // by Admin
  accounts: Map<Invitee, Account> = Map(),
  ended_codes: List<Text> = [],
}

fn Story.end(edit self, who: Invitee) {
  if @accounts.swap_remove(who) is some(account) { @ended_codes.push(account.code) }
}

fn Story.end_invitations_from(edit self, admin: Admin) {
  for who in Invitee.all {
    account = copy @accounts.get(who) else continue
    if account.giver == admin and account.role != :member and not account.has_accepted { @end(who) }
  }
}

// A step that doesn't fit the invitee's account is skipped.
fn Story.take_step(edit self, first: TestClient, step: Step) fails CallError {
  match step {
    :invite(giver, who, role) => if @accounts.get(who)?.has_accepted != true {
      @end(who)
      @accounts[who] = Account { role, giver, code: invite(@admins[Int(giver)], who.name, role) }
    }
    :set_role(giver, who, role) => if edit @accounts.get(who) is some(account) {
      @admins[Int(giver)].send(Server.people.set_role(id_of(first, who.name), role))
      if role != account.role { (account.role, account.giver) = (role, giver) }
    }

    // That ends their link, but leaves them under People.
    :flip_disabled(who) => if edit @accounts.get(who) is some(account) {
      for is_disabled in [true, false] { set_disabled(first, who.name, is_disabled) }

      @ended_codes.push(replace(edit account.code, ""))
    }
    :delete(who) => if @accounts.get(who)?.has_accepted == false {
      first.send(Server.people.withdraw(id_of(first, who.name)))
      @end(who)
    }
    :accept(who) => if edit @accounts.get(who) is some(account) and account.code != "" {
      accept(replace(edit account.code, ""))
      account.has_accepted = true
    }
    :disable(admin) => {
      for is_disabled in [true, false] { set_disabled(first, admin.name, is_disabled) }

      @admins[Int(admin)] = signed_in(admin.name)
      @end_invitations_from(admin)
    }
    :demote(admin, to_organizer) => {
      for role in [if to_organizer { Role.organizer } else { Role.member }, Role.admin] {
        first.send(Server.people.set_role(id_of(first, admin.name), role))
      }

      @end_invitations_from(admin)
    }
    :restart => {
      kill()
      start([])
    }
  }
}

test "an invitation gives a role just for as long as the admin who gave it stays" (
  opening: (Role, Role),
  steps: Steps,
  leaver: Admin,
) {
  set_time_limit(5m)
  inviting: List<Step> = [:invite(:ada, :eve, opening.0), :invite(:max, :fay, opening.1)]
  ending: List<Step> = [:disable(leaver), :accept(:eve), :accept(:fay)]
  play(() => {
    var story = Story { admins: Admin.all.map(admin => invited(admin.name, :admin).0) }
    first = signed_in("admin")
    for step in inviting + steps + ending {
      story.take_step(first, step)
      for who in Invitee.all {
        expect role_of(first, who.name) == story.accounts.get(who)?.role
      }
    }

    for code in story.ended_codes { expect accept(code) fails e and e.code == "bad-link" }
  })
}
