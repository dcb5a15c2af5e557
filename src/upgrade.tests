// Starts the server on data like that of an earlier release.
import server/saved_state
import server/scenarios { checkpoint, kill, set_peer, start, wait }
import ./club {
  close_run, disable, enable, letters_to, lines, order, remove_order, reopen_run, seen_tee,
  set_payment_note, tee, with_a_big_order, with_two_orders,
}
import ./invitations { accept, invite, role_of }
import ./main { usual_settings }
import ./people { id_of, invited }
import ./setup

with scenarios

// With OLDER set, this first makes the data look older, and disables the member with that id.
fn main_on_older_data() -> u8 {
  if Env.get("OLDER") is some(id) and id != "" {
    age_the_data(id) catch e { panic("{e}") }
  }

  main.main()
}

fn age_the_data(disabled_id: Str) {
  with saved_state.Store = database.open(state.store_options) {
    database.change(rules.no_caller(), (db, tx) => {
      for id in db.role_givers.all().keys() { db.role_givers.remove(id) }
      put_back(edit db, edit tx)
      members.disable(edit tx, disabled_id, members.allowed_by_app(), database)
    })
  }
}

// Puts the waiting letters in jobs, as an earlier release did. That left a disabled member's letter
// as it was, so here it asks for account 111.
fn put_back(edit db: State, edit tx: Tx) {
  for (key, unsent) in db.unsent.all().to_list() {
    (run_id, member_id) = key
    to = tx.members.get(member_id)?.name else panic("a letter is to a member")
    for letter in unsent.takeovers {
      (subject, text) = ("A group order has a new organizer", letter.announcement + letter.warning)
      OlderTakeovers {}.add(edit tx, run_id, OlderLetter { to, subject, text, run_id })
    }

    if unsent.news is some(letter) {
      older = OlderLetter { to, subject: older_subject(letter.news), text: letter.text, run_id }
      is_disabled = tx.members.get(member_id)?.disabled == true
      OlderNews {}.add(
        edit tx,
        "{run_id}/{member_id}",
        if is_disabled { outdated(older) } else { older },
      )
    }

    db.unsent.remove(key)
  }
}

fn outdated(letter: OlderLetter) -> OlderLetter {
  text = "The order for Club tee has closed.\n\nYour share is 28.33 USD. Olga, account 111"
  OlderLetter { ..letter, subject: "The order has closed", text }
}

table older_subject(news: News) -> Str {
  :repriced         => "The prices have changed"
  :closed           => "The order has closed"
  :reopened         => "The order has reopened"
  :arrived          => "The shirts are here"
  :new_payment_note => "How to pay has changed"
  :removed          => "Your order was removed"
}

fn play_with_upgrades(scene: fn()) {
  settings = usual_settings()
  scenarios.run(main_on_older_data, settings: settings.map(it => it[..]), scene)
}

fn start_upgraded(disabled_id: Str) {
  kill()
  start(["OLDER={disabled_id}"])
}

test "older invitations end when any admin is disabled, even before the upgrade" {
  set_time_limit(2m)
  play_with_upgrades(() => {
    ((_, ada_id), (max, _), (_, olga_id)) =
      (invited("ada", :admin), invited("max", :admin), invited("olga", :organizer))
    (eves, fays, guss) =
      (invite(max, "eve", :admin), invite(max, "fay", :organizer), invite(max, "gus", :member))
    if each(false, true) {
      start_upgraded(ada_id)
    } else {
      // Neither an organizer nor an invitee can have given a role.
      start_upgraded(olga_id)
      disable(max, "olga")
      disable(max, "eve")
      expect role_of(max, "eve") == :admin and role_of(max, "fay") == :organizer
      max.send(
        each(Server.people.set_disabled(ada_id, true), Server.people.set_role(ada_id, :member))
      )
    }

    for code in [eves, fays] { expect accept(code) fails e and e.code == "bad-link" }
    expect role_of(max, "eve") is none and role_of(max, "fay") is none
    accept(guss)

    // An invitation that's sent now outlasts a restart.
    hals = invite(max, "hal", :admin)
    start(["OLDER="])
    accept(hals)
  })
}

test "older letters go in order, even one about a group order that has been deleted" {
  play_with_upgrades(() => {
    club = with_two_orders()
    (id, olga, ada) = (club.id, club.olga, club.ada)
    (since, olga_id) = (checkpoint(), id_of(ada, "olga"))
    set_peer("smtp", :down)
    unwanted_id = olga.send(Server.setup.start(tee))
    order(club.cy, unwanted_id, lines(s: 1))
    remove_order(olga, unwanted_id, "cy")
    olga.send(Server.setup.delete(unwanted_id, seen_tee()))
    close_run(olga, id, lines())
    club.replace_olga()
    set_payment_note(ada, id, "Ada, account 222")
    start_upgraded(olga_id)
    set_peer("smtp", :ok)
    wait(20m)
    expect letters_to("ann", since) is [warning, correction]
      and warning.contains("Don't use the earlier instructions")
      and correction.contains("Your share is 56.67 USD. Ada, account 222")
    expect letters_to("olga", since) is [letter] and letter.contains("ada has taken over")
    expect letters_to("cy", since) is [letter] and letter.contains("removed your order")
  })
}

test "an older letter's subject tells its news, and only a takeover's tells none" {
  for news in News.all { expect news_in(older_subject(news)) == news }
  expect news_in("A group order has a new organizer") is none
}

test "an older letter waits for a disabled member, and is corrected" {
  set_time_limit(2m)
  (has_surcharges, later_steps) = (each(false, true), each(0..=2))
  play_with_upgrades(() => {
    club = if has_surcharges { with_a_big_order() } else { with_two_orders() }
    (id, olga, bo_id, since) = (club.id, club.olga, id_of(club.ada, "bo"), checkpoint())
    set_peer("smtp", :down)
    close_run(olga, id, lines(), surcharges: if has_surcharges { 200 } else { 0 })
    disable(olga, "bo")
    set_payment_note(olga, id, "Olga, account 222")
    if later_steps >= 1 { reopen_run(olga, id) }

    if later_steps >= 2 { remove_order(olga, id, "bo") }

    start_upgraded(bo_id)
    set_peer("smtp", :ok)
    wait(20m)
    anns = if later_steps == 0 { "56.67 USD. Olga, account 222" } else { "don't pay yet" }
    expect letters_to("ann", since) is [letter] and letter.contains(anns)
    expect letters_to("bo", since).is_empty()

    enable(olga, "bo")
    wait(20s)
    bos = match later_steps {
      0 if has_surcharges => "Your share is on the group order's page. Olga, account 222"
      0 => "Your share is 28.33 USD. Olga, account 222"
      1 => "don't pay yet"
      else => "removed your order"
    }

    expect letters_to("bo", since) is [letter] and letter.contains(bos)
  })
}
