// Letters wait while their member is disabled, and are brought up to date when they're enabled.
import calls { CallError }
import server/scenarios { checkpoint, kill, set_peer, start, wait }
import ../share/details { Details }
import ./club { Club, change_details, close_run, letters_to, lines, tee, with_two_orders }
import ./handout { OrderRef }
import ./people { id_of }
import ./slow_relay { Stall, StallPlan, Stalls, play }

with scenarios, Stalls = StallPlan {}

fn Club.set_disabled(self, name: Str, is_disabled: Bool) fails CallError {
  @ada.send(Server.people.set_disabled(id_of(@ada, name), is_disabled))
}

fn Club.set_account(self, number: Int) fails CallError {
  change_details(@olga, @id, Details { ..tee, payment_note: "Olga, account {number}" })
}

fn Club.bos_order(self) -> OrderRef fails CallError {
  OrderRef { run_id: @id, buyer_id: id_of(@ada, "bo"), reopenings: 0 }
}

test "a disabled member is sent nothing, and then one letter as things stand, however much later" {
  set_time_limit(2m)
  play(() => {
    club = with_two_orders()
    (since, has_paid) = (checkpoint(), each(false, true))
    set_peer("smtp", :down)
    close_run(club.olga, club.id, lines())
    club.olga.send(Server.people.set_disabled(id_of(club.olga, "bo"), true))
    club.set_account(222)
    wait(1m)
    set_peer("smtp", :ok)
    wait(20m)
    expect letters_to("ann", since) is [letter] and letter.contains("56.67 USD. Olga, account 222")
    if has_paid {
      club.olga.send(Server.handout.set_paid(club.bos_order(), true))
    }

    wait(168h)
    kill()
    start([])
    wait(20s)
    expect letters_to("bo", since).is_empty()

    club.set_disabled("bo", false)
    wait(20s)
    [letter] = letters_to("bo", since) else panic("Bo should have one letter")
    expect letter.contains("You've paid.") == has_paid
    expect letter.contains("28.33 USD. Olga, account 222") == not has_paid
    expect letter.contains("account") == not has_paid
  })
}

test "a member who is enabled gets only the newest letter that they missed, if there is one" {
  play(() => {
    club = with_two_orders()
    close_run(club.olga, club.id, lines())
    wait(20s)
    since = checkpoint()
    for is_disabled in [true, false, true] {
      club.set_disabled("bo", is_disabled)
      wait(20s)
    }

    for number in [222, 333] { club.set_account(number) }
    wait(20s)
    expect letters_to("bo", since).is_empty()
    club.set_disabled("bo", false)
    wait(20s)
    expect letters_to("bo", since) is [letter] and letter.contains("28.33 USD. Olga, account 333")
  })
}

test "a letter that's stalled as its member is disabled is held if it can be, and comes once" {
  set_time_limit(2m)
  play(() => {
    club = with_two_orders()
    (since, stall) = (checkpoint(), each(Stall.greeting, Stall.last_line))
    Stalls.plan([stall, stall])
    close_run(club.olga, club.id, lines())
    wait(6s)
    club.set_disabled("bo", true)
    if each(false, true) {
      wait(1m)
      expect letters_to("bo", since).is_empty() == (stall is :greeting)
    }

    club.set_disabled("bo", false)
    wait(1m)
    expect letters_to("bo", since) is [letter] and letter.contains("28.33 USD. Olga, account 111")
  })
}
