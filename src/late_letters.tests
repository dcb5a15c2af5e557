// A letter that the relay is slow to take mustn't arrive after the one that corrects it.
import calls { CallError }
import server/scenarios { checkpoint, wait }
import ../share/details { Details }
import ./closing
import ./club { change_details, close_run, letters_to, lines, seen_standing, tee, with_two_orders }
import ./people { id_of }
import ./slow_relay { Stall, StallPlan, Stalls, play }
import ./takeover

with scenarios, Stalls = StallPlan {}

type Correction = new_account | reopening | takeover

test "a stalled closing letter doesn't follow its correction, or hold up anyone else's" {
  set_time_limit(2m)
  correction = each(Correction.all)
  play(() => {
    club = with_two_orders()
    (id, since) = (club.id, checkpoint())
    Stalls.plan([:no_stall, each(Stall.greeting, Stall.last_line)])
    close_run(club.olga, id, lines())
    wait(6s)
    expect letters_to("ann", since).size == 1 and letters_to("bo", since).is_empty()
    match correction {
      :new_account =>
        change_details(club.olga, id, Details { ..tee, payment_note: "Olga, account 222" })
      :reopening => club.olga.send(Server.closing.reopen(id, seen_standing(club.olga, id)))
      :takeover => {
        club.ada.send(Server.people.set_disabled(id_of(club.ada, "olga"), true))
        club.ada.send(Server.takeover.take_over(id))
      }
    }

    expected = match correction {
      :new_account => "USD. Olga, account 222"
      :reopening => "don't pay yet"
      :takeover => "Don't use the earlier instructions"
    }

    wait(2s)
    expect letters_to("ann", since) is [_, letter] and letter.contains(expected)
    wait(1m)
    bos = letters_to("bo", since)
    at = bos.find_where(letter => letter.contains(expected)) else panic("Bo wasn't corrected")
    expect not bos[at..].any(letter => letter.contains("account 111"))
    expect correction is :takeover or at == bos.size - 1
    expect correction is not :new_account or bos[at].contains("Your share is 28.33 USD.")
  })
}
