// A letter that the relay is slow to take mustn't arrive after the one that corrects it.
import server/scenarios { checkpoint, wait }
import ../share/details { Details }
import ./club {
  change_details, close_run, letters_to, lines, order, reopen_run, tee, with_two_orders,
}
import ./setup
import ./slow_relay { Stall, StallPlan, Stalls, play_with_slow_relay, stall_time }
import ./story { Step, expect_current, is_takeover, mending, new_story }

with scenarios, Stalls = StallPlan {}

type Correction = new_account | reopening | takeover

test "a stalled closing letter doesn't follow its correction, or hold up anyone else's" {
  set_time_limit(2m)
  correction = each(Correction.all)
  play_with_slow_relay(() => {
    club = with_two_orders()
    (id, since) = (club.id, checkpoint())
    stall = each(Stall.greeting, Stall.last_line)

    // Either buyer's connection may come first, so this stalls each in turn.
    Stalls.plan(List.filled(each(0, 1), Stall.no_stall) + [stall])
    close_run(club.olga, id, lines())
    wait(6s)
    (slow, share, quick) = if letters_to("bo", since).is_empty() {
      ("bo", "28.33", "ann")
    } else {
      ("ann", "56.67", "bo")
    }

    expect letters_to(quick, since).size == 1 and letters_to(slow, since).is_empty()
    match correction {
      :new_account =>
        change_details(club.olga, id, Details { ..tee, payment_note: "Olga, account 222" })
      :reopening => reopen_run(club.olga, id)
      :takeover => { club.replace_olga() }
    }

    expected = match correction {
      :new_account => "USD. Olga, account 222"
      :reopening => "don't pay yet"
      :takeover => "Don't use the earlier instructions"
    }

    wait(2s)
    expect letters_to(quick, since) is [_, letter] and letter.contains(expected)
    wait(1m)
    taken = letters_to(slow, since)
    at = taken.find_where(letter => letter.contains(expected)) else panic("no correction")
    expect not taken[at..].any(letter => letter.contains("account 111"))
    expect correction is :takeover or at == taken.size - 1
    expect correction is not :new_account or taken[at].contains("Your share is {share} USD.")
  })
}

test "a member whose letters always hang holds up nobody else's" {
  set_time_limit(2m)
  play_with_slow_relay(() => {
    club = with_two_orders()
    Stalls.hang_on("bo")
    since = checkpoint()

    // Eight letters go at a time, so seven can hang.
    for _ in 0..each(0, 2, 6) {
      other_id = club.olga.send(Server.setup.start(tee))
      order(club.bo, other_id, lines(s: 1))
      close_run(club.olga, other_id, lines())
    }

    close_run(club.olga, club.id, lines())
    for number in 200..206 {
      wait(3s)
      expect letters_to("ann", since).size == number - 199
      wait(70s)
      change_details(club.olga, club.id, Details { ..tee, payment_note: "Olga, account {number}" })
    }

    expect letters_to("bo", since).is_empty()
  })
}

// ## Any run of changes and stalls

// Each step comes with what the relay does to its next two connections.
type Moves = List<(Step, Stall, Stall)> where it.size <= 5

fn check(moves: [(Step, Stall, Stall)]) {
  play_with_slow_relay(() => {
    var story = new_story()
    since = checkpoint()
    for (step, first, second) in moves {
      // A letter that the relay has when the server dies is the relay's to reorder.
      if step is :restart(_) {
        Stalls.plan([])
        wait(stall_time + 1s)
      }

      Stalls.plan([first, second])
      story.take_step(step)
      wait(1s)
    }

    Stalls.plan([])
    wait(stall_time + 1s)
    for step in mending { story.take_step(step) }
    wait(20m)
    letters = letters_to("ann", since)

    // Each account number is higher than the one that it replaced.
    accounts = letters.filter_map(letter => letter.cut_text("account ").1?.first_bytes(3).to_int())
    expect accounts == accounts.sorted()
    takeovers = letters.filter(is_takeover).map(it => Text(it.cut(',').0))
    expect takeovers == story.news_due.filter(it => it.0 is :ann).map(it => it.1)
    if letters.last() is some(letter) { expect_current(letter, story.seen_by(:ann)) }
  })
}

test "however the relay stalls, a member's letters come in order, and the last is right" (
  moves: Moves,
) {
  set_time_limit(5m)
  stall = each(Stall.greeting, Stall.last_line)
  check([(Step.close_or_reopen, stall, stall)] + moves)
}

test "no kind of letter overtakes another" {
  set_time_limit(5m)
  stall = each(Stall.greeting, Stall.last_line)
  slow = each(Step.change_account, Step.close_or_reopen, Step.take_over)
  quick = each(Step.change_account, Step.close_or_reopen, Step.take_over)
  check([
    (:close_or_reopen, :no_stall, :no_stall),
    (slow, stall, stall),
    (quick, :no_stall, :no_stall),
  ])
}
