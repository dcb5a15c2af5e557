// Letters wait while their member is disabled, and are brought up to date when they're enabled.
import calls { CallError, Seen }
import tasks
import server/scenarios { checkpoint, kill, set_peer, start, wait }
import ../share/prices { Money }
import ./club {
  Club, close_run, disable, enable, letters_to, lines, remove_order, set_disabled, set_payment_note,
  subjects_to, take_over_run, tee, with_two_orders,
}
import ./handout { OrderRef }
import ./people { id_of, invited }
import ./setup { Contents }
import ./slow_relay { Stall, StallPlan, Stalls, play_with_slow_relay }
import ./story {
  Person, Step, Story, expect_current, is_takeover, mail_conditions, mending, new_story,
}

with scenarios, Stalls = StallPlan {}

fn Club.set_account(self, number: Int) fails CallError {
  set_payment_note(@olga, @id, "Olga, account {number}")
}

test "a disabled member is sent nothing, and then one letter as things stand, however much later" {
  set_time_limit(2m)
  play_with_slow_relay(() => {
    club = with_two_orders()
    (since, has_paid) = (checkpoint(), each(false, true))
    set_peer("smtp", :down)
    close_run(club.olga, club.id, lines())
    disable(club.olga, "bo")
    club.set_account(222)
    wait(1m)
    set_peer("smtp", :ok)
    wait(20m)
    expect letters_to("ann", since) is [letter] and letter.contains("56.67 USD. Olga, account 222")
    if has_paid {
      club.olga.send(Server.handout.set_paid(club.shirt("bo", 0).order, true))
    }

    wait(168h)
    kill()
    start([])
    wait(20s)
    expect letters_to("bo", since).is_empty()

    enable(club.ada, "bo")
    wait(20s)
    [letter] = letters_to("bo", since) else panic("Bo should have one letter")
    expect letter.contains("You've paid.") == has_paid
    expect letter.contains("28.33 USD. Olga, account 222") == not has_paid
    expect letter.contains("account") == not has_paid
  })
}

test "a member who is enabled gets only the newest letter that they missed, if there is one" {
  play_with_slow_relay(() => {
    club = with_two_orders()
    close_run(club.olga, club.id, lines())
    wait(20s)
    since = checkpoint()
    for is_disabled in [true, false, true] {
      set_disabled(club.ada, "bo", is_disabled)
      wait(20s)
    }

    for number in [222, 333] { club.set_account(number) }
    wait(20s)
    expect letters_to("bo", since).is_empty()
    enable(club.ada, "bo")
    wait(20s)
    expect letters_to("bo", since) is [letter] and letter.contains("28.33 USD. Olga, account 333")
  })
}

test "a letter that's stalled as its member is disabled is held if it can be, and comes once" {
  set_time_limit(2m)
  play_with_slow_relay(() => {
    club = with_two_orders()
    (since, stall) = (checkpoint(), each(Stall.greeting, Stall.last_line))
    Stalls.plan([stall, stall])
    close_run(club.olga, club.id, lines())
    wait(6s)
    disable(club.ada, "bo")
    if each(false, true) {
      wait(1m)
      expect letters_to("bo", since).is_empty() == (stall is :greeting)
    }

    enable(club.ada, "bo")
    wait(1m)
    expect letters_to("bo", since) is [letter] and letter.contains("28.33 USD. Olga, account 111")
  })
}

test "if two people enable a member as how to pay changes, his last letter has the new account" {
  set_time_limit(2m)
  play_with_slow_relay(() => {
    club = with_two_orders()
    disable(club.ada, "bo")
    close_run(club.olga, club.id, lines())
    (since, enabling) = (checkpoint(), Server.people.set_disabled(id_of(club.ada, "bo"), false))
    _ = simulate(only: [], () => {
      _ = tasks.all(
        () => club.ada.post_call(enabling),
        () => club.olga.post_call(enabling),
        () => club.set_account(222) catch e { panic("{e}") },
      )
      wait(5s)
    })

    bos = letters_to("bo", since)
    expect bos.count(it => it.contains("account 222")) == 1 and bos.size <= 2
    expect bos.last()?.contains("28.33 USD. Olga, account 222") == true
  })
}

test "a buyer who was disabled at a takeover hears of it once, and is warned if he's unpaid" {
  set_time_limit(2m)
  play_with_slow_relay(() => {
    club = with_two_orders()
    (bos, had_paid, has_paid) = (club.shirt("bo", 0).order, each(false, true), each(false, true))
    close_run(club.olga, club.id, lines())
    club.olga.send(Server.handout.set_paid(bos, had_paid))
    wait(20s)
    since = checkpoint()
    for name in ["bo", "olga"] { disable(club.ada, name) }
    take_over_run(club.ada, club.id)
    club.ada.send(Server.handout.set_paid(bos, has_paid))
    wait(20s)
    expect ["olga", "ann", "bo"].map(name => letters_to(name, since).size) == [1, 1, 0]

    enable(club.ada, "bo")
    wait(20s)
    expect letters_to("bo", since) is [letter]
      and letter.contains("ada has taken over Club tee from olga, and can now see everyone's sizes")
      and letter.contains("Don't use the earlier instructions on how to pay") == not has_paid

    for is_disabled in [true, false] { set_disabled(club.ada, "bo", is_disabled) }
    enable(club.ada, "olga")
    wait(20s)
    expect since.outgoing_calls("MAIL").size == 3
  })
}

test "a buyer who missed two takeovers hears of each in turn, and is sent to the last organizer" {
  play_with_slow_relay(() => {
    (club, (max, _)) = (with_two_orders(), invited("max", :admin))
    close_run(club.olga, club.id, lines())
    wait(20s)
    since = checkpoint()
    disable(club.ada, "bo")
    club.replace_olga()
    disable(max, "ada")
    take_over_run(max, club.id)
    set_payment_note(max, club.id, "Max, account 333")
    enable(max, "bo")
    wait(20s)
    [first, second, news] = letters_to("bo", since) else panic("Bo should have three letters")
    expect first.starts_with("ada has taken over Club tee from olga")
    expect second.starts_with("max has taken over Club tee from ada")
    expect [first, second].all(letter => letter.contains("Ask max before you pay."))
    expect subjects_to("bo", since)[..2].all(it => it == "A group order has a new organizer")
    expect news.contains("Your share is 28.33 USD. Max, account 333")
  })
}

test "a member who is enabled hears that his order was removed, though the group order is gone" {
  play_with_slow_relay(() => {
    (Club { id, olga, ada, .. }, since) = (with_two_orders(), checkpoint())
    disable(ada, "bo")
    for name in ["ann", "bo"] { remove_order(olga, id, name) }
    seen = Contents { details: olga.send(Server.setup.to_edit(id)), artwork_version: none }
    olga.send(Server.setup.delete(id, Seen.of(seen)))
    enable(ada, "bo")
    wait(20s)
    expect letters_to("bo", since) is [letter] and letter.contains("has removed your order")
  })
}

test "a letter that the relay refused is sent again only once its member has been disabled" {
  play_with_slow_relay(() => {
    club = with_two_orders()
    set_peer("smtp", :status(550))
    close_run(club.olga, club.id, lines())
    wait(20s)
    set_peer("smtp", :ok)
    since = checkpoint()
    enable(club.ada, "bo")
    wait(20m)
    expect letters_to("bo", since).is_empty()

    disable(club.ada, "bo")
    enable(club.ada, "bo")
    wait(20s)
    expect letters_to("bo", since) is [letter] and letter.contains("28.33 USD. Olga, account 111")
  })
}

// ## Any run of changes while Bo is disabled

type Steps = List<Step> where it.size <= 5

// Ann is never disabled, and is otherwise treated just as Bo is.
fn take_steps(edit story: Story, steps: [Step]) fails CallError {
  for step in steps {
    match step {
      :disable_or_enable_bo => {}
      :place_or_remove(:ann | :bo) => if story.buyers.has(:ann) {
        for twin in [Person.ann, Person.bo] { story.take_step(:place_or_remove(twin)) }
      }
      else => story.take_step(step)
    }

    wait(1s)
  }
}

fn first_lines(letters: [Text]) -> List<Text> { letters.map(letter => Text(letter.cut('\n').0)) }

fn compare_with_ann(earlier: [Step], meanwhile: [Step], flips_paid: Bool) {
  play_with_slow_relay(() => {
    var story = new_story()
    take_steps(edit story, earlier)
    story.take_step(:disable_or_enable_bo)
    since = checkpoint()
    take_steps(edit story, meanwhile + mending)
    wait(20m)
    expect letters_to("bo", since).is_empty()

    (organizer, seen) = (story.client(story.organizer), story.seen_by(story.organizer))
    has_paid = flips_paid and seen.stage is not :open and story.buyers.has(:bo)
    if has_paid {
      bos = OrderRef {
        run_id: story.id,
        buyer_id: id_of(organizer, "bo"),
        reopenings: seen.reopenings,
      }

      organizer.send(Server.handout.set_paid(bos, true))
    }

    // The second time, he has missed nothing.
    for _ in 0..3 {
      story.take_step(:disable_or_enable_bo)
      wait(20s)
    }

    (anns, bos) = (letters_to("ann", since), letters_to("bo", since))
    expect first_lines(bos.filter(is_takeover)) == first_lines(anns.filter(is_takeover))
    anns_news = anns.filter(letter => not is_takeover(letter))
    bos_news = bos.filter(letter => not is_takeover(letter))
    expect first_lines(bos_news) == first_lines(anns_news[max(anns_news.size - 1, 0)..])

    run = story.seen_by(:bo)
    letter = bos.last() else return
    if is_takeover(letter) {
      expect bos_news.is_empty()
      was_warned = anns.last_where(is_takeover)?.contains("Don't use") == true
      expect letter.contains("Don't use") == (was_warned and not has_paid)
      if not has_paid { expect_current(letter, run) }
    } else if has_paid {
      expect letter.contains("You've paid.") and not letter.contains("account")
    } else if run.my_order is some(order) {
      expect_current(letter, run)
      asks_share = letter.contains("Your share is {Money.units(order.share)} USD.")
      expect asks_share == (run.stage is not :open)
    }
  })
}

test "whatever happens while a member is disabled, they then get what's newest, as it stands" (
  earlier: Steps,
  meanwhile: Steps,
  flips_paid: Bool,
) {
  set_time_limit(5m)
  mail = each(mail_conditions)
  closing = List.filled(each(0, 1), Step.close_or_reopen)
  compare_with_ann([mail] + earlier + closing, meanwhile, flips_paid)
}
