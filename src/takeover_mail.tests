// Plays takeovers among any other changes and outages, and checks what each person is told.
import server/scenarios { checkpoint, wait }
import ./club { letters_to }
import ./main { play }
import ./runs
import ./story { Person, Step, is_takeover, mail_conditions, mending, new_story }

type Steps = List<Step> where it.size <= 5

fn check(steps: [Step]) {
  play(() => {
    var story = new_story()
    since = checkpoint()
    for step in steps + mending {
      story.take_step(step)
      wait(1s)
    }

    if story.is_bo_disabled { story.take_step(:disable_or_enable_bo) }
    wait(20m)
    for person in Person.all {
      told = letters_to(person.name, since).filter(is_takeover)
      due = story.news_due.filter(it => it.0 == person).map(it => it.1)
      expect told.map(letter => Text(letter.cut(',').0)).sorted() == due.sorted()
    }

    screens = story.clients.map(client => client.post_call(Server.runs.list()))
    for (account, taken_over) in story.cleared {
      expect not taken_over.outgoing_calls("MAIL").any(letter => letter.contains(account))
      expect not screens.any(screen => screen.contains(account))
    }

    // Clearing the account hasn't cost Ann any other news.
    run = story.seen_by(:ann)
    if run.my_order is none { return }
    newest = letters_to("ann", since).last_where(it => not is_takeover(it)) else ""
    expect newest.contains("Your share is") == (run.stage is not :open)
    expect newest.contains("ready to collect. Room 1") == (run.stage is :arrived)
  })
}

test "just the right people hear of each takeover, and nobody is then told an old account" (
  earlier: Steps,
  later: Steps,
) with scenarios {
  set_time_limit(5m)
  mail = each(mail_conditions)
  check([mail] + List.filled(each(0, 1), Step.close_or_reopen) + earlier + [Step.take_over] + later)
}

test "no later news takes the place of a takeover's letter" with scenarios {
  set_time_limit(2m)
  later = each(Step.take_over, Step.close_or_reopen, Step.reprice, Step.place_or_remove(:ann))
  check([:set_relay(false), :place_or_remove(:olga), :place_or_remove(:ada), :take_over, later])
}

test "the old account isn't left waiting for someone who gets no more letters" with scenarios {
  set_time_limit(2m)
  closing: List<Step> = [:set_relay(false), :place_or_remove(:ada), :close_or_reopen]
  leaving: List<Step> = [:disable_or_enable_bo, :close_or_reopen, :place_or_remove(:bo)]
  check(closing + leaving[..each(0..=3)] + [Step.take_over])
}
