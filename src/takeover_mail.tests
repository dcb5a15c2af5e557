// Plays takeovers among any other changes and outages, and checks what each person is told.
import calls { CallError, Seen }
import server/scenarios { Checkpoint, TestClient, checkpoint, kill, set_peer, start, wait }
import ../share/details { Details }
import ./account { signed_in }
import ./club {
  announce, change_details, close_run, disable, enable, letters_to, lines, order, reopen_run,
  take_over_run, with_two_orders,
}
import ./main { play }
import ./orders
import ./people { invited }
import ./roster
import ./runs

pub type Person = ann | bo | cy | olga | ada | abe

pub type Step =
  | take_over
  | close_or_reopen
  | arrive
  | reprice
  | change_account
  | place_or_remove(Person)
  | disable_or_enable_bo
  | set_relay(is_up: Bool)
  | restart(has_good_settings: Bool)

type Steps = List<Step> where it.size <= 5

pub data Story {
  id: Text,
  clients: List<TestClient>,  // by Person
  organizer: Person = :olga,
  buyers: List<Person> = [:ann, :bo],
  is_bo_disabled: Bool = false,
  news_due: List<(Person, Text)> = [],     // Who has to hear of which takeover.
  accounts: List<Text> = ["account 111"],  // Every one that has been entered.
  cleared: List<(Text, Checkpoint)> = [],  // Which of them nobody may be told, from when.
}

pub fn new_story() -> Story fails CallError {
  club = with_two_orders()
  Story {
    id: club.id,
    clients: [club.ann, club.bo, club.cy, club.olga, club.ada, invited("abe", :admin).0],
  }
}

fn Story.is_disabled(self, person: Person) -> Bool { person is :bo and @is_bo_disabled }

// Disabling someone signs them out.
fn Story.enable(edit self, admin: Person, person: Person) fails CallError {
  enable(@clients[Int(admin)], person.name)
  @clients[Int(person)] = signed_in(person.name)
}

// The two admins take turns, and disable the organizer only for as long as it takes.
fn Story.take_over(edit self) fails CallError {
  former = @organizer
  @organizer = if former is :ada { :abe } else { :ada }
  disable(@clients[Int(@organizer)], former.name)
  take_over_run(@clients[Int(@organizer)], @id)
  for account in @accounts { @cleared.push((account, checkpoint())) }
  @enable(@organizer, former)
  for person in Person.all {
    gets_letters = @buyers.has(person) and person != @organizer
    if person == former or gets_letters {
      @news_due.push((person, "{@organizer.name} has taken over Club tee from {former.name}"))
    }
  }
}

// A step that doesn't fit the group order's stage is skipped.
pub fn Story.take_step(edit self, step: Step) fails CallError {
  (id, organizer) = (copy @id, copy @clients[Int(@organizer)])
  run = organizer.send(Server.runs.one(id))
  match step {
    :take_over => @take_over()
    :close_or_reopen if run.stage is :open => if run.count > 0 { close_run(organizer, id, lines()) }
    :close_or_reopen => reopen_run(organizer, id)
    :arrive => if run.stage is not :open { announce(organizer, id, note: "Here") }
    :reprice => if run.stage is :open {
      var wanted: Details = run.details
      wanted.quote.setup_fee += 1
      change_details(organizer, id, wanted)
    }
    :change_account => {
      payment_note: Text = "account {200 + @accounts.size}"
      change_details(organizer, id, Details { ..run.details, payment_note })
      @accounts.push(payment_note)
    }
    :place_or_remove(person) => if run.stage is :open {
      listed = organizer.send(Server.roster.get(id)).buyers
      if listed.first_where(it => it.name == person.name) is some(buyer) {
        organizer.send(Server.orders.remove(id, buyer.id, Seen.of(buyer.shirts)))
        @buyers.retain(it => it != person)
      } else if not @is_disabled(person) {
        order(@clients[Int(person)], id, lines(s: 1))
        @buyers.push(person)
      }
    }
    :disable_or_enable_bo => {
      @is_bo_disabled = not @is_bo_disabled
      if @is_bo_disabled { disable(@clients[Int(Person.abe)], "bo") } else { @enable(:abe, :bo) }
    }
    :set_relay(is_up) => set_peer("smtp", if is_up { :ok } else { :down }, optional: true)
    :restart(has_good_settings) => {
      kill()
      start([if has_good_settings { "MAIL_FROM=app@example.com" } else { "MAIL_FROM=mistyped" }])
    }
  }
}

fn check(steps: [Step]) {
  mending: List<Step> = [:set_relay(true), :restart(true)]
  play(() => {
    var story = new_story()
    since = checkpoint()
    for step in steps + mending {
      story.take_step(step)
      wait(1s)
    }

    if story.is_bo_disabled { story.take_step(:disable_or_enable_bo) }
    wait(20m)
    for person in Person.all {
      told = letters_to(person.name, since).filter(letter => letter.contains("taken over"))
      due = story.news_due.filter(it => it.0 == person).map(it => it.1)
      expect told.map(letter => Text(letter.cut(',').0)).sorted() == due.sorted()
    }

    screens = story.clients.map(client => client.post_call(Server.runs.list()))
    for (account, taken_over) in story.cleared {
      expect not taken_over.outgoing_calls("MAIL").any(letter => letter.contains(account))
      expect not screens.any(screen => screen.contains(account))
    }

    // Clearing the account hasn't cost Ann any other news.
    run = story.clients[Int(Person.ann)].send(Server.runs.one(story.id))
    if run.my_order is none { return }
    newest = letters_to("ann", since).last_where(it => not it.contains("taken over")) else ""
    expect newest.contains("Your share is") == (run.stage is not :open)
    expect newest.contains("ready to collect. Here") == (run.stage is :arrived)
  })
}

test "just the right people hear of each takeover, and nobody is then told an old account" (
  earlier: Steps,
  later: Steps,
) with scenarios {
  set_time_limit(5m)
  mail = each(Step.set_relay(true), Step.set_relay(false), Step.restart(false))
  check([mail] + List.filled(each(0, 1), Step.close_or_reopen) + earlier + [Step.take_over] + later)
}

test "no later news takes the place of a takeover's letter" with scenarios {
  set_time_limit(2m)
  later = each(Step.take_over, Step.close_or_reopen, Step.reprice, Step.place_or_remove(:ann))
  check([:set_relay(false), :place_or_remove(:olga), :place_or_remove(:ada), :take_over, later])
}

test "the old account isn't left waiting for someone who gets no more letters" with scenarios {
  set_time_limit(2m)
  closing: List<Step> = [:set_relay(false), :place_or_remove(:ada), :close_or_reopen]
  leaving: List<Step> = [:disable_or_enable_bo, :close_or_reopen, :place_or_remove(:bo)]
  check(closing + leaving[..each(0..=3)] + [Step.take_over])
}
