// What the tests of mail share. A story takes any run of changes and outages, on a real server.
import calls { CallError, Seen }
import server/scenarios { Checkpoint, TestClient, checkpoint, kill, set_peer, start }
import ../share/details { Details }
import ../share/prices { Money }
import ./account { signed_in }
import ./club {
  announce, change_details, close_run, disable, enable, lines, order, reopen_run, take_over_run,
  with_two_orders,
}
import ./orders
import ./people { invited }
import ./roster
import ./runs

pub type Person = ann | bo | cy | olga | ada | abe

pub type Step =
  | take_over
  | close_or_reopen
  | arrive
  | reprice
  | change_account
  | place_or_remove(Person)
  | disable_or_enable_bo
  | set_relay(is_up: Bool)
  | restart(has_good_settings: Bool)

// After these, every letter can go.
pub const mending: List<Step> = [:set_relay(true), :restart(true)]

// The mail works, or the relay is down, or a setting is wrong.
pub const mail_conditions: List<Step> = [:set_relay(true), :set_relay(false), :restart(false)]

pub data Story {
  id: Text,
  clients: List<TestClient>,  // by Person
  organizer: Person = :olga,
  buyers: List<Person> = [:ann, :bo],
  is_bo_disabled: Bool = false,
  news_due: List<(Person, Text)> = [],     // Who has to hear of which takeover.
  accounts: List<Text> = ["account 111"],  // Every one that has been entered.
  cleared: List<(Text, Checkpoint)> = [],  // Which of them nobody may be told, from when.
}

pub fn new_story() -> Story fails CallError {
  club = with_two_orders()
  Story {
    id: club.id,
    clients: [club.ann, club.bo, club.cy, club.olga, club.ada, invited("abe", :admin).0],
  }
}

pub fn Story.client(self, person: Person) -> TestClient { @clients[Int(person)] }

// What this person is shown of the group order.
pub fn Story.seen_by(self, person: Person) -> runs.ShownRun fails CallError {
  @client(person).send(Server.runs.one(@id))
}

fn Story.is_disabled(self, person: Person) -> Bool { person is :bo and @is_bo_disabled }

// Disabling someone signs them out.
fn Story.enable(edit self, admin: Person, person: Person) fails CallError {
  enable(@client(admin), person.name)
  @clients[Int(person)] = signed_in(person.name)
}

// The two admins take turns, and disable the organizer only for as long as it takes.
fn Story.take_over(edit self) fails CallError {
  former = @organizer
  @organizer = if former is :ada { :abe } else { :ada }
  disable(@client(@organizer), former.name)
  take_over_run(@client(@organizer), @id)
  for account in @accounts { @cleared.push((account, checkpoint())) }
  @enable(@organizer, former)
  for person in Person.all {
    gets_letters = @buyers.has(person) and person != @organizer
    if person == former or gets_letters {
      @news_due.push((person, "{@organizer.name} has taken over Club tee from {former.name}"))
    }
  }
}

// A step that doesn't fit the group order's stage is skipped. `number` is the room, the fee or the
// account that it enters. Without one, the room stays, and the fee or the account goes up.
pub fn Story.take_step(edit self, step: Step, number: Int? = none) fails CallError {
  (id, organizer, run) = (copy @id, @client(@organizer), @seen_by(@organizer))
  match step {
    :take_over => @take_over()
    :close_or_reopen if run.stage is :open => if run.count > 0 { close_run(organizer, id, lines()) }
    :close_or_reopen => reopen_run(organizer, id)
    :arrive => if run.stage is not :open { announce(organizer, id, note: "Room {number else 1}") }
    :reprice => if run.stage is :open {
      var wanted: Details = run.details
      wanted.quote.setup_fee = if number is some(fee) {
        Money(fee)
      } else {
        wanted.quote.setup_fee + 1
      }

      change_details(organizer, id, wanted)
    }
    :change_account => {
      payment_note: Text = "account {200 + (number else @accounts.size)}"
      change_details(organizer, id, Details { ..run.details, payment_note })
      @accounts.push(payment_note)
    }
    :place_or_remove(person) => if run.stage is :open {
      listed = organizer.send(Server.roster.get(id)).buyers
      if listed.first_where(it => it.name == person.name) is some(buyer) {
        organizer.send(Server.orders.remove(id, buyer.id, Seen.of(buyer.shirts)))
        @buyers.retain(it => it != person)
      } else if not @is_disabled(person) {
        order(@client(person), id, lines(s: 1))
        @buyers.push(person)
      }
    }
    :disable_or_enable_bo => {
      @is_bo_disabled = not @is_bo_disabled
      if @is_bo_disabled { disable(@client(:abe), "bo") } else { @enable(:abe, :bo) }
    }
    :set_relay(is_up) => set_peer("smtp", if is_up { :ok } else { :down }, optional: true)
    :restart(has_good_settings) => {
      kill()
      start([if has_good_settings { "MAIL_FROM=app@example.com" } else { "MAIL_FROM=mistyped" }])
    }
  }
}

pub fn is_takeover(letter: Str) -> Bool { letter.contains("taken over") }

// Someone who goes by this letter alone does what their screen says.
pub fn expect_current(letter: Str, run: runs.ShownRun) {
  note = run.details.payment_note
  if letter.contains("Your share is") {
    expect run.stage is not :open and letter.contains("USD. {note}\n")
  }

  if letter.contains("before you pay") { expect letter.contains("Ask {run.organizer} before") }
  if run.stage is not :open and note != "" { expect letter.contains(note) }
}
