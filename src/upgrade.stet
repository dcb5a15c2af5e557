// Brings what earlier releases saved up to date.
import json { Json }
import server/backend { Tx }
import server/jobs
import server/members
import server/rules
import ./access
import ./account
import ./letters
import ./outbox
import ./shares
import ./state { News, NewsLetter, State, TakeoverLetter, database }
import ./wording

// Call this before serving, so that no newer letter can overtake an older one.
pub fn before_serving() {
  end_older_invitations()
  move_letters_of_existing_runs()
}

// Letters are found by their group order, so `before_serving` misses those about a deleted one.
// These tasks move them as they fall due.
pub fn add_tasks(edit router: backend.Router) {
  router.background(() => move_when_due(OlderNews {}))
  router.background(() => move_when_due(OlderTakeovers {}))
}

// ## Invitations

// An earlier release may have disabled an admin, and left her invitations open. The invitees' names
// stay saved, where nothing shows them, since only staff may change those.
fn end_older_invitations() {
  database.change(rules.no_caller(), (db, tx) => {
    everyone = tx.members.list().items
    if not everyone.any(member => access.is_accepted_admin(member) and member.disabled) { return }
    for member in everyone {
      if access.is_staff_invitee(member) and not db.role_givers.has(member.id) {
        members.withdraw_invitation(edit tx, member.id, members.allowed_by_app(), database)
      }
    }
  })
}

// ## Letters, which earlier releases kept in jobs and not in the outbox

data OlderLetter { to: Text, subject: Text, text: Text, run_id: Text }
OlderLetter is Json { is_saved = true }

// An older letter's subject is all that says what news it has. These are the subjects as they were
// saved, so they have to stay as they are even if today's are reworded.
table news_in(subject: Str) -> News? {
  "The prices have changed" => :repriced
  "The order has closed"    => :closed
  "The order has reopened"  => :reopened
  "The shirts are here"     => :arrived
  "How to pay has changed"  => :new_payment_note
  "Your order was removed"  => :removed
  else                      => none  // The only other one was a takeover's.
}

// Each job's owner is its run's id and its member's, with a slash between them.
data OlderNews {}

OlderNews is jobs.Queue {
  name = "letters"
  Value = OlderLetter
}

// Each job's owner is its run's id.
data OlderTakeovers {}

OlderTakeovers is jobs.Queue {
  name = "takeover_letters"
  Value = OlderLetter
}

fn move_letters_of_existing_runs() {
  if database.jobs().count(OlderNews {}) + database.jobs().count(OlderTakeovers {}) == 0 { return }
  database.change(rules.no_caller(), (db, tx) => {
    for run_id in db.runs.all().keys() {
      var found = List<jobs.Job<OlderLetter>>()
      take_jobs(OlderTakeovers {}, edit tx, run_id, edit found)
      for member_id in db.names.all().keys() {
        take_jobs(OlderNews {}, edit tx, "{run_id}/{member_id}", edit found)
      }

      owed = known_shares(db, run_id)
      for job in found.sorted_by(job => job.added_at) { move(edit db, edit tx, job.value, owed) }
    }
  })
}

// By buyer. Nothing here may read sizes, so there are none if any size has a surcharge.
fn known_shares(db: State, run_id: Str) -> Map<Text, Int> {
  var owed = Map<Text, Int>()
  if db.runs.get(run_id) is some(run) and not run.details.quote.has_surcharges() {
    orders = db.orders_in(run_id)
    for at, part in shares.parts_of_bill(run, orders) { owed[orders[at].buyer_id] = part }
  }

  owed
}

fn take_jobs<Q: jobs.Queue of OlderLetter>(
  queue: Q,
  edit tx: Tx,
  owner: Str,
  edit found: List<jobs.Job<OlderLetter>>,
) {
  while queue.first_for(tx, owner) is some(job) {
    queue.cancel(edit tx, job)
    found.push(job)
  }
}

fn move_when_due<Q: jobs.Queue of OlderLetter>(queue: Q) {
  queue.run(database, :exact, _ => (), (db, tx, letter, _) => move(edit db, edit tx, letter, Map()))
}

fn move(edit db: State, edit tx: Tx, letter: OlderLetter, owed: Map<Text, Int>) {
  member = tx.members.by_name(letter.to) else return
  if news_in(letter.subject) is some(news) {
    moved = NewsLetter { news, share: owed.get(member.id), text: letter.text }
    current = corrected(db, letter.run_id, member.id, moved)
    outbox.set_news(edit db, edit tx, letter.run_id, member.id, current)
  } else {
    moved = as_takeover(db, letter, member.id)
    outbox.add_takeover(edit db, edit tx, letter.run_id, member.id, moved)
  }
}

// This too looks for the words as they were saved.
fn as_takeover(db: State, letter: OlderLetter, member_id: Str) -> TakeoverLetter {
  at = letter.text.find_bytes("\n\nDon't use") else letter.text.size
  TakeoverLetter {
    announcement: letter.text[..at],
    warning: letter.text[at..],
    had_closed: db.runs.read(letter.run_id, letters.has_closed) else false,
    is_to_former: letter.text.contains(" from {account.name_of(db, member_id)}, and can now see"),
  }
}

// Those releases didn't replace a letter while its member was disabled.
fn corrected(db: State, run_id: Str, member_id: Str, letter: NewsLetter) -> NewsLetter? {
  if not wording.says_how_to_pay(letter.news) { return letter }
  run = try db.runs.get(run_id)
  order =
    db.orders.get((run_id, member_id)) else return wording.news_letter(run, false, :removed, 0)
  if run.stage is :open {
    return wording.news_letter(run, false, :reopened, letter.share)
  }

  has_current_note =
    letter.text.ends_with("{run.details.quote.currency.code}. {run.details.payment_note}")
  if letter.share is none and has_current_note { return letter }
  wording.news_letter(run, order.is_paid, letter.news, letter.share)
}
