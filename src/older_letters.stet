// Earlier releases kept each waiting letter in a job. This moves those to the outbox.
import json { Json }
import server/backend { Tx }
import server/jobs
import server/rules
import ./account
import ./letters
import ./outbox
import ./state { News, NewsLetter, State, TakeoverLetter, database }

data Letter { to: Text, subject: Text, text: Text, run_id: Text }
Letter is Json { is_saved = true }

// Each job's owner is its run's id and its member's, with a slash between them.
data Letters {}

Letters is jobs.Queue {
  name = "letters"
  Value = Letter
}

// Each job's owner is its run's id.
data TakeoverLetters {}

TakeoverLetters is jobs.Queue {
  name = "takeover_letters"
  Value = Letter
}

// Call this before serving, so that no newer letter can overtake them.
pub fn move_all() {
  if database.jobs().count(Letters {}) + database.jobs().count(TakeoverLetters {}) == 0 { return }
  database.change(rules.no_caller(), (db, tx) => {
    for run_id in db.runs.all().keys() {
      var found = List<jobs.Job<Letter>>()
      take_jobs(TakeoverLetters {}, edit tx, run_id, edit found)
      for member_id in db.names.all().keys() {
        take_jobs(Letters {}, edit tx, "{run_id}/{member_id}", edit found)
      }

      shares = known_shares(db, run_id)
      for job in found.sorted_by(job => job.added_at) { move(edit db, edit tx, job.value, shares) }
    }
  })
}

// By buyer. Nothing here may read sizes, so there are none if any size has a surcharge.
fn known_shares(db: State, run_id: Str) -> Map<Text, Int> {
  var shares = Map<Text, Int>()
  if db.runs.get(run_id) is some(run) and not run.details.quote.has_surcharges() {
    orders = db.orders_in(run_id)
    for at, part in run.parts(orders) { shares[orders[at].buyer_id] = part }
  }

  shares
}

fn take_jobs<Q: jobs.Queue of Letter>(
  queue: Q,
  edit tx: Tx,
  owner: Str,
  edit found: List<jobs.Job<Letter>>,
) {
  while queue.first_for(tx, owner) is some(job) {
    queue.cancel(edit tx, job)
    found.push(job)
  }
}

// `move_all` can't find the letters about a deleted group order, so these move them as they fall
// due.
pub fn move_other_news() { move_when_due(Letters {}) }

pub fn move_other_takeovers() { move_when_due(TakeoverLetters {}) }

fn move_when_due<Q: jobs.Queue of Letter>(queue: Q) {
  queue.run(database, :exact, _ => (), (db, tx, letter, _) => move(edit db, edit tx, letter, Map()))
}

fn move(edit db: State, edit tx: Tx, letter: Letter, shares: Map<Text, Int>) {
  member = tx.members.by_name(letter.to) else return
  if News.all.first_where(news => outbox.news_subject(news) == letter.subject) is some(news) {
    moved = NewsLetter { news, share: shares.get(member.id), text: letter.text }
    current = corrected(db, letter.run_id, member.id, moved)
    outbox.set_news(edit db, edit tx, letter.run_id, member.id, current)
  } else {
    at = letter.text.find_bytes("\n\nDon't use") else letter.text.size
    moved = TakeoverLetter {
      announcement: letter.text[..at],
      warning: letter.text[at..],
      had_closed: db.runs.read(letter.run_id, letters.has_closed) == true,
      is_to_former: letter.text.contains(" from {account.name_of(db, member.id)}, and can now see"),
    }

    outbox.add_takeover(edit db, edit tx, letter.run_id, member.id, moved)
  }
}

// Those releases didn't replace a letter while its member was disabled.
fn corrected(db: State, run_id: Str, member_id: Str, letter: NewsLetter) -> NewsLetter? {
  if not letters.says_how_to_pay(letter.news) { return letter }
  run = try db.runs.get(run_id)
  order = db.orders.get((run_id, member_id)) else return letters.write(run, false, :removed, 0)
  if run.stage is :open { return letters.write(run, false, :reopened, letter.share) }
  has_current_note =
    letter.text.ends_with("{run.details.quote.currency.code}. {run.details.payment_note}")
  if letter.share is none and has_current_note { return letter }
  letters.write(run, order.is_paid, letter.news, letter.share)
}
