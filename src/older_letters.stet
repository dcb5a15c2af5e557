// Earlier releases kept each waiting letter in a job. This moves those to the outbox.
import json { Json }
import server/backend { Tx }
import server/jobs
import server/rules
import ./outbox
import ./state { News, NewsLetter, State, TakeoverLetter, database }

data Letter { to: Text, subject: Text, text: Text, run_id: Text }
Letter is Json { is_saved = true }

// Each job's owner is its run's id and its member's, with a slash between them.
data Letters {}

Letters is jobs.Queue {
  name = "letters"
  Value = Letter
}

// Each job's owner is its run's id.
data TakeoverLetters {}

TakeoverLetters is jobs.Queue {
  name = "takeover_letters"
  Value = Letter
}

// Call this before serving, so that no newer letter can overtake them.
pub fn move_all() {
  if database.jobs().count(Letters {}) + database.jobs().count(TakeoverLetters {}) == 0 { return }
  database.change(rules.no_caller(), (db, tx) => {
    var found = List<jobs.Job<Letter>>()
    for run_id in db.runs.all().keys() {
      take_jobs(TakeoverLetters {}, edit tx, run_id, edit found)
      for member_id in db.names.all().keys() {
        take_jobs(Letters {}, edit tx, "{run_id}/{member_id}", edit found)
      }
    }

    for job in found.sorted_by(job => job.added_at) { move(edit db, edit tx, job.value) }
  })
}

fn take_jobs<Q: jobs.Queue of Letter>(
  queue: Q,
  edit tx: Tx,
  owner: Str,
  edit found: List<jobs.Job<Letter>>,
) {
  while queue.first_for(tx, owner) is some(job) {
    queue.cancel(edit tx, job)
    found.push(job)
  }
}

// `move_all` can't find the letters about a deleted group order, so these move them as they fall
// due.
pub fn move_other_news() { move_when_due(Letters {}) }

pub fn move_other_takeovers() { move_when_due(TakeoverLetters {}) }

fn move_when_due<Q: jobs.Queue of Letter>(queue: Q) {
  queue.run(database, :exact, _ => (), (db, tx, letter, _) => move(edit db, edit tx, letter))
}

fn move(edit db: State, edit tx: Tx, letter: Letter) {
  member = tx.members.by_name(letter.to) else return
  if News.all.first_where(news => outbox.subject(news) == letter.subject) is some(news) {
    moved = NewsLetter { news, text: letter.text }
    outbox.set_news(edit db, edit tx, letter.run_id, member.id, moved)
  } else {
    moved = TakeoverLetter { text: letter.text }
    outbox.add_takeover(edit db, edit tx, letter.run_id, member.id, moved)
  }
}
