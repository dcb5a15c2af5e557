// The letters that are waiting, and their sending. A member's letters about one group order go one
// at a time and in order, so that none arrives after its correction, and they wait for as long as
// the member is disabled.
import codec
import error
import json { Json }
import sha256
import smtp
import server/backend { Tx }
import server/jobs
import server/mail
import server/members { Member, Members }
import ./account_mail
import ./mail_settings { Mailer }
import ./state { News, NewsLetter, State, TakeoverLetter, Unsent, database }
import ./wording { Letter }

data Recipient { run_id: Text, member_id: Text }
Recipient is Json { is_saved = true }

fn Recipient.key(self) -> (Text, Text) { (@run_id, @member_id) }

fn Recipient.owner(self) -> Text { "{@run_id}/{@member_id}" }

// A job sends the letter with this digest, if that's still next. It mustn't send any other, since a
// job that's removed as it starts still runs, but can't save what it sent.
data Delivery { to: Recipient, digest: Text }
Delivery is Json { is_saved = true }

data Deliveries {}

Deliveries is jobs.Queue {
  name = "deliveries"
  Value = Delivery
}

// Adds a job for their next letter, if one may go.
fn deliver(db: State, edit tx: Tx, to: Recipient) {
  letter = next_letter(db, tx.members, to) else return
  Deliveries {}.add(edit tx, to.owner(), Delivery { to, digest: digest_of(letter) })
}

fn change(edit db: State, to: Recipient, make_edit: fn(edit Unsent)) {
  var unsent = db.unsent.get(to.key()) else Unsent {}
  make_edit(edit unsent)
  if unsent == Unsent {} { db.unsent.remove(to.key()) } else { db.unsent.put(to.key(), unsent) }
}

// This takes the place of any older news that's still waiting, which may no longer be true.
pub fn set_news(edit db: State, edit tx: Tx, run_id: Str, member_id: Str, letter: NewsLetter?) {
  to = Recipient { run_id, member_id }
  change(edit db, to, unsent => { unsent.news = letter })
  if has_takeover_waiting(db, to) {
    // The job that's sending a takeover's letter has to stay, to save that it was sent.
    Deliveries {}.retry_now_for(edit tx, to.owner())
  } else {
    Deliveries {}.remove_for(edit tx, to.owner())
    deliver(db, edit tx, to)
  }
}

// Someone with no letters waiting has no row.
fn has_takeover_waiting(db: State, to: Recipient) -> Bool {
  db.unsent.read(to.key(), unsent => not unsent.takeovers.is_empty()) else false
}

// Takes back this group order's waiting news that `is_outdated`, and returns whose it was.
pub fn recall_news(
  edit db: State,
  edit tx: Tx,
  run_id: Str,
  is_outdated: fn(News) -> Bool,
) -> Set<Text> {
  var member_ids = Set<Text>()
  for key in db.unsent.all().under(run_id).keys() {
    if db.unsent.get(key)?.news is some(letter) and is_outdated(letter.news) {
      set_news(edit db, edit tx, run_id, key.1, none)
      member_ids.add(key.1)
    }
  }

  member_ids
}

pub fn add_takeover(
  edit db: State,
  edit tx: Tx,
  run_id: Str,
  member_id: Str,
  letter: TakeoverLetter,
) {
  to = Recipient { run_id, member_id }
  change(edit db, to, unsent => unsent.takeovers.push(letter))
  deliver(db, edit tx, to)
}

// The ids of the group orders that this member has letters waiting about.
pub fn runs_waiting_for(db: State, member_id: Str) -> List<Text> {
  db.unsent.all().keys().filter(key => key.1 == member_id).map(key => key.0)
}

// Sends what has waited for a member who was disabled, once `refresh` has brought it up to date.
pub fn resume(edit db: State, edit tx: Tx, run_id: Str, member_id: Str, refresh: fn(edit Unsent)) {
  to = Recipient { run_id, member_id }
  change(edit db, to, refresh)
  deliver(db, edit tx, to)
}

// ## Sending

fn digest_of(letter: Letter) -> Text {
  codec.hex(sha256.sha256("{letter.subject()}\n{letter.text()}"))
}

// The news goes last, since it's kept up to date, and nothing may wait for a letter that can be
// given up.
fn next_of(unsent: Unsent, member: Member) -> Letter? {
  // A disabled member is sent nothing, unless it's their own group order that was taken over.
  claim if member.disabled and result is some(letter) {
    letter is :takeover(it) and it.is_to_former
  }

  // Nothing is kept from anyone else, and their letters go in order.
  claim if not member.disabled {
    match result {
      some(:takeover(letter)) => unsent.takeovers.first() == letter
      some(:news(letter)) => unsent.takeovers.is_empty() and unsent.news == letter
      none => unsent.takeovers.is_empty() and unsent.news is none
    }
  }

  if unsent.takeovers.first_where(it => it.is_to_former or not member.disabled) is some(letter) {
    return :takeover(letter)
  }

  if member.disabled { none } else { :news(try unsent.news) }
}

fn next_letter(db: State, accounts: Members, to: Recipient) -> Letter? {
  next_of(try db.unsent.get(to.key()), try accounts.get(to.member_id))
}

// Sends the letters until the server stops. If the settings are wrong, which
// `account_mail.send_links` logs, the letters wait for a start with the right ones.
pub fn send_all() {
  (mailer, site_url) = account_mail.read_settings() catch _ { return }
  Deliveries {}.run(
    database,
    :one_peer,
    job => send_next(mailer, site_url, job),
    save_sent,
    jobs.Options { max_concurrent_per_owner: 1 },
  )
}

// Returns the letter that the relay took, or none if there was none to send.
fn send_next(mailer: Mailer, site_url: Href, job: jobs.Job<Delivery>) -> Letter? {
  to = job.value.to
  letter = try next_letter(database.state(), database.members(), to)
  if digest_of(letter) != job.value.digest { return none }

  // Nobody may miss a takeover, so its job gets a fresh set of tries in place of its last.
  if letter is :takeover(_) and job.is_last_try { fail jobs.again_in(1s) }

  member = try database.members().get(to.member_id)
  message = mail_for(letter, mailer, member.name, "{site_url}/shirts/{to.run_id}")
  verdict = mail.try_send_smtp_if(
    mailer.relay,
    job.idempotency_key,
    message,
    confirm: () => is_next(letter, to),
  )

  // A letter that has been replaced or held meanwhile hasn't failed.
  if verdict is not :done(_) and not is_next(letter, to) { return none }

  // `require_sent` would give up at a refusal, but a plain failure is tried again.
  if letter is :takeover(_) and verdict is :give_up(refusal, _) { fail refusal }
  jobs.require_sent(verdict)
  letter
}

fn is_next(letter: Letter, to: Recipient) -> Bool {
  next_letter(database.state(), database.members(), to) == letter
}

fn save_sent(edit db: State, edit tx: Tx, delivery: Delivery, sent: Letter?) {
  to = delivery.to
  change(edit db, to, unsent => match sent {
    some(:takeover(letter)) => {
      // Its warning may have been written afresh meanwhile, and it still goes only once.
      found =
        unsent.takeovers.find_where(it => it == TakeoverLetter { ..letter, warning: it.warning })
      if found is some(at) { _ = unsent.takeovers.remove(at) }
    }
    some(:news(letter)) => if unsent.news == letter { unsent.news = none }
    none => {}
  })

  deliver(db, edit tx, to)
}

fn mail_for(letter: Letter, mailer: Mailer, email: Str, link: Href) -> smtp.Mail {
  address =
    smtp.Address.parse_international(email) else fail jobs.give_up(error.other("bad address"))
  smtp.Mail {
    sender: smtp.Mailbox { name: "Club Shirts", address: mailer.sender },
    to: [smtp.Mailbox { name: "", address }],
    subject: letter.subject(),
    text: "{letter.text()}\n\n{link}\n",
  }
}
