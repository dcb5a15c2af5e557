// The mail that tells members what has happened to their orders. It's queued in the change that
// it's about, so it outlasts a restart or a relay that's down.
import error
import json { Json }
import smtp
import server/backend { Tx, User }
import server/jobs
import server/mail
import ../share/prices { Money }
import ./access
import ./account
import ./account_mail
import ./mail_settings { Mailer }
import ./rules
import ./state { Order, Run, State, database }

pub type News = repriced | closed | reopened | arrived | new_payment_note | removed

table subject(news: News) -> Str {
  :repriced         => "The prices have changed"
  :closed           => "The order has closed"
  :reopened         => "The order has reopened"
  :arrived          => "The shirts are here"
  :new_payment_note => "How to pay has changed"
  :removed          => "Your order was removed"
}

data Letter { to: Text, subject: Text, text: Text, run_id: Text }
Letter is Json { is_saved = true }

data Letters {}

Letters is jobs.Queue {
  name = "letters"
  Value = Letter
}

fn letter_owner(run_id: Str, member_id: Str) -> Text { "{run_id}/{member_id}" }

// Nobody may miss a takeover, so a letter in this queue is never replaced or given up.
data TakeoverLetters {}

TakeoverLetters is jobs.Queue {
  name = "takeover_letters"
  Value = Letter
}

// A share depends on its buyer's sizes, so it takes the organizer to work them all out.
pub fn tell_everyone(db: State, edit tx: Tx, organizer: User, run_id: Str, news: News) {
  // Each letter is given its own buyer's share, which has nobody else's surcharges.
  claim before queue(_, _, buyers_order, _, share) { is_share_of(db, run_id, buyers_order, share) }

  run = db.runs.get(run_id) else return
  orders = db.orders_in(run_id)
  owed = run.shares(orders, access.shirts_by_order(db, organizer, run_id))
  for at, order in orders { queue(edit tx, run, order, news, owed[at]) }
}

spec fn is_share_of(db: State, run_id: Str, order: Order, share: Int) -> Bool {
  orders = db.orders_in(run_id)
  shirts = orders.map(it => rules.inside(db.shirts.row((run_id, it.buyer_id))))
  db.runs.row(run_id) is some(run)
    and if run.shares(orders, shirts) returns owed {
      any at in 0..orders.size { identical(orders[at], order) and share == owed[at] }
    }
}

pub fn tell_removed(edit tx: Tx, run: Run, order: Order) { queue(edit tx, run, order, :removed, 0) }

// `run` has its new `organizer`, and no note on how to pay.
pub fn tell_of_takeover(
  db: State,
  edit tx: Tx,
  organizer: User,
  run_id: Str,
  run: Run,
  former_id: Str,
) {
  rewrite_waiting(db, edit tx, organizer, run_id, run)

  // Being disabled doesn't stop this one, since that's how a takeover begins.
  if tx.members.get(former_id) is some(former) {
    text = takeover_text(db, run, former_id, db.orders.get((run_id, former_id)))
    queue_takeover(edit tx, run_id, former.name, text)
  }

  for order in db.orders_in(run_id) {
    if order.buyer_id != former_id and address_for(tx, run, order) is some(to) {
      queue_takeover(edit tx, run_id, to, takeover_text(db, run, former_id, order))
    }
  }
}

// Takes back each waiting letter that says how to pay, and writes it afresh if it's still due.
fn rewrite_waiting(db: State, edit tx: Tx, organizer: User, run_id: Str, run: Run) {
  // This asks about every member, since one who was disabled may have a letter and no order.
  var recalled = Set<Text>()
  for member_id in db.names.all().keys() {
    owner = letter_owner(run_id, member_id)
    if has_payment_letter(tx, owner) {
      Letters {}.remove_for(edit tx, owner)
      recalled.add(member_id)
    }
  }

  if run.stage is :open { return }
  news: News = if run.stage is :arrived { :arrived } else { :closed }
  orders = db.orders_in(run_id)
  owed = run.shares(orders, access.shirts_by_order(db, organizer, run_id))
  for at, order in orders {
    if recalled.has(order.buyer_id) { queue(edit tx, run, order, news, owed[at]) }
  }
}

// A waiting letter's subject is all that tells what news it has. After a rollback it may be
// unreadable, and could then say anything.
fn has_payment_letter(tx: Tx, owner: Str) -> Bool {
  waiting = Letters {}.first_for(tx, owner) catch _ { return true }
  [News.closed, :arrived, :new_payment_note].any(news => waiting?.value.subject == subject(news))
}

fn takeover_text(db: State, run: Run, former_id: Str, order: Order?) -> Text {
  (organizer, former) = (account.name_of(db, run.organizer_id), account.name_of(db, former_id))
  title = run.details.design.title
  news: Text = "{organizer} has taken over {title} from {former}, and can now see everyone's sizes."

  // After a reopening, buyers still have the letter from the closing before it.
  has_closed = run.stage is not :open or run.reopenings > 0
  if not has_closed or order?.is_paid != false { return news }
  "{news}\n\nDon't use the earlier instructions on how to pay. Ask {organizer} before you pay."
}

fn queue_takeover(edit tx: Tx, run_id: Str, to: Str, text: Str) {
  letter = Letter { to, subject: "A group order has a new organizer", text, run_id }
  TakeoverLetters {}.add(edit tx, run_id, letter)
}

// Returns none for a buyer who gets no letters. A guest has no address, and the organizer knows
// already.
fn address_for(tx: Tx, run: Run, order: Order) -> Text? {
  member = try tx.members.get(order.buyer_id)
  if member.disabled or order.buyer_id == run.organizer_id { none } else { member.name }
}

fn queue(edit tx: Tx, run: Run, order: Order, news: News, share: Int) {
  to = address_for(tx, run, order) else return

  // This takes the place of any older letter that's still waiting, which may no longer be true.
  owner = letter_owner(order.run_id, order.buyer_id)
  Letters {}.remove_for(edit tx, owner)
  text = text_for(run, order, news, share)
  Letters {}.add(edit tx, owner, Letter { to, subject: subject(news), text, run_id: order.run_id })
}

fn text_for(run: Run, order: Order, news: News, share: Int) -> Text {
  title = run.details.design.title
  payment = if order.is_paid {
    "You've paid. Thank you."
  } else {
    "Your share is {Money.units(share)} {run.details.quote.currency.code}. {run.details.payment_note}"
  }

  match news {
    :repriced => "The printer's prices for {title} have changed. Please look over your order."
    :reopened => "The order for {title} has reopened. Your share may change, so don't pay yet."
    :removed => "The organizer has removed your order of {title}."

    // Each of these says all that's left to do, since it may take another's place.
    :closed | :arrived | :new_payment_note => if run.stage is :arrived {
      "Your order of {title} is ready to collect. {run.pickup_note}\n\n{payment}"
    } else {
      "The order for {title} has closed.\n\n{payment}"
    }
  }
}

pub fn send_news() { send_all(Letters {}, jobs.Options {}) }

pub fn send_takeovers() {
  send_all(TakeoverLetters {}, jobs.Options { give_up: :not_ever })
}

// Sends the letters until the server stops. If the settings are wrong, which
// `account_mail.send_links` logs, the letters wait for a start with the right ones.
fn send_all<Q: jobs.Queue of Letter>(waiting: Q, options: jobs.Options) {
  (mailer, site_url) = account_mail.read_settings() catch _ { return }
  waiting.run_calls(database, :one_peer, job => send(mailer, site_url, job), options)
}

fn send(mailer: Mailer, site_url: Href, job: jobs.Job<Letter>) {
  letter = job.value
  address =
    smtp.Address.parse_international(letter.to) else fail jobs.give_up(error.other("bad address"))
  link: Href = "{site_url}/shirts/{letter.run_id}"
  message = smtp.Mail {
    sender: smtp.Mailbox { name: "Club Shirts", address: mailer.sender },
    to: [smtp.Mailbox { name: "", address }],
    subject: letter.subject,
    text: "{letter.text}\n\n{link}\n",
  }

  jobs.require_sent(mail.try_send_smtp(mailer.relay, job.idempotency_key, message))
}
