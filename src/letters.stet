// The mail that tells members what has happened to their orders. It's queued in the change that
// it's about, so it outlasts a restart or a relay that's down.
import server/backend { Tx, User }
import ../share/prices { Money }
import ./access
import ./account
import ./outbox
import ./rules
import ./state { News, NewsLetter, Order, Run, State, TakeoverLetter }

// A share depends on its buyer's sizes, so it takes the organizer to work them all out.
pub fn tell_everyone(edit db: State, edit tx: Tx, organizer: User, run_id: Str, news: News) {
  // Each letter is given its own buyer's share, which has nobody else's surcharges.
  claim before queue(_, _, _, buyers_order, _, share) {
    is_share_of(old db, run_id, buyers_order, share)
  }

  run = db.runs.get(run_id) else return
  orders = db.orders_in(run_id)
  owed = run.shares(orders, access.shirts_by_order(db, organizer, run_id))
  for at, order in orders { queue(edit db, edit tx, run, order, news, owed[at]) }
}

spec fn is_share_of(db: State, run_id: Str, order: Order, share: Int) -> Bool {
  orders = db.orders_in(run_id)
  shirts = orders.map(it => rules.anyones_shirts(db.shirts.row((run_id, it.buyer_id))))
  db.runs.row(run_id) is some(run)
    and if run.shares(orders, shirts) returns owed {
      any at in 0..orders.size { identical(orders[at], order) and share == owed[at] }
    }
}

pub fn tell_removed(edit db: State, edit tx: Tx, run: Run, order: Order) {
  queue(edit db, edit tx, run, order, :removed, 0)
}

// `run` has its new `organizer`, and no note on how to pay.
pub fn tell_of_takeover(
  edit db: State,
  edit tx: Tx,
  organizer: User,
  run_id: Str,
  run: Run,
  former_id: Str,
) {
  rewrite_waiting(edit db, edit tx, organizer, run_id, run)

  if tx.members.get(former_id) is not none {
    letter = takeover_letter(db, run_id, run, former_id, former_id)
    outbox.add_takeover(edit db, edit tx, run_id, former_id, letter)
  }

  for order in db.orders_in(run_id) {
    if order.buyer_id != former_id and gets_letters(tx, run, order) {
      letter = takeover_letter(db, run_id, run, former_id, order.buyer_id)
      outbox.add_takeover(edit db, edit tx, run_id, order.buyer_id, letter)
    }
  }
}

// Takes back each waiting letter that says how to pay, and writes it afresh if it's still due.
fn rewrite_waiting(edit db: State, edit tx: Tx, organizer: User, run_id: Str, run: Run) {
  var recalled = Set<Text>()
  for key in db.unsent.all().under(run_id).keys() {
    if db.unsent.get(key)?.news is some(letter) and says_how_to_pay(letter.news) {
      outbox.set_news(edit db, edit tx, run_id, key.1, none)
      recalled.add(key.1)
    }
  }

  if run.stage is :open { return }
  news: News = if run.stage is :arrived { :arrived } else { :closed }
  orders = db.orders_in(run_id)
  owed = run.shares(orders, access.shirts_by_order(db, organizer, run_id))
  for at, order in orders {
    if recalled.has(order.buyer_id) { queue(edit db, edit tx, run, order, news, owed[at]) }
  }
}

// For a member who has just been enabled. A reopening replaces any letter that has their share, so
// that's still right.
pub fn send_missed(edit db: State, edit tx: Tx, member_id: Str) {
  for key in db.unsent.all().keys().filter(key => key.1 == member_id) {
    (found, order) = (db.runs.get(key.0), db.orders.get(key))
    organizer = account.name_of(db, found?.organizer_id else "")
    outbox.resume(edit db, edit tx, key.0, member_id, unsent => {
      for edit letter in unsent.takeovers {
        letter.warning = warning_for(order, letter.had_closed, organizer)
      }

      if edit unsent.news is some(letter) and says_how_to_pay(letter.news) and found is some(run) {
        letter = write(run, order?.is_paid == true, letter.news, letter.share)
      }
    })
  }
}

pub fn says_how_to_pay(news: News) -> Bool { news is :closed | :arrived | :new_payment_note }

fn takeover_letter(db: State, run_id: Str, run: Run, former_id: Str, to_id: Str) -> TakeoverLetter {
  (organizer, former) = (account.name_of(db, run.organizer_id), account.name_of(db, former_id))
  title = run.details.design.title
  TakeoverLetter {
    announcement: "{organizer} has taken over {title} from {former}, and can now see everyone's sizes.",
    warning: warning_for(db.orders.get((run_id, to_id)), has_closed(run), organizer),
    had_closed: has_closed(run),
    is_to_former: to_id == former_id,
  }
}

// After a reopening, buyers still have the letter from the closing before it.
pub fn has_closed(run: Run) -> Bool { run.stage is not :open or run.reopenings > 0 }

fn warning_for(order: Order?, had_closed: Bool, organizer: Str) -> Text {
  if not had_closed or order?.is_paid != false { return "" }
  "\n\nDon't use the earlier instructions on how to pay. Ask {organizer} before you pay."
}

// A guest has no address, and the organizer knows already.
fn gets_letters(tx: Tx, run: Run, order: Order) -> Bool {
  tx.members.get(order.buyer_id) is not none and order.buyer_id != run.organizer_id
}

fn queue(edit db: State, edit tx: Tx, run: Run, order: Order, news: News, share: Int) {
  if not gets_letters(tx, run, order) { return }
  letter = write(run, order.is_paid, news, share)
  outbox.set_news(edit db, edit tx, order.run_id, order.buyer_id, letter)
}

pub fn write(run: Run, is_paid: Bool, news: News, share: Int?) -> NewsLetter {
  NewsLetter { news, share, text: text_for(run, is_paid, news, share) }
}

fn text_for(run: Run, is_paid: Bool, news: News, share: Int?) -> Text {
  title = run.details.design.title
  amount: Text = if share is some(cents) {
    "{Money.units(cents)} {run.details.quote.currency.code}"
  } else {
    "on the group order's page"
  }

  payment: Text = if is_paid {
    "You've paid. Thank you."
  } else {
    "Your share is {amount}. {run.details.payment_note}"
  }

  match news {
    :repriced => "The printer's prices for {title} have changed. Please look over your order."
    :reopened => "The order for {title} has reopened. Your share may change, so don't pay yet."
    :removed => "The organizer has removed your order of {title}."

    // Each of these says all that's left to do, since it may take another's place.
    :closed | :arrived | :new_payment_note => if run.stage is :arrived {
      "Your order of {title} is ready to collect. {run.pickup_note}\n\n{payment}"
    } else {
      "The order for {title} has closed.\n\n{payment}"
    }
  }
}
