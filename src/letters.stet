// Decides who is mailed about a group order, and when. A letter is queued in the change that it's
// about, so it outlasts a restart or a relay that's down.
import server/backend { Tx, User }
import ./access
import ./account
import ./outbox
import ./rules
import ./shares
import ./state { News, Order, Run, State, TakeoverLetter }
import ./wording { says_how_to_pay }

// ## News

// A share depends on its buyer's sizes, so it takes the organizer to work them all out. If `among`
// is given, only the buyers with those ids are told.
pub fn tell_everyone(
  edit db: State,
  edit tx: Tx,
  organizer: User,
  run_id: Str,
  news: News,
  among: Set<Text>? = none,
) {
  // Each letter is given its own buyer's share, which has nobody else's surcharges.
  claim before queue(_, _, _, buyers_order, _, share) {
    is_share_of(old db, run_id, buyers_order, share)
  }

  run = db.runs.get(run_id) else return
  orders = db.orders_in(run_id)
  owed = shares.of_orders(run, orders, access.shirts_by_order(db, organizer, run_id))
  for at, order in orders {
    if among is some(ids) and not ids.has(order.buyer_id) { continue }
    queue(edit db, edit tx, run, order, news, owed[at])
  }
}

spec fn is_share_of(db: State, run_id: Str, order: Order, share: Int) -> Bool {
  orders = db.orders_in(run_id)
  shirts = orders.map(it => rules.anyones_shirts(db.shirts.row((run_id, it.buyer_id))))
  db.runs.row(run_id) is some(run)
    and if shares.of_orders(run, orders, shirts) returns owed {
      any at in 0..orders.size { identical(orders[at], order) and share == owed[at] }
    }
}

pub fn tell_removed(edit db: State, edit tx: Tx, run: Run, order: Order) {
  queue(edit db, edit tx, run, order, :removed, 0)
}

// A guest has no address, and the organizer knows already.
fn gets_letters(tx: Tx, run: Run, order: Order) -> Bool {
  tx.members.get(order.buyer_id) is not none and order.buyer_id != run.organizer_id
}

fn queue(edit db: State, edit tx: Tx, run: Run, order: Order, news: News, share: Int) {
  if not gets_letters(tx, run, order) { return }
  letter = wording.news_letter(run, order.is_paid, news, share)
  outbox.set_news(edit db, edit tx, order.run_id, order.buyer_id, letter)
}

// ## Takeovers

// `run` has its new `organizer`, and no note on how to pay.
pub fn tell_of_takeover(
  edit db: State,
  edit tx: Tx,
  organizer: User,
  run_id: Str,
  run: Run,
  former_id: Str,
) {
  // No waiting letter may give the old note, so those buyers are told afresh how things stand.
  recalled = outbox.recall_news(edit db, edit tx, run_id, says_how_to_pay)
  if run.stage is not :open {
    news: News = if run.stage is :arrived { :arrived } else { :closed }
    tell_everyone(edit db, edit tx, organizer, run_id, news, among: recalled)
  }

  if tx.members.get(former_id) is not none {
    letter = takeover_letter(db, run_id, run, former_id, former_id)
    outbox.add_takeover(edit db, edit tx, run_id, former_id, letter)
  }

  for order in db.orders_in(run_id) {
    if order.buyer_id != former_id and gets_letters(tx, run, order) {
      letter = takeover_letter(db, run_id, run, former_id, order.buyer_id)
      outbox.add_takeover(edit db, edit tx, run_id, order.buyer_id, letter)
    }
  }
}

fn takeover_letter(db: State, run_id: Str, run: Run, former_id: Str, to_id: Str) -> TakeoverLetter {
  (organizer, former) = (account.name_of(db, run.organizer_id), account.name_of(db, former_id))
  TakeoverLetter {
    announcement: wording.takeover_announcement(run, organizer, former),
    warning: wording.takeover_warning(db.orders.get((run_id, to_id)), has_closed(run), organizer),
    had_closed: has_closed(run),
    is_to_former: to_id == former_id,
  }
}

// After a reopening, buyers still have the letter from the closing before it.
pub fn has_closed(run: Run) -> Bool { run.stage is not :open or run.reopenings > 0 }

// ## Enabling a member

// Whoever enables them can't read their sizes, so unlike a takeover, this can't work out their
// share again. It keeps the one in the letter, which a reopening would have replaced.
pub fn send_missed(edit db: State, edit tx: Tx, member_id: Str) {
  for run_id in outbox.runs_waiting_for(db, member_id) {
    (found, order) = (db.runs.get(run_id), db.orders.get((run_id, member_id)))
    organizer = account.name_of(db, found?.organizer_id else "")
    outbox.resume(edit db, edit tx, run_id, member_id, unsent => {
      for edit letter in unsent.takeovers {
        letter.warning = wording.takeover_warning(order, letter.had_closed, organizer)
      }

      if edit unsent.news is some(letter) and says_how_to_pay(letter.news) and found is some(run) {
        letter = wording.news_letter(run, order?.is_paid == true, letter.news, letter.share)
      }
    })
  }
}
