// What every member sees of the group orders: each design, its prices, the overall count, and their
// own order.
import fields
import server/backend { Now, User }
import ../share/details { Details, Note }
import ../share/prices { Count }
import ../share/sizes { SizeName }
import ./access
import ./account
import ./shares
import ./state { Order, Run, Shirt, Stage, State }

pub data ShownRun {
  key id: Text,
  organizer: Text,
  is_mine: Bool,
  details: Details,
  artwork_version: Text?,
  count: Count,
  stage: Stage,
  spares: Count,  // How many were bought. Their sizes would hint at other people's.
  reopenings: Int,
  pickup_note: Note,
  is_taking_orders: Bool,
  my_order: MyOrder?,
}

// The amounts are in cents. `best_share` is what the share would be with the suggested spares, and
// both include the `surcharges`.
pub data MyOrder {
  shirts: List<ShownShirt>,
  share: Int,
  best_share: Int,
  surcharges: Int,
  is_paid: Bool,
}

pub data ShownShirt { size: SizeName, is_collected: Bool }
pub ShownShirt is fields.Fields

pub fn shown_shirts(shirts: [Shirt]) -> List<ShownShirt> {
  shirts.map(shirt => ShownShirt { size: shirt.size, is_collected: shirt.is_collected })
}

export query list(user: User, now: Now, db: State) -> List<ShownRun> {
  // It shows every group order, and no more of each than its own screen does.
  spec ids = db.runs.entries().map(entry => entry.0).reversed()
  claim succeeds and result.size == ids.size
  claim succeeds and every at in 0..ids.size { identical(result[at], one(user, now, db, ids[at])) }

  access.run_ids(db, user).map(id => one(user, now, db, id))
}

export query one(user: User, now: Now, db: State, id: Text) -> ShownRun {
  run = access.run(db, user, id)
  shows_notes = access.may_read_notes(db, user, id, run)
  ShownRun {
    id,
    organizer: account.name_of(db, run.organizer_id),
    is_mine: access.manages(user, run),
    details: if shows_notes { run.details } else { Details { ..run.details, payment_note: "" } },
    artwork_version: run.artwork?.version,
    count: run.count,
    stage: run.stage,
    spares: run.spares.size,
    reopenings: run.reopenings,
    pickup_note: if shows_notes { run.pickup_note } else { "" },
    is_taking_orders: access.order_refusal(run, now) is none,
    my_order: my_order(run, db.orders_in(id), user.id, access.shirts(db, user, id, user.id)),
  }
}

fn my_order(run: Run, orders: [Order], buyer_id: Str, shirts: [Shirt]) -> MyOrder? {
  // A buyer is shown their own share and payment, and nobody else's.
  claim (result is none) == every order in orders { order.buyer_id != buyer_id }
  claim if result is some(mine) {
    any at in 0..orders.size {
      orders[at].buyer_id == buyer_id
        and mine.share == shares.parts_of_bill(run, orders)[at] + mine.surcharges
        and mine.surcharges == shares.surcharges_on(run, shirts)
        and mine.is_paid == orders[at].is_paid
    }
  }

  // The suggested spares never raise it.
  claim if result is some(mine) { mine.best_share <= mine.share }

  at = try orders.find_where(order => order.buyer_id == buyer_id)
  (quote, counts) = (run.details.quote, shares.counts_of(orders))
  best_bill = quote.bill(run.count + quote.best_spares(run.count))
  (parts, at_best) = (shares.parts_of_bill(run, orders), shares.split(best_bill, counts))
  proof shares.lower_bill_hurts_nobody(best_bill, run.bill(), counts, at)
  surcharges = shares.surcharges_on(run, shirts)
  MyOrder {
    shirts: shown_shirts(shirts),
    share: parts[at] + surcharges,
    best_share: at_best[at] + surcharges,
    surcharges,
    is_paid: orders[at].is_paid,
  }
}
