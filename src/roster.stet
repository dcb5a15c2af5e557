// What only a group order's organizer sees: who has ordered what, and the count by size.
import fields
import server/backend { Request, User }
import server/members { Members }
import ../share/sizes { SizeName }
import ./access
import ./account
import ./rules
import ./runs { ShownShirt }
import ./shares
import ./state { Order, Run, Shirt, State, database }
import ./valid { is_valid }

pub data Roster { buyers: List<Buyer>, by_size: List<SizeCount> }

// The amounts are in cents, and `share` includes `surcharges`.
pub data Buyer {
  key id: Text,
  name: Text,
  email: Text?,  // A guest has none.
  is_guest: Bool,
  is_disabled: Bool,
  shirts: List<ShownShirt>,
  share: Int,
  surcharges: Int,
  is_paid: Bool,
}

pub Buyer is fields.Fields

pub data SizeCount { key size: SizeName, ordered: Int, spares: Int }
pub SizeCount is fields.Fields

// A query that takes `db` can't read the accounts, which have the addresses.
export query get(user: User, request: Request, id: Text) -> Roster {
  accounts = database.members()
  database.read(request, db => shown_to(user, db, accounts, id))
}

pub fn shown_to(user: User, db: State, accounts: Members, id: Str) -> Roster {
  claim succeeds == (db.runs.row(id) is some(run) and access.manages(user, run))

  // The organizer collects the whole bill.
  claim if succeeds and db.runs.row(id) is some(run) and not result.buyers.is_empty() {
    result.buyers.sum(buyer => buyer.share)
      == run.bill() + db.orders_in(id).sum(order => {
        shares.surcharges_on(run, rules.anyones_shirts(db.shirts.row((id, order.buyer_id))))
      })
  }

  // Each buyer's share, and their surcharges, are worked out from their own shirts.
  claim if succeeds and db.runs.row(id) is some(run) {
    own = result.buyers.map(buyer => rules.anyones_shirts(db.shirts.row((id, buyer.id))))
    result.buyers.map(buyer => buyer.share) == shares.of_orders(run, db.orders_in(id), own)
      and result.buyers.map(buyer => buyer.surcharges)
        == own.map(its => shares.surcharges_on(run, its))
  }

  // Each size has the shirts that people chose in it.
  claim if succeeds {
    every row in result.by_size {
      row.ordered == db.orders_in(id).sum(order => {
        rules.anyones_shirts(db.shirts.row((id, order.buyer_id)))
          .count(shirt => shirt.size == row.size)
      })
    }
  }

  // The printer is asked for just as many shirts and spares as people are charged for.
  claim if succeeds and is_valid(db) {
    result.by_size.sum(row => row.ordered) == db.orders_in(id).sum(order => order.count)
  }

  claim if succeeds and db.runs.row(id) is some(run) and rules.has_offered_spares(run) {
    result.by_size.sum(row => row.spares) == run.spares.size
  }

  run = access.run_to_manage(db, user, id)
  orders = db.orders_in(id)
  shirts = access.shirts_by_order(db, user, id)
  chosen = sizes_of(shirts)
  prove if is_valid(db) {
    every at in 0..orders.size { shirts[at].size == orders[at].count }
  }

  prove if is_valid(db) { chosen.size == orders.sum(order => order.count) }
  prove if is_valid(db) {
    every size in chosen { run.details.sizes.has(size) }
  }

  Roster { buyers: buyers(db, accounts, run, orders, shirts), by_size: count_by_size(run, chosen) }
}

// `shirts` has each order's.
fn buyers(
  db: State,
  accounts: Members,
  run: Run,
  orders: [Order],
  shirts: [List<Shirt>],
) -> List<Buyer> {
  claim result.map(buyer => buyer.id) == orders.map(order => order.buyer_id)
  claim result.map(buyer => buyer.share) == shares.of_orders(run, orders, shirts)
  claim result.map(buyer => buyer.surcharges) == shirts.map(own => shares.surcharges_on(run, own))

  owed = shares.of_orders(run, orders, shirts)
  var listed = List<Buyer>()
  for at, order in orders {
    member = accounts.get(order.buyer_id)
    listed.push(Buyer {
      id: order.buyer_id,
      name: order.guest_name else account.name_of(db, order.buyer_id),
      email: member?.name,
      is_guest: order.guest_name is not none,
      is_disabled: member?.disabled == true,
      shirts: runs.shown_shirts(shirts[at]),
      share: owed[at],
      surcharges: shares.surcharges_on(run, shirts[at]),
      is_paid: order.is_paid,
    })
  }

  listed
}

fn sizes_of(shirts: [List<Shirt>]) -> List<SizeName> {
  claim result.size == shirts.sum(own => own.size)
  claim every size: SizeName {
    result.count(it => it == size) == shirts.sum(own => own.count(shirt => shirt.size == size))
  }

  claim every size in result {
    any own in shirts {
      any shirt in own { shirt.size == size }
    }
  }

  shirts.flat_map(own => own.map(shirt => shirt.size))
}

fn count_by_size(run: Run, chosen: [SizeName]) -> List<SizeCount> {
  claim if every size in chosen { run.details.sizes.has(size) } {
    result.sum(row => row.ordered) == chosen.size
  }

  claim if rules.has_offered_spares(run) { result.sum(row => row.spares) == run.spares.size }

  proof if every size in chosen { run.details.sizes.has(size) } {
    sizes.each_is_counted_once(run.details.sizes, chosen)
  }

  proof if rules.has_offered_spares(run) {
    sizes.each_is_counted_once(run.details.sizes, run.spares)
  }

  run.details.sizes.map(size => SizeCount {
    size,
    ordered: chosen.count(it => it == size),
    spares: run.spares.count(it => it == size),
  })
}
