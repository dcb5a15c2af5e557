// What only a group order's organizer sees: who has ordered what, and the count by size.
import fields
import server/backend { User }
import ../share/sizes { SizeName }
import ./access
import ./account
import ./runs { ShownShirt }
import ./state { State }

pub data Roster { buyers: List<Buyer>, by_size: List<SizeCount> }

// `share` is in cents.
pub data Buyer {
  key id: Text,
  name: Text,
  is_guest: Bool,
  shirts: List<ShownShirt>,
  share: Int,
  is_paid: Bool,
}

pub Buyer is fields.Fields

pub data SizeCount { key size: SizeName, ordered: Int, spares: Int }
pub SizeCount is fields.Fields

export query get(user: User, db: State, id: Text) -> Roster {
  run = access.run_to_manage(db, user, id)
  orders = db.orders_in(id)
  owed = run.shares(orders)
  var buyers = List<Buyer>()
  for at, order in orders {
    buyers.push(Buyer {
      id: order.buyer_id,
      name: order.guest_name else account.name_of(db, order.buyer_id),
      is_guest: order.guest_name is not none,
      shirts: runs.shown_shirts(access.shirts(db, user, id, order.buyer_id)),
      share: owed[at],
      is_paid: order.is_paid,
    })
  }

  all_shirts = buyers.flat_map(buyer => buyer.shirts)
  by_size = run.details.sizes.map(size => SizeCount {
    size,
    ordered: all_shirts.count(shirt => shirt.size == size),
    spares: run.spares.count(spare => spare == size),
  })

  Roster { buyers, by_size }
}
