// What's true of all the saved rows at once. A new server starts out like this, and rule_list.stet
// proves that every change keeps it so.
import ./rules { anyones_shirts }
import ./state { State }

pub spec fn is_valid(db: State) -> Bool {
  orders_match_shirts(db) and sizes_are_offered(db) and open_runs_have_no_ticks(db)
}

pub proof fn new_state_is_valid() { claim is_valid(State {}) }

// The bill goes by each order's count, and the printer by its shirts, so those have to agree.
pub spec fn orders_match_shirts(db: State) -> Bool {
  every key: (Text, Text) {
    if db.orders.row(key) is some(order) {
      order.run_id == key.0
        and order.buyer_id == key.1
        and db.shirts.row(key)?.owner == key.1
        and anyones_shirts(db.shirts.row(key)).size == order.count
    } else {
      db.shirts.row(key) is none
    }
  }
}

// Every shirt is in a group order that exists, and in one of its sizes.
pub spec fn sizes_are_offered(db: State) -> Bool {
  every key: (Text, Text) {
    every shirt in anyones_shirts(db.shirts.row(key)) {
      db.runs.row(key.0) is some(run) and run.details.sizes.has(shirt.size)
    }
  }
}

pub spec fn open_runs_have_no_ticks(db: State) -> Bool {
  every key: (Text, Text) {
    if db.runs.row(key.0)?.stage == :open {
      db.orders.row(key)?.is_paid != true
        and every shirt in anyones_shirts(db.shirts.row(key)) { not shirt.is_collected }
    }
  }
}
