// What each buyer owes. Every shirt that was ordered carries the same part of the bill, spares and
// setup included, and its buyer also pays its surcharge.
import ./rules
import ./state { Order, Run, Shirt }

// Each order's part of `Run.bill`, in cents.
pub fn parts_of_bill(run: Run, orders: [Order]) -> List<Int> {
  claim result.size == orders.size
  claim if not orders.is_empty() {
    result.sum() == run.details.quote.bill(run.count + run.spares.size)
  }

  // Each shirt costs an equal part of the bill, rounded down or up to a cent.
  spec ordered = orders.sum(order => order.count)
  claim every at in 0..orders.size {
    own = orders[at].count
    own * (run.bill() / ordered) <= result[at] <= own * run.bill().ceil_div(ordered)
  }

  // This lets other proofs compare the parts of two bills.
  claim result == split(run.bill(), counts_of(orders))

  split(run.bill(), counts_of(orders))
}

pub fn surcharges_on(run: Run, shirts: [Shirt]) -> Int {
  shirts.sum(shirt => run.details.quote.surcharge(shirt.size))
}

// What each of the run's `orders` owes, in cents. `shirts` has each order's.
pub fn of_orders(run: Run, orders: [Order], shirts: [List<Shirt>]) -> List<Int> {
  require shirts.size == orders.size
  claim result.size == orders.size

  // Each buyer pays the surcharges on their own shirts, and none of anyone else's.
  claim every at in 0..orders.size {
    result[at]
      == parts_of_bill(run, orders)[at]
        + shirts[at].sum(shirt => run.details.quote.surcharge(shirt.size))
  }

  // Together they pay the whole bill.
  claim if not orders.is_empty() {
    result.sum() == run.bill() + shirts.sum(own => surcharges_on(run, own))
  }

  var owed = List<Int>()
  for at, part in parts_of_bill(run, orders) { owed.push(part + surcharges_on(run, shirts[at])) }
  owed
}

pub fn counts_of(orders: [Order]) -> List<Size> { orders.map(order => Size(order.count)) }

// Nobody pays more because spares were bought. `State.invariants` sees to the first `require`.
pub proof fn spares_hurt_nobody(run: Run, orders: [Order], shirts: [List<Shirt>], person: Size) {
  require rules.has_fair_spares(run) and counts_of(orders).sum() == run.count
  require person < orders.size and shirts.size == orders.size

  spec unpadded = Run { ..run, spares: [] }
  claim if of_orders(run, orders, shirts) returns owed
      and of_orders(unpadded, orders, shirts) returns plain {
    owed[person] <= plain[person]
  }

  plain_bill = run.details.quote.bill(run.count)
  lower_bill_hurts_nobody(run.bill(), plain_bill, counts_of(orders), person)
}

// ## Splitting a bill
//
// The cents that are left over go on the first shirts, one each. Rounding each person's exact share
// would be as fair, but a lower bill could then move a cent from one person to another, so that
// someone paid more because of the spares.

// Returns each person's share in cents, given how many shirts each has ordered.
pub fn split(bill: Size, counts: [Size]) -> List<Int> {
  require counts.sum() <= 1 << 56
  claim result.size == counts.size
  claim if counts.sum() > 0 { result.sum() == bill }
  claim every at in 0..counts.size {
    result[at] == share(bill, counts.sum(), counts[..at].sum(), counts[at])
  }

  total = counts.sum()
  var shares = List<Int>(), ahead = 0
  for at, own in counts {
    invariant ahead == counts[..at].sum()
    invariant shares.sum() == share(bill, total, 0, ahead)

    shares.push(share(bill, total, ahead, own))
    ahead += own
  }

  shares
}

// The cost of `own` shirts out of `total`, when `ahead` others come before them.
fn share(bill: Size, total: Size, ahead: Size, own: Size) -> Int {
  // Each shirt is within a cent of an exactly equal part.
  claim if total > 0 { own * (bill / total) <= result <= own * (bill / total + 1) }

  if total == 0 { return 0 }
  own * (bill / total) + (bill % total - ahead).clamp(0, own)
}

pub fn has_rise(agreed: [Int], asked: [Int]) -> Bool {
  require agreed.size == asked.size
  claim result == any at in 0..agreed.size { asked[at] > agreed[at] }

  for at, cents in asked {
    if cents > agreed[at] { return true }
  }

  false
}

// A lower bill never raises a share, so nobody pays more because spares were bought.
pub proof fn lower_bill_hurts_nobody(lower: Size, higher: Size, counts: [Size], person: Size) {
  require lower <= higher and counts.sum() <= 1 << 56 and person < counts.size
  claim split(lower, counts)[person] <= split(higher, counts)[person]
}
