// Splitting a bill. Every shirt that was ordered carries the same part of it, spares and setup
// included. The cents that are left over go on the first shirts, one each.
//
// Rounding each person's exact share would be as fair, but a lower bill could then move a cent
// from one person to another, so that someone paid more because of the spares.

// Returns each person's share in cents, given how many shirts each has ordered.
pub fn split(bill: Size, counts: [Size]) -> List<Int> {
  require counts.sum() <= 1 << 56
  claim result.size == counts.size
  claim if counts.sum() > 0 { result.sum() == bill }
  claim every at in 0..counts.size {
    result[at] == share(bill, counts.sum(), counts[..at].sum(), counts[at])
  }

  total = counts.sum()
  var shares = List<Int>(), ahead = 0
  for at, own in counts {
    invariant ahead == counts[..at].sum()
    invariant shares.sum() == share(bill, total, 0, ahead)

    shares.push(share(bill, total, ahead, own))
    ahead += own
  }

  shares
}

// The cost of `own` shirts out of `total`, when `ahead` others come before them.
fn share(bill: Size, total: Size, ahead: Size, own: Size) -> Int {
  // Each shirt is within a cent of an exactly equal part.
  claim if total > 0 { own * (bill / total) <= result <= own * (bill / total + 1) }

  if total == 0 { return 0 }
  own * (bill / total) + (bill % total - ahead).clamp(0, own)
}

pub fn has_rise(agreed: [Int], asked: [Int]) -> Bool {
  require agreed.size == asked.size
  claim result == any at in 0..agreed.size { asked[at] > agreed[at] }

  for at, cents in asked {
    if cents > agreed[at] { return true }
  }

  false
}

// A lower bill never raises a share, so nobody pays more because spares were bought.
pub proof fn lower_bill_hurts_nobody(lower: Size, higher: Size, counts: [Size], person: Size) {
  require lower <= higher and counts.sum() <= 1 << 56 and person < counts.size
  claim split(lower, counts)[person] <= split(higher, counts)[person]
}
