// The sizes that a shirt comes in, and how many are wanted of each.
import ./prices { Count, Quote, max_count }

pub type SizeName = Text
  where not it.is_blank() and it.char_count() <= 16, "Name a size in up to 16 characters."

pub type Sizes = List<SizeName>
  where 1 <= it.size <= 30 and are_distinct(it), "Choose from 1 to 30 different sizes."

pub fn are_distinct(names: [SizeName]) -> Bool {
  claim if result { has_no_repeats(names) }

  keys = names.map(name => name.trim().lower_ascii())
  for at, key in keys {
    if keys[..at].has(key) { return false }
  }

  true
}

spec fn has_no_repeats(names: [SizeName]) -> Bool {
  every later in 0..names.size {
    every earlier in 0..later { names[earlier] != names[later] }
  }
}

// Counting by size leaves out no shirt, and counts none twice.
pub proof fn each_is_counted_once(offered: [SizeName], chosen: [SizeName]) {
  require has_no_repeats(offered) and every size in chosen { offered.has(size) }
  claim offered.sum(size => chosen.count(it => it == size)) == chosen.size

  if chosen.is_empty() { return }
  each_is_counted_once(offered, chosen[1..])
  at = offered.find(chosen[0]) else return
  sum_differs_at(
    offered,
    at,
    size => chosen.count(it => it == size),
    size => chosen[1..].count(it => it == size),
  )
}

pub data Line { key size: SizeName, quantity: Count = 0 }

// How many of each size. Lines for a form or a table include the sizes that nobody wants.
pub type Lines = List<Line> where it.size <= 30

pub fn total(lines: Lines) -> Int { lines.sum(line => line.quantity) }

// In cents.
pub fn surcharges_on(lines: [Line], quote: Quote) -> Int {
  lines.sum(line => line.quantity * quote.surcharge(line.size))
}

// Counts the `chosen` sizes, in the order that they're offered in.
pub fn tally(offered: Sizes, chosen: [SizeName]) -> Lines {
  offered.map(size => Line { size, quantity: chosen.count(it => it == size) })
}

// The opposite of `tally`, which gives a size for each shirt.
pub fn one_by_one(lines: Lines) -> List<SizeName> {
  claim result.size == total(lines)
  claim every size in result {
    any line in lines { line.size == size and line.quantity > 0 }
  }

  lines.flat_map(line => List.filled(line.quantity, line.size))
}

// This stops a slip of the finger from dragging everyone's price down.
pub const max_per_order = 50

// About what the `wanted` shirts would cost beside `others`, in cents and without spares. Who gets
// the leftover cents depends on orders that a member can't see.
pub fn estimate(wanted: Lines, others: Count, quote: Quote) -> Int? {
  spec shirts = total(wanted)
  claim (result is not none) == (1 <= shirts <= max_per_order and others + shirts <= max_count)

  // `Run.parts` has the same bounds, so this is out by no more than a cent a shirt.
  claim if result is some(cents) {
    (bill, all) = (quote.bill(others + shirts), others + shirts)
    shirts * (bill / all) <= cents - surcharges_on(wanted, quote) <= shirts * bill.ceil_div(all)
  }

  own = total(wanted)
  if own == 0 or own > max_per_order { return none }
  count = try Count.of(others + own)
  (quote.bill(count) * own + count / 2) / count + surcharges_on(wanted, quote)
}

// Suggests sizes for the spares, which come only in those with no surcharge. If none of those was
// ordered, they all get the first.
pub fn for_spares(spares: Count, ordered: Lines, quote: Quote) -> Lines {
  spec plain = ordered.filter(line => quote.surcharge(line.size) == 0)
  claim every line in result { quote.surcharge(line.size) == 0 }
  claim if not plain.is_empty() { total(result) == spares }
  claim if total(plain) > 0 { result == spread(spares, plain) }
  claim if total(plain) == 0 and not plain.is_empty() {
    result[0] == Line { size: plain[0].size, quantity: spares }
  }

  var choices: Lines = ordered.filter(line => quote.surcharge(line.size) == 0)
  if total(choices) > 0 { return spread(spares, choices) }
  if not choices.is_empty() { choices[0].quantity = spares }
  choices
}

// Returns why a shirt of this size can't be swapped for a spare, or none if it can. Spares have no
// surcharge, so its buyer's share would fall after the closing, and nobody would pay the
// difference.
pub fn swap_refusal(size: Str, quote: Quote) -> Text? {
  if quote.surcharge(size) == 0 { return none }
  "{size} has a surcharge, so it can't be swapped. That would change its buyer's share."
}

// Gives sizes to the spares, in proportion to those that were `ordered`. Any that are left over
// go to the sizes that lost most by rounding down, one each.
pub fn spread(spares: Count, ordered: Lines) -> Lines {
  claim never panics
  claim result.size == ordered.size
  claim every at in 0..ordered.size { result[at].size == ordered[at].size }

  // Every spare gets a size, and it's one that someone has ordered.
  claim if total(ordered) > 0 { total(result) == spares }
  claim every at in 0..ordered.size {
    if ordered[at].quantity == 0 { result[at].quantity == 0 }
  }

  // Each size is less than one shirt away from its exact part.
  claim every at in 0..ordered.size {
    gap = spares * ordered[at].quantity - total(ordered) * result[at].quantity
    if total(ordered) > 0 { -total(ordered) < gap < total(ordered) }
  }

  whole = total(ordered)
  if whole == 0 { return ordered }
  var suggested: Lines =
    ordered.map(line => Line { ..line, quantity: spares * line.quantity / whole })
  var losses = ordered.map(line => spares * line.quantity % whole)
  proof losses_add_up(spares, whole, ordered, suggested, losses)
  for given in total(suggested)..spares {
    invariant total(suggested) == given
    invariant suggested.size == ordered.size and losses.size == ordered.size
    invariant losses.sum() == whole * (spares - given)
    invariant every at in 0..ordered.size {
      suggested[at].size == ordered[at].size
        and losses[at] == spares * ordered[at].quantity - whole * suggested[at].quantity
        and -whole < losses[at] < whole
    }

    neediest = position_of_largest(losses)
    prove losses[neediest] > 0
    suggested[neediest].quantity += 1
    losses[neediest] -= whole
  }

  suggested
}

// Together, the sizes lose just what's left over.
proof fn losses_add_up(spares: Int, whole: Int, ordered: [Line], given: [Line], losses: [Int]) {
  require given.size == ordered.size and losses.size == ordered.size
  require every at in 0..ordered.size {
    losses[at] == spares * ordered[at].quantity - whole * given[at].quantity
  }

  claim losses.sum()
    == spares * ordered.sum(line => line.quantity) - whole * given.sum(line => line.quantity)

  if ordered.size > 0 {
    losses_add_up(spares, whole, ordered[1..], given[1..], losses[1..])
  }
}

// The first, if several tie.
fn position_of_largest(numbers: [Int]) -> Size {
  require not numbers.is_empty()
  claim result < numbers.size and every number in numbers { number <= numbers[result] }

  var largest: Size = 0
  for at, number in numbers {
    if number > numbers[largest] { largest = at }
  }

  largest
}
