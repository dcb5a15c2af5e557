// The spares come only in sizes that have no surcharge. That decides which shirts can be swapped
// for one, and which sizes are suggested.
import ./prices { Count, Quote }
import ./sizes { Line, Lines, total }

// Returns why a shirt of this size can't be swapped for a spare, or none if it can. Spares have no
// surcharge, so its buyer's share would fall after the closing, and nobody would pay the
// difference.
pub fn swap_refusal(size: Str, quote: Quote) -> Text? {
  if quote.surcharge(size) == 0 { return none }
  "{size} has a surcharge, so it can't be swapped. That would change its buyer's share."
}

// If none of the sizes without a surcharge was ordered, the spares all get the first of those.
pub fn suggest(spares: Count, ordered: Lines, quote: Quote) -> Lines {
  spec plain = ordered.filter(line => quote.surcharge(line.size) == 0)
  claim every line in result { quote.surcharge(line.size) == 0 }
  claim if not plain.is_empty() { total(result) == spares }
  claim if total(plain) > 0 { result == spread(spares, plain) }
  claim if total(plain) == 0 and not plain.is_empty() {
    result[0] == Line { size: plain[0].size, quantity: spares }
  }

  var choices: Lines = ordered.filter(line => quote.surcharge(line.size) == 0)
  if total(choices) > 0 { return spread(spares, choices) }
  if not choices.is_empty() { choices[0].quantity = spares }
  choices
}

// Gives sizes to the spares, in proportion to those that were `ordered`. Any that are left over
// go to the sizes that lost most by rounding down, one each.
pub fn spread(spares: Count, ordered: Lines) -> Lines {
  claim never panics
  claim result.size == ordered.size
  claim every at in 0..ordered.size { result[at].size == ordered[at].size }

  // Every spare gets a size, and it's one that someone has ordered.
  claim if total(ordered) > 0 { total(result) == spares }
  claim every at in 0..ordered.size {
    if ordered[at].quantity == 0 { result[at].quantity == 0 }
  }

  // Each size is less than one shirt away from its exact part.
  claim every at in 0..ordered.size {
    gap = spares * ordered[at].quantity - total(ordered) * result[at].quantity
    if total(ordered) > 0 { -total(ordered) < gap < total(ordered) }
  }

  whole = total(ordered)
  if whole == 0 { return ordered }
  var suggested: Lines =
    ordered.map(line => Line { ..line, quantity: spares * line.quantity / whole })
  var losses = ordered.map(line => spares * line.quantity % whole)
  proof losses_add_up(spares, whole, ordered, suggested, losses)
  for given in total(suggested)..spares {
    invariant total(suggested) == given
    invariant suggested.size == ordered.size and losses.size == ordered.size
    invariant losses.sum() == whole * (spares - given)
    invariant every at in 0..ordered.size {
      suggested[at].size == ordered[at].size
        and losses[at] == spares * ordered[at].quantity - whole * suggested[at].quantity
        and -whole < losses[at] < whole
    }

    neediest = position_of_largest(losses)
    prove losses[neediest] > 0
    suggested[neediest].quantity += 1
    losses[neediest] -= whole
  }

  suggested
}

// Together, the sizes lose just what's left over.
proof fn losses_add_up(spares: Int, whole: Int, ordered: [Line], given: [Line], losses: [Int]) {
  require given.size == ordered.size and losses.size == ordered.size
  require every at in 0..ordered.size {
    losses[at] == spares * ordered[at].quantity - whole * given[at].quantity
  }

  claim losses.sum()
    == spares * ordered.sum(line => line.quantity) - whole * given.sum(line => line.quantity)

  if ordered.size > 0 {
    losses_add_up(spares, whole, ordered[1..], given[1..], losses[1..])
  }
}

// The first, if several tie.
fn position_of_largest(numbers: [Int]) -> Size {
  require not numbers.is_empty()
  claim result < numbers.size and every number in numbers { number <= numbers[result] }

  var largest: Size = 0
  for at, number in numbers {
    if number > numbers[largest] { largest = at }
  }

  largest
}
