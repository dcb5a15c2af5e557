// The sizes that a shirt comes in, and how many are wanted of each.
import ./prices { Count }

pub type SizeName = Text
  where not it.is_blank() and it.char_count() <= 16, "Name a size in up to 16 characters."

pub type Sizes = List<SizeName>
  where 1 <= it.size <= 30 and are_distinct(it), "Choose from 1 to 30 different sizes."

pub fn are_distinct(names: [SizeName]) -> Bool {
  Set.of(names.map(name => name.trim().lower_ascii())).size == names.size
}

pub data Line { key size: SizeName, quantity: Count = 0 }

// How many of each size. Lines for a form or a table include the sizes that nobody wants.
pub type Lines = List<Line> where it.size <= 30

pub fn total(lines: Lines) -> Int { lines.sum(line => line.quantity) }

// Counts the `chosen` sizes, in the order that they're offered in.
pub fn tally(offered: Sizes, chosen: [SizeName]) -> Lines {
  offered.map(size => Line { size, quantity: chosen.count(it => it == size) })
}

// The opposite of `tally`, which gives a size for each shirt.
pub fn one_by_one(lines: Lines) -> List<SizeName> {
  lines.flat_map(line => List.filled(line.quantity, line.size))
}

// This stops a slip of the finger from dragging everyone's price down.
pub const max_per_order = 50

// Suggests sizes for the spares, in proportion to those that were `ordered`. Any that are left over
// go to the sizes that lost most by rounding down, one each.
pub fn spread(spares: Count, ordered: Lines) -> Lines {
  whole = max(1, total(ordered))
  suggested: Lines = ordered.map(line => Line { ..line, quantity: spares * line.quantity / whole })
  left_over = spares - total(suggested)
  next_up = ordered.sorted_by(line => -(spares * line.quantity % whole)).map(line => line.size)
  suggested.map(line => {
    gets_one = next_up.find(line.size) is some(rank) and rank < left_over
    Line { ..line, quantity: line.quantity + (if gets_one { 1 } else { 0 }) }
  })
}
