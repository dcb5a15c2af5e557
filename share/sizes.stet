// The sizes that a shirt comes in, and how many are wanted of each.
import ./prices { Count }

pub type SizeName = Text
  where not it.is_blank() and it.char_count() <= 16, "Name a size in up to 16 characters."

pub type Sizes = List<SizeName>
  where 1 <= it.size <= 30 and are_distinct(it), "Choose from 1 to 30 different sizes."

pub fn are_distinct(names: [SizeName]) -> Bool {
  claim if result { has_no_repeats(names) }

  keys = names.map(name => name.trim().lower_ascii())
  for at, key in keys {
    if keys[..at].has(key) { return false }
  }

  true
}

spec fn has_no_repeats(names: [SizeName]) -> Bool {
  every later in 0..names.size {
    every earlier in 0..later { names[earlier] != names[later] }
  }
}

// Counting by size leaves out no shirt, and counts none twice.
pub proof fn each_is_counted_once(offered: [SizeName], chosen: [SizeName]) {
  require has_no_repeats(offered) and every size in chosen { offered.has(size) }
  claim offered.sum(size => chosen.count(it => it == size)) == chosen.size

  if chosen.is_empty() { return }
  each_is_counted_once(offered, chosen[1..])
  at = offered.find(chosen[0]) else return
  sum_differs_at(
    offered,
    at,
    size => chosen.count(it => it == size),
    size => chosen[1..].count(it => it == size),
  )
}

pub data Line { key size: SizeName, quantity: Count = 0 }

// How many of each size. Lines for a form or a table include the sizes that nobody wants.
pub type Lines = List<Line> where it.size <= 30

pub fn total(lines: Lines) -> Int { lines.sum(line => line.quantity) }

// Counts the `chosen` sizes, in the order that they're offered in.
pub fn tally(offered: Sizes, chosen: [SizeName]) -> Lines {
  offered.map(size => Line { size, quantity: chosen.count(it => it == size) })
}

// The opposite of `tally`, which gives a size for each shirt.
pub fn one_by_one(lines: Lines) -> List<SizeName> {
  claim result.size == total(lines)
  claim every size in result {
    any line in lines { line.size == size and line.quantity > 0 }
  }

  lines.flat_map(line => List.filled(line.quantity, line.size))
}

// This stops a slip of the finger from dragging everyone's price down.
pub const max_per_order = 50
