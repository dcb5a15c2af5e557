// The sizes that a shirt comes in.
import unicode

pub type SizeName = Text
  where not it.is_blank() and it.char_count() <= 16, "Name a size in up to 16 characters."

pub type Sizes = List<SizeName>
  where 1 <= it.size <= 30 and are_distinct(it), "Choose from 1 to 30 different sizes."

pub fn are_distinct(names: [SizeName]) -> Bool {
  Set.of(names.map(name => unicode.name_key(name))).size == names.size
}
