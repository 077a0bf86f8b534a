// What a wall may be called.
import unicode

pub const longest_name = 20

// One letter can have any number of accents, and a browser takes minutes to show a great many.
pub const most_name_bytes = 1000

// Characters are counted as they're seen, so an emoji or a letter with its accents is one.
pub type Name = Text
  where it.size <= most_name_bytes and 1 <= unicode.grapheme_count(it) <= longest_name

pub fn name_from(typed: Str) -> Name? { Name.of(unicode.trim(typed)) }
