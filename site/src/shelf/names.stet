// What a wall may be called.
import unicode

pub const longest_name = 20

// One letter can have any number of accents, and a browser takes minutes to show a great many.
pub const most_name_bytes = 1000

// Characters are counted as they're seen, so an emoji or a letter with its accents is one.
pub type Name = Text
  where it.size <= most_name_bytes and 1 <= unicode.grapheme_count(it) <= longest_name

pub fn name_from(typed: Str) -> Name? { Name.of(unicode.trim(typed)) }

pub type NameProblem = blank | too_many_characters | too_many_bytes

// The same name, for someone who has to be told why there isn't one.
pub fn checked_name(typed: Str) -> Name {
  claim if succeeds { name_from(typed) == result } else { name_from(typed) is none }

  if name_from(typed) is some(name) { return name }
  characters = unicode.grapheme_count(unicode.trim(typed))
  if characters == 0 { fail NameProblem.blank }
  if characters > longest_name { fail NameProblem.too_many_characters }
  fail NameProblem.too_many_bytes
}
