// A drawing with its name, which is what's saved and what's sent.
import json { Json }
import unicode
import ../pipes/drawing { Drawing }

pub const longest_name = 20

// One letter can have any number of accents, and a browser takes minutes to show a great many.
pub const most_name_bytes = 1000

// Characters are counted as they're seen, so an emoji or a letter with its accents is one.
pub type Name = Text
  where it.size <= most_name_bytes and 1 <= unicode.grapheme_count(it) <= longest_name

pub data Wall { name: Name, drawing: Drawing }

// A wall may have been saved before there was a limit on its name's bytes.
type SavedName = Text where 1 <= unicode.grapheme_count(it) <= longest_name
data SavedWall { name: SavedName, drawing: Drawing }
SavedWall is Json { is_saved = true }

pub fn name_from(typed: Str) -> Name? { Name.of(unicode.trim(typed)) }

pub fn to_save(kept: Wall) -> Text {
  json.encode(SavedWall { name: kept.name, drawing: kept.drawing })
}

// A name that has too many bytes is cut short.
pub fn from_save(text: Str) -> Wall? {
  claim (result is none) == (json.try_decode<SavedWall>(text) is none)

  SavedWall { name, drawing } = try json.try_decode<SavedWall>(text)
  start = name.first_bytes(most_name_bytes)
  Wall { name: Name.of(name) else name_from(start) else start, drawing }
}
