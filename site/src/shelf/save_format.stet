// A wall as the text that's kept in the browser.
import json { Json }
import unicode
import ../pipes/drawing { Drawing }
import ./names { Name, longest_name, most_name_bytes, name_from }
import ./shelf { Wall }

// A wall may have been saved before there was a limit on its name's bytes.
type SavedName = Text where 1 <= unicode.grapheme_count(it) <= longest_name
data SavedWall { name: SavedName, drawing: Drawing }
SavedWall is Json { is_saved = true }

pub fn write(kept: Wall) -> Text {
  json.encode(SavedWall { name: kept.name, drawing: kept.drawing })
}

// A name that has too many bytes is cut short.
pub fn read(text: Str) -> Wall? {
  claim (result is none) == (json.try_decode<SavedWall>(text) is none)

  SavedWall { name, drawing } = try json.try_decode<SavedWall>(text)
  start = name.first_bytes(most_name_bytes)
  Wall { name: Name.of(name) else name_from(start) else start, drawing }
}
