// A wall as the text that's kept in the browser.
import json { Json }
import unicode
import ../pipes/drawing { Drawing }
import ./names { Name, longest_name, most_name_bytes }
import ./shelf { Wall }

// A wall may have been saved before there was a limit on its name's bytes.
type SavedName = Text where 1 <= unicode.grapheme_count(it) <= longest_name
data SavedWall { name: SavedName, drawing: Drawing }
SavedWall is Json { is_saved = true }

pub fn write(kept: Wall) -> Text {
  json.encode(SavedWall { name: kept.name, drawing: kept.drawing })
}

pub fn read(text: Str) -> Wall? {
  claim (result is none) == (json.try_decode<SavedWall>(text) is none)

  SavedWall { name, drawing } = try json.try_decode<SavedWall>(text)
  Wall { name: Name.of(name) else cut_short(name), drawing }
}

// The cut may leave a space at the end, which a link wouldn't keep, so it's trimmed. Something is
// always left, since 20 characters of space can't fill that many bytes.
fn cut_short(name: SavedName) -> Name { unicode.trim(name.first_bytes(most_name_bytes)) }
