import ../pipes/scribbles { scribbled }
import ./names { name_from }

// Each is a letter or an emoji, or a space, with this many accents.
data Character { base: Base, accents: u16 }

table Base | text: Str {
  letter   | "a"
  emoji    | "🐳"
  space    | " "
}

test "any wall that could be saved opens, with as much of its name as fits" (
  characters: List<Character>,
  seed: u32,
) {
  name = "A"
    + characters[..min(characters.size, 19)]
      .map(character => character.base.text + "\u{301}".repeat(character.accents % 600))
      .join("")
  drawing = scribbled(seed)
  opened = read(json.encode(SavedWall { name, drawing })) else panic("it can be read")
  expect opened.drawing == drawing and name.starts_with(opened.name)
  expect if name.size <= 1000 { opened.name == name } else { 975 <= opened.name.size <= 1000 }
  expect if name.size > 1000 { name_from(opened.name) == opened.name } else { true }
}

test "a huge saved name is trimmed once it's cut, even if it's only spaces and accents" {
  accents = "\u{301}".repeat(499)
  for (saved, kept) in [
    ("a{accents} b", "a{accents}"),
    (" ".repeat(20) + accents, "\u{301}".repeat(490)),
  ] {
    expect read(json.encode(SavedWall { name: saved, drawing: Drawing {} }))?.name == kept
  }
}
