import ../pipes/scribbles { scribbled }

// Each is a letter or an emoji, or a space, with this many accents.
data Character { base: Base, accents: u16 }

table Base | text: Str {
  letter   | "a"
  emoji    | "🐳"
  space    | " "
}

test "any wall that could be saved opens, with as much of its name as fits" (
  characters: List<Character>,
  seed: u32,
) {
  name = "A"
    + characters[..min(characters.size, 19)]
      .map(character => character.base.text + "\u{301}".repeat(character.accents % 600))
      .join("")
  drawing = scribbled(seed)
  opened = read(json.encode(SavedWall { name, drawing })) else panic("it can be read")
  expect opened.drawing == drawing and name.starts_with(opened.name)
  expect if name.size <= 1000 { opened.name == name } else { 975 <= opened.name.size <= 1000 }
  expect if name.size > 1000 { name_from(opened.name) == opened.name } else { true }
}
