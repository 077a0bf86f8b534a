import ../pipes/lettering
import ../pipes/scribbles { scribbled }

test "a name is trimmed, and then has 1 to 20 characters" {
  expect name_from("  Sea snake ") == "Sea snake" and name_from("\u{a0}x\u{3000}") == "x"
  expect name_from("") is none and name_from("   ") is none
  for character in ["a", "é", "e\u{301}", "🐳", "👩\u{200d}🚒"] {
    expect name_from(" {character.repeat(20)} ") == character.repeat(20)
    expect name_from(character.repeat(21)) is none
  }
}

test "a name has at most 1,000 bytes once it's trimmed" {
  fullest = "é" + "\u{301}".repeat(499)
  expect name_from("  {fullest}  ") == fullest and name_from(fullest + "a") is none
}

// Each is a letter or an emoji, or a space, with this many accents.
data Character { base: Base, accents: u16 }

table Base | text: Str {
  letter   | "a"
  emoji    | "🐳"
  space    | " "
}

test "any wall that could be saved opens, with as much of its name as fits" (
  characters: List<Character>,
  seed: u32,
) {
  name = "A"
    + characters[..min(characters.size, 19)]
      .map(character => character.base.text + "\u{301}".repeat(character.accents % 600))
      .join("")
  drawing = scribbled(seed)
  opened = from_save(json.encode(SavedWall { name, drawing })) else panic("it can be read")
  expect opened.drawing == drawing and name.starts_with(opened.name)
  expect if name.size <= 1000 { opened.name == name } else { 975 <= opened.name.size <= 1000 }
  expect if name.size > 1000 { name_from(opened.name) == opened.name } else { true }
}

test "whatever can be written in pipe can name its wall" (typed: Text) {
  for name in [typed, "e\u{301}\u{323}".repeat(12), "\u{301}" + "a".repeat(12), " Zoé "] {
    _ = lettering.write(name) catch _ { continue }
    expect name_from(name) is not none
  }
}
