import ../pipes/lettering

test "a name is trimmed, and then has 1 to 20 characters" {
  expect name_from("  Sea snake ") == "Sea snake" and name_from("\u{a0}x\u{3000}") == "x"
  expect name_from("") is none and name_from("   ") is none
  for character in ["a", "é", "e\u{301}", "🐳", "👩\u{200d}🚒"] {
    expect name_from(" {character.repeat(20)} ") == character.repeat(20)
    expect name_from(character.repeat(21)) is none
  }
}

test "whatever can be written in pipe can name its wall" (typed: Text) {
  for name in [typed, "e\u{301}\u{323}".repeat(12), "\u{301}" + "a".repeat(12), " Zoé "] {
    _ = lettering.write(name) catch _ { continue }
    expect name_from(name) is not none
  }
}
