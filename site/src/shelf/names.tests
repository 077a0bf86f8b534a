import json
import test_tabs { css }
import ../hands {
  all_stored, bad_link_words, blank_tab, flow, open_card, open_tee, open_wall, press_offer,
  rename_card, saved, saved_wall, shelf_names, turn_hydrant, write_name,
}
import ../pipes/drawing { Drawing }
import ../pipes/lettering
import ./links { link_with }

test "a name is trimmed, and then has 1 to 20 characters" {
  expect name_from("  Sea snake ") == "Sea snake" and name_from("\u{a0}x\u{3000}") == "x"
  expect name_from("") is none and name_from("   ") is none
  for character in ["a", "é", "e\u{301}", "🐳", "👩\u{200d}🚒"] {
    expect name_from(" {character.repeat(20)} ") == character.repeat(20)
    expect name_from(character.repeat(21)) is none
  }
}

test "a name has at most 1,000 bytes once it's trimmed" {
  fullest = "é" + "\u{301}".repeat(499)
  expect name_from("  {fullest}  ") == fullest and name_from(fullest + "a") is none
}

test "a name that's refused says why, and its characters come before its bytes" {
  expect checked_name(" Sea snake ") == "Sea snake"
  expect checked_name(" \u{a0}") fails NameProblem.blank
  expect checked_name("a".repeat(each(21, 1001))) fails NameProblem.too_many_characters
  expect checked_name(accented(500)) fails NameProblem.too_many_bytes
}

test "whatever can be written in pipe can name its wall" (typed: Text) {
  for name in [typed, "e\u{301}\u{323}".repeat(12), "\u{301}" + "a".repeat(12), " Zoé "] {
    _ = lettering.write(name) catch _ { continue }
    expect name_from(name) is not none
  }
}

fn accented(accents: Int) -> Text { "a" + "\u{301}".repeat(accents) }

test "a link whose name is over 1,000 bytes is refused, and the shelf is as it was" with test_tabs {
  set_time_limit(120s)
  tab = open_wall()
  stored = all_stored(tab)
  tab.visit("/#" + link_with(accented(each(500, 200_000))))
  expect tab.is_visible(bad_link_words) and shelf_names(tab) == ["Splash*"]
  expect all_stored(tab) == stored
}

test "a link whose name is just under 1,000 bytes opens" with test_tabs {
  set_time_limit(120s)
  tab = open_wall()
  tab.visit("/#" + link_with(accented(499)))
  expect not tab.is_visible(bad_link_words) and shelf_names(tab) == [accented(499) + "*", "Splash"]
}

test "Rename refuses a name that's over 1,000 bytes, and takes twenty families" with test_tabs {
  set_time_limit(120s)
  tab = open_wall()
  families = "👨\u{200d}👩\u{200d}👧\u{200d}👦".repeat(20)
  rename_card(tab, 0, families)
  press_offer(tab, 0, "Rename")
  tab.type("What shall we call this wall?", accented(500))
  tab.click("Rename it")
  expect tab.texts(css("form .danger")) == [
    "That’s too long. A name can take up to 1,000 bytes, and each accent or emoji takes several.",
  ]
  expect saved_wall(tab).name == families
}

test "a written name that's over 1,000 bytes is plumbed on a wall with a numbered name"
    with test_tabs {
  set_time_limit(120s)
  tab = open_wall()
  write_name(tab, accented(500))
  expect flow(tab) == 35 and tab.is_visible("1 of 1") and shelf_names(tab) == ["Wall 1*", "Splash"]
  write_name(tab, "A")
  expect shelf_names(tab) == ["Wall 1*", "Splash"]
}

fn save_of(name: Str, drawing: Drawing) -> Text {
  `{"name":"` + name + `","drawing":` + json.encode(drawing) + "}"
}

test "a wall that was saved with a huge name opens under a shorter one" with test_tabs {
  set_time_limit(120s)
  tee = saved(open_tee())
  tab = blank_tab(browser: "another")
  tab.store(:local, "wall/2", save_of(accented(200_000), tee))
  tab.visit("/")
  expect shelf_names(tab) == [accented(499) + "*", "Splash"]
  open_card(tab, 1)
  open_card(tab, 0)
  expect flow(tab) == 75
  for _ in 0..2 { turn_hydrant(tab) }
  expect tab.stored(:local, "wall/2") == save_of(accented(499), tee)
}
