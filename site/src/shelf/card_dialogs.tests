import test_tabs { css, role }
import ../hands {
  choose_picture, flow, open_four_walls, open_wall, press_offer, rename_card, saved, shelf_names,
  throw_card_away, turn_hydrant,
}

with test_tabs

const field = "What shall we call this wall?"

test "a new name is trimmed and saved, and isn't a step to undo" {
  tab = open_wall()
  choose_picture(tab, "Whale")
  turn_hydrant(tab)
  rename_card(tab, 0, "  Sea snake ")
  rename_card(tab, 1, "Sea snake")
  tab.click("Undo")
  expect flow(tab) == 310 and tab.is_disabled("Undo")
  tab.reload()
  expect shelf_names(tab) == ["Sea snake*", "Sea snake"]
}

test "a name that's blank or too long is refused, with the reason" {
  tab = open_wall()
  press_offer(tab, 0, "Rename")
  expect tab.value(field) == "Splash"
  for (typed, reason) in [
    ("   ", "Type a name first."),
    ("a".repeat(21), "That’s too long. A name can have up to 20 characters."),
  ] {
    tab.type(field, typed)
    tab.click("Rename it")
    expect tab.texts(css("form .danger")) == [reason]
  }

  // Escape closes the question, and leaves the shelf.
  tab.press("escape")
  expect tab.texts(css(".cards strong")) == ["Splash"] and tab.is_focused("Rename Splash")
}

test "throwing a wall away asks first, with its picture, and then the newest opens" {
  set_time_limit(120s)
  tab = open_four_walls()
  press_offer(tab, 2, "Copy")
  press_offer(tab, 0, "Throw away")
  expect tab.attribute(css(".throwing path:nth-of-type(2)"), "d")
    == "M132 612L700 612M400 612L400 300"
  tab.click("Cancel")
  tab.click("Close")
  expect shelf_names(tab) == ["Wall 2*", "Zoé", "Whale", "Wall 1", "Splash"]
  throw_card_away(tab, 0)
  expect flow(tab) == 101 and shelf_names(tab) == ["Zoé*", "Whale", "Wall 1", "Splash"]
  for place in [2, 0, 1, 0] { throw_card_away(tab, place) }
  expect shelf_names(tab) == ["Wall 1*"] and tab.is_disabled("Undo")
  tab.reload()
  expect shelf_names(tab) == ["Wall 1*"] and saved(tab).strokes.is_empty()
}

test "throwing away another wall leaves the open one, its Undo and the keys" {
  tab = open_wall()
  for picture in ["Snail", "Whale"] { choose_picture(tab, picture) }
  hands.open_card(tab, 2)
  turn_hydrant(tab)
  press_offer(tab, 1, "Throw away")
  tab.press_in("Throw it away", "enter")
  expect tab.count(css(".shelf :focus")) == 1
  tab.press("escape")
  expect tab.count(role(:dialog)) == 0
  expect shelf_names(tab) == ["Whale", "Splash*"] and tab.is_enabled("Undo")
}
