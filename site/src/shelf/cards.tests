import test_tabs { css, role }
import ../hands {
  card, choose_picture, flow, open_card, open_four_walls, open_wall, saved, shelf_names, shut_arm,
  turn_hydrant,
}

with test_tabs

test "every wall is on the shelf after a reload, and opening one doesn't move it" {
  set_time_limit(120s)
  expect shelf_names(open_wall(browser: "first visit")) == ["Splash*"]
  tab = open_four_walls()
  tab.reload()
  expect flow(tab) == 101 and shelf_names(tab) == ["Zoé*", "Whale", "Wall 1", "Splash"]
  open_card(tab, 2)
  expect flow(tab) == 75 and shelf_names(tab) == ["Zoé", "Whale", "Wall 1*", "Splash"]
}

test "a drawing that's already on the shelf opens, and isn't added again" {
  set_time_limit(120s)
  tab = open_four_walls()
  choose_picture(tab, "Whale")
  expect flow(tab) == 310 and shelf_names(tab) == ["Zoé", "Whale*", "Wall 1", "Splash"]
  turn_hydrant(tab)
  choose_picture(tab, "Whale")
  expect flow(tab) == 310 and shelf_names(tab) == ["Whale*", "Zoé", "Whale", "Wall 1", "Splash"]
  open_card(tab, 2)
  expect flow(tab) == 0
  for _ in 0..2 { tab.click("New wall") }
  expect shelf_names(tab) == ["Wall 2*", "Whale", "Zoé", "Whale", "Wall 1", "Splash"]
}

test "each wall has its own Undo and Redo, which outlast a visit to another" {
  set_time_limit(120s)
  tab = open_four_walls()
  tab.reload()
  open_card(tab, 2)
  tee = saved(tab)
  shut_arm(tab)
  expect flow(tab) == 37 and tab.is_visible("1 of 2")
  open_card(tab, 1)
  expect tab.is_disabled("Undo")
  turn_hydrant(tab)
  open_card(tab, 2)
  tab.click("Undo")
  expect flow(tab) == 75 and saved(tab) != tee
  tab.click("Undo")
  expect saved(tab) == tee and tab.is_disabled("Undo")
  open_card(tab, 1)
  expect flow(tab) == 0 and tab.is_disabled("Redo")
  tab.click("Undo")
  expect flow(tab) == 310
  open_card(tab, 2)
  for _ in 0..2 { tab.click("Redo") }
  expect flow(tab) == 37
}

test "opening a wall gives up a line under way, and ticks nothing off" {
  tab = open_wall()
  splash = saved(tab)
  choose_picture(tab, "Snail")
  hands.begin_drag(tab, [(800, 100), (1000, 100)])
  tab.press_in("My walls", "enter")
  tab.press_in("Splash", "enter")
  tab.pointer_up()
  expect saved(tab) == splash and tab.is_disabled("Undo") and tab.count(css(".quests .done")) == 0
}

test "a card's picture has its own wall's pipes" {
  tab = hands.open_empty_wall()
  hands.drag(tab, [(300, 200), (900, 200), (900, 400)])
  tab.click("New wall")
  tab.click("My walls")
  expect tab.attribute(card(1, "path:nth-of-type(2)"), "d") == "M300 200L900 200L900 400"
  expect tab.count(card(0, `path[d=""]`)) == 3
}

test "the shelf starts at the open wall's card, and the keys move among them" {
  tab = open_wall()
  for picture in ["Whale", "Snail"] { choose_picture(tab, picture) }
  open_card(tab, 1)
  tab.press_in("My walls", "enter")
  for (key, name) in [("up", "Snail"), ("end", "Splash"), ("right", "Splash"), ("left", "Whale")] {
    tab.press(key)
    expect tab.is_focused(role(:button, name))
  }

  tab.press("escape")
  expect tab.count(role(:dialog)) == 0 and tab.is_focused("My walls")
}
