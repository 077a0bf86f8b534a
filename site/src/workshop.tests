import test_tabs { role }
import ./hands {
  begin_drag, choose_picture, flow, open_card, open_four_walls, open_wall, press_offer, rename_card,
  saved, saved_wall, shelf_names, shut_arm, throw_card_away, turn_hydrant, wall_key,
}
import ./shelf/save_format
import ./shelf/shelf { Wall }

test "the history goes back 200 changes, and no further" {
  var kept = empty_history(), shown = Drawing {}
  for _ in 0..201 {
    kept.record(shown)
    shown.is_hydrant_on = not shown.is_hydrant_on
  }

  for _ in 0..200 { expect kept.undo(edit shown) }

  expect not kept.can_undo()
}

test "each tab has its own wall, and sees what the other does" with test_tabs {
  set_time_limit(120s)
  a = open_four_walls()
  open_card(a, 2)
  b = open_wall()
  open_card(b, 1)
  begin_drag(a, [(800, 200), (1000, 200)])
  turn_hydrant(b)
  a.pointer_up()
  expect saved(a).strokes.size == 3 and a.is_enabled("Undo")

  for tab in [a, b] { tab.reload() }
  expect flow(a) == 75 and saved(a).strokes.size == 3
  expect flow(b) == 0 and saved_wall(b).name == "Whale"

  shut_arm(a)
  expect flow(a) == 37
  open_card(b, 2)
  turn_hydrant(b)
  expect flow(a) == 0 and a.is_disabled("Undo")
  throw_card_away(b, 2)
  for tab in [a, b] {
    expect flow(tab) == 101 and shelf_names(tab) == ["Zoé*", "Whale", "Splash"]
  }
}

test "a new tab opens the wall that was last opened, which a reload doesn't change" with test_tabs {
  a = open_wall()
  for picture in ["Whale", "Snail"] { choose_picture(a, picture) }
  b = open_wall()
  open_card(b, 1)
  turn_hydrant(a)
  a.reload()
  expect shelf_names(a) == ["Snail*", "Whale", "Splash"]
  expect shelf_names(open_wall()) == ["Snail", "Whale*", "Splash"]
}

test "another tab's change costs only that wall's Undo, and a new name costs nothing"
    with test_tabs {
  set_time_limit(120s)
  a = open_wall()
  turn_hydrant(a)
  choose_picture(a, "Whale")
  turn_hydrant(a)
  b = open_wall()
  begin_drag(a, [(200, 100), (400, 100)])
  rename_card(b, 0, "Moby")
  open_card(b, 1)
  turn_hydrant(b)
  a.pointer_up()
  expect saved(a).strokes.size == 7 and saved_wall(a).name == "Moby"
  for _ in 0..2 { a.click("Undo") }
  expect flow(a) == 310
  open_card(a, 1)
  expect a.is_visible("6 of 6") and a.is_disabled("Undo")
}

test "when the last wall is thrown away, every tab moves to the same empty one" with test_tabs {
  (a, b) = (open_wall(), open_wall())
  press_offer(a, 0, "Rename")
  throw_card_away(b, 0)
  expect a.count(role(:dialog, "Rename this wall")) == 0
  a.click("Close")
  for tab in [a, b] { expect shelf_names(tab) == ["Wall 1*"] }
}

// A write that the tab hasn't heard of is one that's made at the same moment as its own.
test "changes to different walls at the same moment are both kept, and on one the later wins"
    with test_tabs {
  tab = open_wall()
  splash_key = wall_key(tab)
  choose_picture(tab, "Whale")
  theirs = save_format.write(Wall { name: "Theirs", drawing: Drawing {} })
  for key in [splash_key, wall_key(tab), "wall/9000000000"] {
    tab.store(:local, key, theirs, is_heard: false)
  }

  turn_hydrant(tab)
  tab.reload()
  expect shelf_names(tab) == ["Theirs", "Whale*", "Theirs"] and tab.is_visible("0 of 7")
}

test "a tab that missed a change doesn't undo it by renaming, or start a wall that's already there"
    with test_tabs {
  tab = open_wall()
  tab.store(
    :local,
    wall_key(tab),
    save_format.write(Wall { name: "Theirs", drawing: Drawing {} }),
    is_heard: false,
  )
  if each(true, false) { tab.click("New wall") }
  rename_card(tab, 0, "Mine")
  expect shelf_names(tab) == ["Mine*"] and saved(tab).strokes.is_empty()
}

test "a tab that was frozen catches up when it's shown again" with test_tabs {
  tab = open_wall()
  tab.hide()
  theirs = Wall { name: "Theirs", drawing: Drawing {} }
  tab.store(:local, wall_key(tab), save_format.write(theirs), is_heard: false)
  tab.show()
  expect tab.is_visible("0 of 0")
}
