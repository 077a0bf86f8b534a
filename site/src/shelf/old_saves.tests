import test_tabs
import ../hands {
  blank_tab, drag, flow, open_old_save, open_tee, saved, saved_wall, shelf_names, throw_card_away,
  turn_hydrant,
}
import ../pipes/samples { Sample }
import ./saves { not_saved, wall_count }

with test_tabs

test "the old page's drawing becomes Wall 1, once" {
  whale = Sample.whale.drawing()
  tab = open_old_save(json.encode(whale))
  expect saved_wall(tab) == Wall { name: "Wall 1", drawing: whale } and flow(tab) == 310
  turn_hydrant(tab)

  // A tab that still has the old page saves again.
  tab.store(:local, "drawing", json.encode(whale))
  tab.reload()
  expect flow(tab) == 0 and wall_count(tab) == 1
}

test "the old page's drawing is kept until there's room to save it as a wall" {
  tab = blank_tab()
  tab.store(:local, "drawing", json.encode(Sample.whale.drawing()))
  tab.set_storage_full(true)
  tab.visit("/")
  expect flow(tab) == 310 and tab.is_visible(not_saved) and wall_count(tab) == 0
  tab.set_storage_full(false)
  tab.reload()
  expect saved(tab) == Sample.whale.drawing() and not tab.is_visible(not_saved)
}

test "the old page's tee doesn't come back once it's thrown away" {
  set_time_limit(120s)
  drawn = open_tee(browser: "another")
  tab = open_old_save(json.encode(saved(drawn)))
  expect flow(tab) == 75 and shelf_names(tab) == ["Wall 1*"]
  throw_card_away(tab, 0)
  tab.reload()
  expect saved(tab).strokes.is_empty() and shelf_names(tab) == ["Wall 1*"]
}

test "an old save that can't be read has a card, and its text is kept until that's thrown away" {
  tab = open_old_save("oops")
  expect saved(tab).strokes.is_empty() and shelf_names(tab) == ["Wall 1*", "Can't be read"]
  drag(tab, [(400, 300), (900, 300)])
  tab.reload()
  expect shelf_names(tab) == ["Wall 1*", "Can't be read"]
    and tab.stored(:local, "drawing") == "oops"
  throw_card_away(tab, 1)
  tab.reload()
  expect shelf_names(tab) == ["Wall 1*"] and tab.stored(:local, "drawing") is none
  expect saved(tab).strokes.size == 1
}

test "an old save that makes no sense is left as it is, and an empty wall opens" {
  text = `{"strokes":[{"line":{"corners":[{"x":1,"y":1}]}}]}`
  tab = open_old_save(text)
  expect saved(tab).strokes.is_empty() and tab.stored(:local, "drawing") == text
}

test "an old save with a valve far beyond its pipe is left as it is, and an empty wall opens" {
  line = `"line":{"corners":[{"x":1,"y":1},{"x":99,"y":1}]}`
  text = `{"strokes":[{` + line + `,"valves":[{"along":9223372036854775807}]}]}`
  tab = open_old_save(text)
  expect saved(tab).strokes.is_empty() and tab.stored(:local, "drawing") == text
}

test "what the old page set aside has a card" {
  tab = blank_tab()
  tab.store(:local, "drawing", json.encode(Sample.whale.drawing()))
  tab.store(:local, "drawing.unread", "oops")
  tab.visit("/")
  expect flow(tab) == 310 and shelf_names(tab) == ["Wall 1*", "Can't be read"]
}

test "each old save's card throws away only its own text" {
  (place, gone, kept) = each((1, "drawing", "drawing.unread"), (2, "drawing.unread", "drawing"))
  tab = blank_tab()
  for key in [gone, kept] { tab.store(:local, key, "oops") }

  // These aren't the keys of any card.
  for key in ["wall/-1", "wall/007", "wall/"] { tab.store(:local, key, "oops") }
  tab.visit("/")
  expect shelf_names(tab) == ["Wall 1*", "Can't be read", "Can't be read"]
  throw_card_away(tab, place)
  expect tab.stored(:local, gone) is none and tab.stored(:local, kept) == "oops"
}
