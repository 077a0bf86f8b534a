// What's kept in the browser, through the page.
import test_tabs { BrowserTab, css }
import ../hands {
  blank_tab, card, choose_picture, drag, flow, open_empty_wall, open_old_save, open_tee, open_wall,
  saved, saved_wall, shelf_names, throw_card_away, turn_hydrant, wall_key,
}
import ../pipes/samples { Sample }

with test_tabs

const not_saved =
  "Your changes couldn’t be saved. You can keep drawing, but a reload would lose them."

fn wall_count(tab: BrowserTab) -> Int {
  tab.stored_keys(:local).count(key => key.starts_with("wall/"))
}

test "a first visit saves Splash, and starting another wall leaves it as it was" {
  tab = open_wall()
  (key, splash) = (wall_key(tab), saved_wall(tab))
  expect splash.name == "Splash" and wall_count(tab) == 1
  choose_picture(tab, "Whale")
  turn_hydrant(tab)
  tab.reload()
  expect saved_wall(tab).name == "Whale" and flow(tab) == 0 and wall_count(tab) == 2
  expect tab.stored(:local, key) == save_format.write(splash)
}

test "the old page's drawing becomes Wall 1, once" {
  whale = Sample.whale.drawing()
  tab = open_old_save(json.encode(whale))
  expect saved_wall(tab) == Wall { name: "Wall 1", drawing: whale } and flow(tab) == 310
  turn_hydrant(tab)

  // A tab that still has the old page saves again.
  tab.store(:local, "drawing", json.encode(whale))
  tab.reload()
  expect flow(tab) == 0 and wall_count(tab) == 1
}

test "the old page's drawing is kept until there's room to save it as a wall" {
  tab = blank_tab()
  tab.store(:local, "drawing", json.encode(Sample.whale.drawing()))
  tab.set_storage_full(true)
  tab.visit("/")
  expect flow(tab) == 310 and tab.is_visible(not_saved) and wall_count(tab) == 0
  tab.set_storage_full(false)
  tab.reload()
  expect saved(tab) == Sample.whale.drawing() and not tab.is_visible(not_saved)
}

test "a failed save is reported once, and is made good by the next one that works" {
  tab = open_empty_wall()
  key = wall_key(tab)
  tab.set_storage_full(true)
  for y in [200, 300] { drag(tab, [(400, y), (900, y)]) }
  expect tab.count(css(".toast"), showing: not_saved) == 1 and saved(tab).strokes.is_empty()
  tab.set_storage_full(false)
  choose_picture(tab, "Whale")
  expect not tab.is_visible(not_saved)
  expect save_format.read(tab.stored(:local, key) else "")?.drawing.strokes.size == 2
}

test "a wall that couldn't be saved outlasts another tab's save, and can be tried again" {
  tab = open_wall()
  splash_key = wall_key(tab)
  tab.set_storage_full(true)
  choose_picture(tab, "Whale")
  tab.set_storage_full(false)
  tab.store(:local, splash_key, save_format.write(Wall { name: "Other", drawing: Drawing {} }))
  expect flow(tab) == 310 and wall_count(tab) == 1
  tab.click("Try again")
  expect wall_count(tab) == 2 and not tab.is_visible(not_saved)
}

test "the old page's tee doesn't come back once it's thrown away" {
  set_time_limit(120s)
  drawn = open_tee(browser: "another")
  tab = open_old_save(json.encode(saved(drawn)))
  expect flow(tab) == 75 and shelf_names(tab) == ["Wall 1*"]
  throw_card_away(tab, 0)
  tab.reload()
  expect saved(tab).strokes.is_empty() and shelf_names(tab) == ["Wall 1*"]
}

test "an old save that can't be read has a card, and its text is kept until that's thrown away" {
  tab = open_old_save("oops")
  expect saved(tab).strokes.is_empty() and shelf_names(tab) == ["Wall 1*", "Can't be read"]
  drag(tab, [(400, 300), (900, 300)])
  tab.reload()
  expect shelf_names(tab) == ["Wall 1*", "Can't be read"]
    and tab.stored(:local, "drawing") == "oops"
  throw_card_away(tab, 1)
  tab.reload()
  expect shelf_names(tab) == ["Wall 1*"] and tab.stored(:local, "drawing") is none
  expect saved(tab).strokes.size == 1
}

test "what the old page set aside has a card" {
  tab = blank_tab()
  tab.store(:local, "drawing", json.encode(Sample.whale.drawing()))
  tab.store(:local, "drawing.unread", "oops")
  tab.visit("/")
  expect flow(tab) == 310 and shelf_names(tab) == ["Wall 1*", "Can't be read"]
}

test "a damaged wall keeps its place and its text, offers only Throw away, and spoils no other" {
  set_time_limit(120s)
  tab = open_wall()
  choose_picture(tab, "Snail")
  key = wall_key(tab)
  choose_picture(tab, "Whale")
  choose_picture(tab, "Snail")
  whole = tab.stored(:local, key) else panic("the snail is saved")
  text = each(
    "",
    "oops",
    `{}`,
    whole.first_bytes(whole.size - 1),
    whole.replace("Snail", ""),
    whole.replace("132", "-5"),
  )
  tab.store(:local, key, text, is_heard: each(true, false))
  tab.reload()
  expect flow(tab) == 310 and shelf_names(tab) == ["Whale*", "Can't be read", "Splash"]
  turn_hydrant(tab)
  tab.click("My walls")
  expect tab.texts(card(1, "button")) == ["Throw away"] and tab.stored(:local, key) == text
}

test "an old save that makes no sense is left as it is, and an empty wall opens" {
  text = `{"strokes":[{"line":{"corners":[{"x":1,"y":1}]}}]}`
  tab = open_old_save(text)
  expect saved(tab).strokes.is_empty() and tab.stored(:local, "drawing") == text
}

test "an old save with a valve far beyond its pipe is left as it is, and an empty wall opens" {
  line = `"line":{"corners":[{"x":1,"y":1},{"x":99,"y":1}]}`
  text = `{"strokes":[{` + line + `,"valves":[{"along":9223372036854775807}]}]}`
  tab = open_old_save(text)
  expect saved(tab).strokes.is_empty() and tab.stored(:local, "drawing") == text
}
