// What's kept in the browser, through the page.
import test_tabs { BrowserTab, css }
import ../hands {
  card, choose_picture, drag, flow, open_empty_wall, open_wall, saved, saved_wall, shelf_names,
  turn_hydrant, wall_key,
}
import ../pipes/drawing { Drawing }
import ./shelf { Wall }

with test_tabs

pub const not_saved =
  "Your changes couldn’t be saved. You can keep drawing, but a reload would lose them."

pub fn wall_count(tab: BrowserTab) -> Int {
  tab.stored_keys(:local).count(key => key.starts_with("wall/"))
}

test "a first visit saves Splash, and starting another wall leaves it as it was" {
  tab = open_wall()
  (key, splash) = (wall_key(tab), saved_wall(tab))
  expect splash.name == "Splash" and wall_count(tab) == 1
  choose_picture(tab, "Whale")
  turn_hydrant(tab)
  tab.reload()
  expect saved_wall(tab).name == "Whale" and flow(tab) == 0 and wall_count(tab) == 2
  expect tab.stored(:local, key) == save_format.write(splash)
}

test "a failed save is reported once, and is made good by the next one that works" {
  tab = open_empty_wall()
  key = wall_key(tab)
  tab.set_storage_full(true)
  for y in [200, 300] { drag(tab, [(400, y), (900, y)]) }
  expect tab.count(css(".toast"), showing: not_saved) == 1 and saved(tab).strokes.is_empty()
  tab.set_storage_full(false)
  choose_picture(tab, "Whale")
  expect not tab.is_visible(not_saved)
  expect save_format.read(tab.stored(:local, key) else "")?.drawing.strokes.size == 2
}

test "a wall that couldn't be saved outlasts another tab's save, and can be tried again" {
  tab = open_wall()
  splash_key = wall_key(tab)
  tab.set_storage_full(true)
  choose_picture(tab, "Whale")
  tab.set_storage_full(false)
  tab.store(:local, splash_key, save_format.write(Wall { name: "Other", drawing: Drawing {} }))

  expect flow(tab) == 310 and wall_count(tab) == 1
  tab.click("Try again")
  expect wall_count(tab) == 2 and not tab.is_visible(not_saved)
}

test "a damaged wall keeps its place and its text, offers only Throw away, and spoils no other" {
  set_time_limit(120s)
  tab = open_wall()
  choose_picture(tab, "Snail")
  key = wall_key(tab)
  choose_picture(tab, "Whale")
  choose_picture(tab, "Snail")
  whole = tab.stored(:local, key) else panic("the snail is saved")
  text = each(
    "",
    "oops",
    `{}`,
    whole.first_bytes(whole.size - 1),
    whole.replace("Snail", ""),
    whole.replace("132", "-5"),
  )
  tab.store(:local, key, text, is_heard: each(true, false))
  tab.reload()
  expect flow(tab) == 310 and shelf_names(tab) == ["Whale*", "Can't be read", "Splash"]
  turn_hydrant(tab)
  tab.click("My walls")
  expect tab.texts(card(1, "button")) == ["Throw away"] and tab.stored(:local, key) == text
}
