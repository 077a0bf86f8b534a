import test_tabs { BrowserTab, css }
import ./hands { choose_picture, flow, open_wall, reading_at, tap }

with test_tabs

fn ticked(tab: BrowserTab) -> List<Text> { tab.texts(css(".quests .done span:not(.sr-only)")) }

test "a thing is ticked off when it's done, and stays ticked" {
  tab = open_wall()
  expect ticked(tab).is_empty()
  tap(tab, 320, 612)
  expect ticked(tab) == ["Prick a pipe to open a jet"]
  tab.click("Undo")
  tab.reload()
  expect ticked(tab) == ["Prick a pipe to open a jet"]
}

test "opening the thirsty garden's loop revives its last jet, and ticks off only that" {
  set_time_limit(120s)
  tab = open_wall()
  choose_picture(tab, "Thirsty garden")
  expect flow(tab) == 256 and reading_at(tab, 1049, 500) == "Spout: 5 mL a second, at 0% pressure."
  tap(tab, 660, 612)
  expect flow(tab) == 468
  expect reading_at(tab, 1049, 500) == "Spout: 78 mL a second, at 49% pressure."
  expect ticked(tab) == ["Revive a jet with a loop"]
}
