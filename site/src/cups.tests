// Counting the water in cups, from the switch to the meter and the caption.
import test_tabs { BrowserTab, css }
import ./hands { drag, draw_tee, open_empty_wall, reading_at, shut_arm, tap, turn_hydrant }

with test_tabs

fn meter(tab: BrowserTab) -> Text { tab.texts(css(".total")).join("") }
fn jets_running(tab: BrowserTab) -> Text { tab.texts(css(".meters dd"))[0] }

fn open_tee_in_cups() -> BrowserTab {
  tab = open_empty_wall()
  draw_tee(tab)
  expect meter(tab) == "75 mL a second" and tab.is_checked("mL")
  tab.click("Cups")
  tab
}

test "the meter and the readings turn to cups, and a junction turns back" {
  set_time_limit(120s)
  tab = open_tee_in_cups()
  expect meter(tab) == "18 cups a minute"
  expect reading_at(tab, 66, 560) == "Hydrant: 18 cups a minute, at 96% pressure."
  expect reading_at(tab, 178, 612) == "Open valve: 18 cups a minute. Tap it to shut it."
  expect reading_at(tab, 500, 612) == "Medium pipe: 9 cups a minute."
  expect reading_at(tab, 660, 612) == "Medium pipe: full, but the water is still."

  for _ in 0..2 { tap(tab, 600, 612) }
  expect meter(tab) == "87 cups a minute"
  expect reading_at(tab, 600, 612) == "Gusher: 80 cups a minute, at 69% pressure."
  expect reading_at(tab, 400, 612) == "Junction: 87 in, and 80 + 7 out."
  tab.click("mL")
  expect reading_at(tab, 400, 612) == "Junction: 364 in, and 333 + 31 out."
}

test "a shut arm and a hydrant that's off keep their words" {
  set_time_limit(120s)
  tab = open_tee_in_cups()
  shut_arm(tab)
  expect meter(tab) == "9 cups a minute" and jets_running(tab) == "1 of 2"
  expect reading_at(tab, 600, 612) == "Pinprick: nothing, as it has no open route to the hydrant."
  turn_hydrant(tab)
  expect meter(tab) == "0 cups a minute"
  expect reading_at(tab, 66, 560) == "The hydrant is off. Tap it to turn it on."
}

test "a jet that gives less than a cup is still running" {
  set_time_limit(120s)
  tab = open_empty_wall()
  tab.click("Cups")
  tab.click("Thin")
  drag(tab, [(132, 612), (1000, 612), (1000, 100)])
  for _ in 0..3 { tap(tab, 900, 612) }
  tap(tab, 1000, 430)
  expect meter(tab) == "33 cups a minute" and jets_running(tab) == "2 of 2"
  expect reading_at(tab, 900, 612) == "Gusher: 33 cups a minute, at 12% pressure."
  expect reading_at(tab, 1000, 430) == "Pinprick: less than a cup a minute, at 0% pressure."
}
