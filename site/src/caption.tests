import test_tabs { BrowserTab, css }
import ./hands { drag, open_empty_wall, open_tee, reading_at, tap, turn_hydrant }

with test_tabs

fn advice_in(tab: BrowserTab) -> Text { tab.texts(css(".advice")).join("") }

test "the advice leads from an empty wall to a first jet" {
  tab = open_empty_wall()
  expect advice_in(tab).contains("on the hydrant, and draw")
  drag(tab, [(400, 300), (900, 300)])
  expect advice_in(tab).starts_with("Gray pipes are dry.")
  drag(tab, [(70, 600), (500, 612), (500, 300)])
  expect advice_in(tab) == "Now tap a pipe to prick it."
  tap(tab, 800, 300)
  expect advice_in(tab).starts_with("Drag to draw a pipe.")
  drag(tab, [(700, 100), (900, 100)])
  expect advice_in(tab).starts_with("Gray pipes are dry.")
  turn_hydrant(tab)
  expect advice_in(tab).starts_with("The hydrant is off.")
}

test "pointing reads the water, and the figures add up" {
  set_time_limit(120s)
  tab = open_empty_wall()
  drag(tab, [(70, 600), (1132, 612)])
  drag(tab, [(532, 612), (532, 312)])
  tap(tab, 532, 312)
  for _ in 0..3 { tap(tab, 732, 612) }

  // The hydrant and 400 of pipe take 1.29 × 355 of 1600, which leaves 1142 at the tee. The riser
  // then loses 300 and 11, so it gives √831. The gusher loses 80, so it gives 10 × √1062.
  expect reading_at(tab, 532, 612) == "Junction: 355 in, and 326 + 29 out."
  expect reading_at(tab, 532, 312) == "Pinprick: 29 mL a second, at 52% pressure."
  expect reading_at(tab, 732, 612) == "Gusher: 326 mL a second, at 66% pressure."
  expect reading_at(tab, 66, 560) == "Hydrant: 355 mL a second, at 82% pressure."
  expect reading_at(tab, 350, 612) == "Medium pipe: 355 mL a second."
  expect reading_at(tab, 1000, 612) == "Medium pipe: full, but the water is still."
  expect reading_at(tab, 532, 566) == "Open valve: 29 mL a second. Tap it to shut it."
  expect reading_at(tab, 900, 200) == ""

  tap(tab, 532, 566)
  expect reading_at(tab, 532, 566).starts_with("Shut valve")
  expect reading_at(tab, 532, 312) == "Pinprick: nothing, as it has no open route to the hydrant."
}

test "the readings follow a pipe as it's resized" {
  set_time_limit(120s)
  tab = open_tee()
  tab.click("Resize")
  tap(tab, 300, 612)
  expect reading_at(tab, 300, 612) == "Fat pipe: 75 mL a second."
  tap(tab, 300, 612)
  expect reading_at(tab, 300, 612) == "Thin pipe: 68 mL a second."
  expect reading_at(tab, 400, 612) == "Junction: 68 in, and 35 + 33 out."
  tab.click("Cups")
  expect reading_at(tab, 400, 612) == "Junction: 16 in, and 8 + 8 out."
  tab.click("mL")
  tap(tab, 300, 612)
  expect reading_at(tab, 300, 612) == "Medium pipe: 75 mL a second."
}

test "a bridge says that it shares no water, and the pipe across it is dry" {
  tab = open_empty_wall()
  drag(tab, [(70, 600), (500, 612), (500, 200)])
  tab.click("Fat")
  drag(tab, [(300, 400), (800, 400)])
  expect reading_at(tab, 500, 390) == "Bridge: these pipes cross without sharing any water."
  expect reading_at(tab, 700, 400) == "Fat pipe: dry, as it has no open route to the hydrant."
}

test "a jet that's joined but starved says so" {
  tab = open_empty_wall()
  tab.click("Thin")
  drag(tab, [(70, 600), (1100, 612), (1100, 100)])
  tap(tab, 1100, 100)
  for _ in 0..3 { tap(tab, 1000, 612) }
  expect reading_at(tab, 1100, 100)
    == "Pinprick: nothing, as there’s too little pressure left to reach it."
}
