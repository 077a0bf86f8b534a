// What a valve's wheel stops, through the page.
import test_tabs { BrowserTab }
import ./hands { drag, draw_tee, flow, open_empty_wall, reading_at, saved, tap }

with test_tabs

const no_route = "Pinprick: nothing, as it has no open route to the hydrant."

fn open_tee() -> BrowserTab {
  tab = open_empty_wall()
  draw_tee(tab)
  tab
}

test "a shut valve stops a pipe that's traced over its own, even after a reload" {
  set_time_limit(120s)
  tab = open_tee()
  tap(tab, 400, 566)
  expect flow(tab) == 39
  drag(tab, [(404, 606), (394, 308)])
  for _ in 0..2 {
    expect saved(tab).strokes.size == 3 and flow(tab) == 39 and tab.is_visible("1 of 2")
    expect reading_at(tab, 400, 400) == no_route
    tab.reload()
  }

  tap(tab, 400, 566)
  expect flow(tab) == 75
}

test "a shut valve stops both passes of a stroke that goes up and back" {
  set_time_limit(120s)
  tab = open_empty_wall()
  drag(tab, [(132, 612), (700, 612)])
  drag(tab, [(400, 612), (400, 300), (400, 612)])
  tap(tab, 400, 400)
  expect flow(tab) == 37
  tap(tab, 400, 566)
  expect flow(tab) == 0
}

test "a shut valve doesn't stop a pipe that crosses it" {
  set_time_limit(120s)
  tab = open_tee()
  tab.click("Valve")
  for _ in 0..2 { tap(tab, 400, 500) }
  tab.click("Draw")
  drag(tab, [(250, 612), (250, 500), (550, 500)])
  tap(tab, 500, 500)
  expect flow(tab) == 76 and tab.is_visible("2 of 3") and reading_at(tab, 400, 400) == no_route
}
