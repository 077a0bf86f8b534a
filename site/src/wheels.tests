// What a valve's wheel stops, and what it stands for, through the page.
import test_tabs { BrowserTab }
import ./hands {
  drag, dry_jet_words, flow, is_red, is_water, open_empty_wall, open_tee, reading_at, saved,
  shut_words, store_drawing, tap,
}
import ./pipes/drawing { Stroke, Valve }
import ./pipes/shapes { drawing_of, stroke }

with test_tabs

test "a shut valve stops a pipe that's traced over its own, even after a reload" {
  set_time_limit(120s)
  tab = open_tee()
  tap(tab, 400, 566)
  expect flow(tab) == 39
  drag(tab, [(404, 606), (394, 308)])
  for _ in 0..2 {
    expect saved(tab).strokes.size == 3 and flow(tab) == 39 and tab.is_visible("1 of 2")
    expect reading_at(tab, 400, 400) == dry_jet_words
    tab.reload()
  }

  tap(tab, 400, 566)
  expect flow(tab) == 75
}

test "a shut valve stops both passes of a stroke that goes up and back" {
  set_time_limit(120s)
  tab = open_empty_wall()
  drag(tab, [(132, 612), (700, 612)])
  drag(tab, [(400, 612), (400, 300), (400, 612)])
  tap(tab, 400, 400)
  expect flow(tab) == 37
  tap(tab, 400, 566)
  expect flow(tab) == 0
}

test "a shut valve doesn't stop a pipe that crosses it" {
  set_time_limit(120s)
  tab = open_tee()
  tab.click("Valve")
  for _ in 0..2 { tap(tab, 400, 500) }
  tab.click("Draw")
  drag(tab, [(250, 612), (250, 500), (550, 500)])
  tap(tab, 500, 500)
  expect flow(tab) == 76 and tab.is_visible("2 of 3") and reading_at(tab, 400, 400) == dry_jet_words
}

// Fits a valve at this x and shuts it, and then fits one at 405.
fn fit_two_valves(tab: BrowserTab, x: Int) {
  tab.click("Valve")
  for tapped in [x, x, 405] { tap(tab, tapped, 612) }
}

test "a valve that slides onto a shut one is one with it" {
  set_time_limit(120s)
  tab = open_tee()
  fit_two_valves(tab, 432)
  expect reading_at(tab, 430, 612) == shut_words and flow(tab) == 37
  expect is_red(tab, 430, 604) and is_red(tab, 430, 620)
  for expected in [75, 37] {
    tap(tab, 430, 612)
    expect flow(tab) == expected
  }

  tab.click("Rub out")
  tap(tab, 430, 612)
  expect flow(tab) == 75 and reading_at(tab, 430, 612) == "Medium pipe: 39 mL a second."
}

test "so is one that a new line slides there" {
  set_time_limit(120s)
  tab = open_empty_wall()
  drag(tab, [(132, 612), (700, 612)])
  fit_two_valves(tab, 432)
  tab.click("Draw")
  drag(tab, [(400, 300), (400, 612)])
  expect reading_at(tab, 430, 612) == shut_words
}

test "valves that are further apart are still two" {
  set_time_limit(120s)
  tab = open_tee()
  fit_two_valves(tab, 460)
  expect reading_at(tab, 430, 612) == "Open valve: 0 mL a second. Tap it to shut it."
  expect reading_at(tab, 460, 612) == shut_words
  expect not is_red(tab, 430, 604) and is_red(tab, 460, 604)
}

test "two valves that were saved close together show one wheel" {
  set_time_limit(120s)
  tab = open_empty_wall()
  valves = [Valve { along: 300 }, Valve { along: 314, is_open: false }]
  store_drawing(tab, drawing_of([Stroke { ..stroke([(132, 612), (700, 612)]), valves }]))
  expect is_red(tab, 446, 604) and is_water(tab, 422, 612)
}
