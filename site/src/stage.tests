import random
import test_tabs { css, wait }
import ./hands {
  begin_drag, color, drag, flow, is_red, is_water, open_empty_wall, open_wall, point, saved,
  store_drawing, tap, turn_hydrant,
}
import ./pipes/drawing { Drawing, Prick }
import ./pipes/shapes { drawing_of, pricked, stroke }
import ./shelf/shelf { Wall }

with test_tabs

// As many strokes and jets as there can be. Half of the strokes meet at the hydrant, and the other
// half cross them.
fn crowded() -> Drawing {
  fan = List.filled_by(45, ray => stroke([
    (132, 612),
    (150 + 5 * ray, 400 + 5 * ray),
    (170 + 6 * ray, 300 + 7 * ray),
  ]))
  rungs = List.filled_by(45, rung => stroke([
    (140, 330 + 5 * rung),
    (200 + 2 * rung, 420 + 3 * rung),
    (220 + 3 * rung, 650),
  ]))
  var drawing = drawing_of(fan + rungs)
  for number in 0..60 {
    drawing.strokes[number].pricks.push(Prick { along: 200, aim: -60 })
  }

  drawing
}

test "the fullest wall still works, and says that the pipe has run out" {
  set_time_limit(120s)
  tab = open_wall()
  store_drawing(tab, crowded())
  wait(500ms)
  expect tab.is_visible("60 of 60")
  point(tab, 200, 500)
  drag(tab, [(600, 100), (900, 100)])
  expect tab.is_visible("There isn’t enough pipe left for that. Rub some out first.")
  turn_hydrant(tab)
  expect tab.is_visible("0 of 60") and saved(tab).strokes.size == 90
}

test "a jet past the sixtieth is refused and isn't a step to undo, until one is rubbed out" {
  set_time_limit(120s)
  row = pricked(stroke([(132, 612), (1132, 612)]), List.filled_by(60, jet => 100 + 10 * jet))
  tab = hands.open_shelf_of([Wall { name: "Row", drawing: drawing_of([row]) }])
  expect flow(tab) == 1097
  tap(tab, 1000, 612)
  expect tab.is_visible("That’s all the jets there are. Rub one out first.")
  expect flow(tab) == 1097 and tab.is_disabled("Undo")
  tab.click("Rub out")
  tap(tab, 232, 612)
  expect tab.is_visible("59 of 59")
  tab.click("Draw")
  tap(tab, 1000, 612)
  expect tab.is_visible("60 of 60")
}

// Lines that go to and fro in a small square, as when a child colors something in.
fn colored_in(strokes: Int, corners: Int, size: Int) -> Drawing {
  var dice = random.new(1), drawing = drawing_of([stroke([(132, 612), (420, 320)])])
  for _ in 0..strokes {
    path = List.filled_by(corners, _ => (400 + dice.below(size), 300 + dice.below(size)))
    drawing.strokes.push(stroke(path))
  }

  drawing
}

// The time limit is the test. Each wall uses nearly all of the corners that there are.
fn expect_scribble_works(strokes: Int, size: Int) {
  tab = open_wall()
  store_drawing(tab, colored_in(strokes, 598 / strokes, size))
  expect is_water(tab, 276, 466)
  point(tab, 420, 320)
  turn_hydrant(tab)
  expect not is_water(tab, 276, 466)
}

test "a dense scribble doesn't freeze the page" {
  set_time_limit(30s)
  expect_scribble_works(1, 70)
}

test "coloring in a patch doesn't freeze the page, with a few strokes or with all of them" {
  set_time_limit(120s)
  expect_scribble_works(each(2, 10, 89), each(40, 70))
}

// Working out the water for each picture would take well over a minute.
test "the shelf doesn't wait for 30 of the slowest walls" {
  set_time_limit(40s)
  slowest = List.filled(29, Wall { name: "Scribble", drawing: colored_in(89, 6, 40) })
  tab = hands.open_shelf_of(slowest + [Wall { name: "Empty", drawing: Drawing {} }])
  tab.click("My walls")
  expect tab.count(css(".cards .miniature")) == 30
}

test "a valve is green while it's open, and red once it's shut" {
  tab = open_empty_wall()
  drag(tab, [(70, 600), (900, 612)])
  point(tab, 600, 200)
  expect color(tab, 178, 600).g > 180
  tap(tab, 178, 612)
  point(tab, 600, 200)
  expect is_red(tab, 178, 600)
}

test "a line's end gets a green ring only while it would join" {
  tab = open_empty_wall()
  drag(tab, [(300, 300), (900, 300)])
  begin_drag(tab, [(600, 500), (600, 310)])
  expect color(tab, 600, 279).g > 240
  point(tab, 600, 200)
  expect color(tab, 600, 179).g < 100 and color(tab, 615, 285).g < 100
}

test "a loose end gets a green ring just if the line under way will pick it up" {
  set_time_limit(120s)
  (y, will_join) = each((290, true), (280, false))
  tab = open_empty_wall()
  drag(tab, [(132, 612), (400, 612), (400, 300)])
  begin_drag(tab, [(200, y), (600, y)])
  for x in [379, 421] { expect (color(tab, x, 302).g > 240) == will_join }
  tab.pointer_up()
  expect is_water(tab, 520, y) == will_join
}

test "a jet turns while it's dragged, and turns back if that's given up" {
  tab = open_empty_wall()
  drag(tab, [(70, 600), (1132, 612)])
  tap(tab, 532, 612)
  begin_drag(tab, [(532, 612), (532, 550)])
  expect is_water(tab, 532, 350)
  tab.press("escape")
  tab.pointer_up()
  expect not is_water(tab, 532, 350) and saved(tab).strokes[0].pricks[0].aim == -76
}
