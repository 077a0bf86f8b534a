import json
import test_tabs { wait }
import ./hands { drag, open_wall, point, saved, tap }
import ./pipes/drawing { Drawing, Prick, Stroke }
import ./pipes/shapes { drawing_of, stroke }

with test_tabs

// As many strokes and jets as there can be. Half of the strokes meet at the hydrant, and the other
// half cross them.
fn crowded() -> Drawing {
  fan = List.filled_by(45, ray => stroke([
    (132, 612),
    (150 + 5 * ray, 400 + 5 * ray),
    (170 + 6 * ray, 300 + 7 * ray),
  ]))
  rungs = List.filled_by(45, rung => stroke([
    (140, 330 + 5 * rung),
    (200 + 2 * rung, 420 + 3 * rung),
    (220 + 3 * rung, 650),
  ]))
  var drawing = drawing_of(fan + rungs)
  for number in 0..60 {
    drawing.strokes[number].pricks.push(Prick { along: 200, aim: -60 })
  }

  drawing
}

test "the fullest wall still works, and says that the pipe has run out" {
  set_time_limit(120s)
  tab = open_wall()
  tab.store(:local, "drawing", json.encode(crowded()))
  wait(500ms)
  expect tab.is_visible("60 of 60")
  point(tab, 200, 500)
  drag(tab, [(600, 100), (900, 100)])
  expect tab.is_visible("There isn’t enough pipe left for that. Rub some out first.")
  tap(tab, 66, 560)
  expect tab.is_visible("0 of 60") and saved(tab).strokes.size == 90
}
