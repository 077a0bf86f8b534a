import test_tabs { BrowserTab }
import ../hands { drag, is_water, open_empty_wall, open_old_save, saved, tap, whole }

// The valves on the first pipe, but for the one that it came with by the hydrant.
fn valves_in(tab: BrowserTab) -> List<((Int, Int), Bool)> {
  pipe = saved(tab).strokes[0]
  pipe.valves[1..].map(valve => (whole(pipe.line.point_at(valve.along)), valve.is_open))
}

test "a valve that's fitted by a tee slides clear, whichever way its pipe was drawn"
    with test_tabs {
  set_time_limit(120s)
  main: List<(Int, Int)> = [(132, 612), (700, 612)]
  tab = open_empty_wall()
  drag(tab, if each(false, true) { main.reversed() } else { main })
  drag(tab, [(400, 612), (400, 300)])
  tap(tab, 400, 400)
  tap(tab, 600, 612)
  tab.click("Valve")
  for (tapped, fitted, running) in [(405, 430, "1 of 2"), (395, 370, "0 of 2")] {
    tap(tab, tapped, 612)
    expect valves_in(tab) == [((fitted, 612), true)] and tab.is_visible("2 of 2")
    tap(tab, fitted, 612)
    expect tab.is_visible(running) and not is_water(tab, 550, 612)
    for _ in 0..2 { tab.click("Undo") }
  }
}

test "a new line pushes a shut valve aside, and one Undo takes both back" with test_tabs {
  set_time_limit(120s)
  tab = open_empty_wall()
  drag(tab, [(132, 612), (700, 612)])
  tab.click("Valve")
  for _ in 0..2 { tap(tab, 400, 612) }
  tab.click("Draw")
  drag(tab, [(400, 612), (400, 300)])
  expect valves_in(tab) == [((370, 612), false)]
  expect is_water(tab, 300, 612) and not is_water(tab, 400, 400)
  tab.click("Undo")
  expect saved(tab).strokes.size == 1 and valves_in(tab) == [((400, 612), false)]
}

test "a saved wall opens with its valves where they were" with test_tabs {
  main = `{"line":{"corners":[{"x":132,"y":612},{"x":700,"y":612}]},"valves":[{"along":46},{"along":268}]}`
  branch = `{"line":{"corners":[{"x":400,"y":612},{"x":400,"y":300}]}}`
  tab = open_old_save(`{"strokes":[` + main + "," + branch + "]}")
  tap(tab, 400, 612)
  expect valves_in(tab) == [((400, 612), false)]
}
