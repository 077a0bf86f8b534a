import test_tabs { css, wait }
import ./hands {
  begin_drag, drag, is_arch, is_red, is_water, meter, open_empty_wall, open_tee, open_wall, saved,
  store_drawing, tap, turn_hydrant,
}
import ./pipes/drawing { Drawing }
import ./pipes/fountain { Fountain }
import ./pipes/shapes { line }

with test_tabs

test "the first screen has running water, and a new wall has none" {
  tab = open_wall()
  expect is_water(tab, 180, 612)
  tab.click("New wall")
  expect not is_water(tab, 180, 612)
}

test "the README's first fountain runs as it says, even for an unsteady hand" {
  set_time_limit(120s)
  (end, middle) =
    each(((1000, 612), (566, 612)), ((800, 590), (450, 605)), ((1150, 625), (700, 620)))
  tab = open_wall()
  tab.click("New wall")
  drag(tab, [(132, 612), end])
  tap(tab, middle.0, middle.1)
  expect meter(tab) == "39 mL a second"
  tab.click("Cups")
  expect meter(tab) == "9 cups a minute"
  tap(tab, 178, 612)
  expect meter(tab) == "0 cups a minute" and is_red(tab, 178, 600)
}

test "a pipe is dry until a stroke joins it to the hydrant" {
  tab = open_empty_wall()
  drag(tab, [(400, 300), (900, 300)])
  expect not is_water(tab, 800, 300)
  drag(tab, [(70, 600), (500, 612), (500, 315)])
  expect is_water(tab, 800, 300)
}

test "a stroke that passes across a pipe hops over it, and gets no water" {
  tab = open_empty_wall()
  drag(tab, [(70, 600), (500, 612), (500, 200)])
  drag(tab, [(300, 400), (800, 400)])
  expect is_water(tab, 500, 300) and not is_water(tab, 700, 400)
  expect is_arch(tab, 500, 384, margin: 80)
}

test "a stroke that crosses a pipe twice hops over it both times" {
  tab = open_empty_wall()
  drag(tab, [(70, 600), (400, 612), (400, 200), (700, 200), (700, 550)])
  drag(tab, [(250, 400), (900, 400)])
  for x in [400, 700] { expect is_arch(tab, x, 384, margin: 80) }
  expect is_water(tab, 700, 500) and not is_water(tab, 550, 400)
}

test "every bridge is painted, whichever stroke it's on" {
  tab = open_empty_wall()
  drag(tab, [(132, 612), (600, 612), (600, 200), (800, 200), (800, 400), (400, 400)])
  drag(tab, [(500, 500), (700, 500)])
  drag(tab, [(750, 300), (750, 480)])
  expect is_arch(tab, 600, 383) and is_arch(tab, 600, 483) and is_arch(tab, 767, 400)
  expect not is_arch(tab, 600, 300)
}

test "a line that ends where a stroke crosses itself joins both passes, and the bridge goes" {
  set_time_limit(120s)
  tab = open_empty_wall()
  drag(tab, [(132, 612), (600, 612), (600, 200), (800, 200), (800, 400), (400, 400)])
  tab.click("Valve")
  for _ in 0..2 { tap(tab, 700, 200) }
  tab.click("Draw")
  tap(tab, 450, 400)
  expect tab.is_visible("0 of 1") and is_arch(tab, 600, 383)
  drag(tab, [(500, 250), (600, 400)])
  tap(tab, 520, 280)
  expect tab.is_visible("2 of 2")
  expect not is_arch(tab, 600, 383) and not is_arch(tab, 617, 387)
}

test "a tap on an arch rubs out the top pipe, and one in its hollow the pipe below" {
  tab = open_empty_wall()
  drag(tab, [(300, 300), (700, 300)])
  drag(tab, [(500, 150), (500, 450)])
  [level, upright] = saved(tab).strokes else panic("two pipes were drawn")
  expect is_arch(tab, 514, 300)
  tab.click("Rub out")
  tap(tab, 514, 300)
  expect saved(tab).strokes == [level]
  tab.click("Undo")
  tap(tab, 486, 300)
  expect saved(tab).strokes == [upright]
}

test "a line that ends on an arch joins both pipes, until it's rubbed out" {
  set_time_limit(120s)
  tab = open_empty_wall()
  drag(tab, [(300, 300), (700, 300)])
  drag(tab, [(500, 150), (500, 450)])
  drag(tab, [(620, 200), (517, 300)])
  fountain = Fountain(saved(tab))
  expect fountain.drawing.strokes[2].line == line([(620, 200), (500, 300)])
  expect fountain.joins.map(join => join.onto.stroke) == [0, 1] and fountain.bridges.is_empty()
  expect not is_arch(tab, 514, 312)
  tab.click("Rub out")
  tap(tab, 608, 210)
  expect is_arch(tab, 514, 312)
}

test "a jet can be aimed, and rises as high as its pressure sends it" {
  set_time_limit(120s)
  tab = open_empty_wall()
  drag(tab, [(70, 600), (1132, 612)])
  tap(tab, 532, 612)
  drag(tab, [(532, 612), (532, 400)])

  // A pinprick here has 1550 of pressure, so it rises 294 from its tip at 593.
  expect is_water(tab, 532, 305) and not is_water(tab, 532, 290)

  // With a gusher beside it, it's left with 1138, and rises 216.
  for _ in 0..3 { tap(tab, 732, 612) }
  expect is_water(tab, 532, 383) and not is_water(tab, 532, 368)
}

test "the valve that comes with a branch shuts it off, and so does the hydrant" {
  tab = open_empty_wall()
  drag(tab, [(70, 600), (900, 612)])
  for (x, y) in [(178, 612), (66, 560)] {
    tap(tab, x, y)
    expect not is_water(tab, 500, 612)
    tap(tab, x, y)
    expect is_water(tab, 500, 612)
  }
}

test "each tool changes the pipe that's tapped" {
  tab = open_empty_wall()
  tab.click("Rub out")
  tab.click("Thin")
  drag(tab, [(400, 300), (900, 300)])
  expect saved(tab).strokes.map(stroke => stroke.bore) == [:thin]
  tab.click("Resize")
  tap(tab, 500, 300)
  expect saved(tab).strokes[0].bore == :medium
  tab.click("Valve")
  tap(tab, 500, 300)
  expect saved(tab).strokes[0].valves.size == 1
  tab.click("Rub out")
  tap(tab, 800, 300)
  expect saved(tab).strokes.is_empty()
}

test "Undo and Redo go a step at a time, and neither a tap on nothing nor a new wall is one" {
  tab = open_wall()
  expect tab.is_disabled("Undo")
  tab.click("New wall")
  tab.click("New wall")
  drag(tab, [(400, 300), (900, 300)])
  drag(tab, [(400, 500), (900, 500)])
  tap(tab, 600, 100)
  tab.click("Undo")
  expect saved(tab).strokes.size == 1
  tab.click("Undo")
  expect saved(tab).strokes.is_empty() and tab.is_disabled("Undo")
  tab.click("Redo")
  tab.click("Redo")
  expect saved(tab).strokes.size == 2 and tab.is_disabled("Redo")
}

test "the Undo button goes back 200 changes, and no further" {
  set_time_limit(240s)
  tab = open_empty_wall()
  tab.resize(375, 667)
  tab.set_frame_rate(1)

  // In a test, the keys take far less time than a pointer does.
  tab.press_in(css("canvas"), "shift+left")
  for _ in 0..201 { tab.press("enter") }
  tab.focus("Undo")
  for step in 0..200 {
    expect saved(tab).is_hydrant_on == (step % 2 == 1)
    tab.press("enter")
  }

  expect tab.is_disabled("Undo") and not saved(tab).is_hydrant_on
}

test "the drawing is there after a reload" {
  tab = open_empty_wall()
  drag(tab, [(70, 600), (300, 612), (300, 150)])
  tab.reload()
  expect is_water(tab, 300, 200)
}

test "drawing still works when nothing can be saved" {
  tab = open_empty_wall()
  tab.set_storage_full(true)
  drag(tab, [(70, 600), (300, 612), (300, 150)])
  expect is_water(tab, 300, 200)
}

test "a change from another tab ends this one's gesture and its history" {
  tab = open_wall()
  turn_hydrant(tab)
  begin_drag(tab, [(300, 150), (900, 150)])
  store_drawing(tab, Drawing {})
  wait(100ms)
  tab.pointer_up()
  expect saved(tab).strokes.is_empty() and tab.is_disabled("Undo")
}

test "a second finger doesn't spoil a stroke, and an interrupted one makes no pipe" {
  tab = open_empty_wall()
  wall = css("canvas")
  tab.finger_down(wall, 300.0, 100.0)
  tab.finger_down(wall, 600.0, 400.0, finger: 2)
  tab.finger_move(wall, 600.0, 300.0, finger: 2)
  tab.finger_up(finger: 2)
  tab.finger_move(wall, 500.0, 100.0)
  tab.finger_up()
  expect saved(tab).strokes.map(stroke => stroke.line.corners.size) == [2]

  tab.finger_down(wall, 300.0, 300.0)
  tab.finger_move(wall, 500.0, 300.0)
  tab.cancel_touch()
  expect saved(tab).strokes.size == 1
  drag(tab, [(400, 500), (900, 500)])
  expect saved(tab).strokes.size == 2
}

test "a finger can rest on the wall before it draws" {
  tab = open_empty_wall()
  wall = css("canvas")
  tab.finger_down(wall, 300.0, 100.0)

  // This is what a phone sends once a finger has been still for about half a second.
  tab.fire_event(wall, "contextmenu")
  tab.finger_move(wall, 500.0, 100.0)
  tab.finger_up()
  expect saved(tab).strokes.size == 1
}

type Interruption = menu | resizing | same_tool | thickness | arrow_key | escape | other_tool

test "a line is only given up by something that means to" {
  set_time_limit(120s)
  (tab, wall) = (open_empty_wall(), css("canvas"))
  (interruption, is_finger) = (each(Interruption.all), each(false, true))
  if is_finger { tab.finger_down(wall, 300.0, 300.0) } else { begin_drag(tab, [(300, 300)]) }
  match interruption {
    :menu => tab.fire_event(wall, "contextmenu")
    :resizing => tab.resize(1200, 700)
    :same_tool => tab.press("d")
    :thickness => tab.press("1")
    :arrow_key => tab.press("left")
    :escape => tab.press("escape")
    :other_tool => tab.press("v")
  }

  // It strays off the wall on its way.
  for (x, y) in [(500.0, -30.0), (700.0, 300.0)] {
    if is_finger { tab.finger_move(wall, x, y) } else { tab.point_at(wall, x, y) }
  }

  if is_finger { tab.finger_up() } else { tab.pointer_up() }
  is_meant = interruption is :escape | :other_tool or (interruption == :menu and not is_finger)
  expect saved(tab).strokes.size == if is_meant { 0 } else { 1 }
}

test "a line is given up by a visit to another browser tab" {
  set_time_limit(120s)
  tab = open_tee()
  begin_drag(tab, [(800, 200), (1000, 200)])
  tab.hide()
  tab.show()
  tab.pointer_up()
  expect saved(tab).strokes.size == 2

  // The same line is laid if nothing comes between.
  drag(tab, [(800, 200), (1000, 200)])
  expect saved(tab).strokes.size == 3
}

test "the wall and every button fit on a phone, either way up, and on a tablet" {
  tab = open_wall()
  for (width, height) in [(375, 667), (667, 375), (820, 1180), (1024, 700), (1366, 650)] {
    tab.resize(width, height)
    expect not tab.overflows_horizontally(css("html"))
    for box in tab.bounding_boxes(css("canvas, button")) {
      expect box.y + box.height <= F64(height) and box.x + box.width <= F64(width)
    }
  }
}

test "clicking and typing at random breaks nothing" {
  set_time_limit(120s)
  tab = open_wall()
  tab.set_frame_rate(2)
  tab.run_random_steps(40)
}
