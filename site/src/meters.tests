import test_tabs { BrowserTab, css, role }
import ./hands {
  blank_tab, choose_picture, color, drag, dry_jet_words, figure_in, meter, open_empty_wall,
  open_tee, open_wall, press_offer, reading_at, saved, shut_arm, store_drawing, tallies, tap,
  turn_hydrant, whole,
}
import ./pipes/drawing { Prick, Stroke }
import ./pipes/fountain { Fountain }
import ./pipes/shapes { drawing_of, stroke }

with test_tabs

test "the meters count only the jets that run, and share out the water among them" {
  set_time_limit(120s)
  tab = open_empty_wall()
  expect meter(tab) == "0 mL a second" and tallies(tab) == ["0 of 0", "0 of 10"]

  drag(tab, [(70, 600), (1132, 612)])
  drag(tab, [(300, 200), (600, 200)])
  tap(tab, 400, 200)
  for _ in 0..3 { tap(tab, 732, 612) }
  drag(tab, [(732, 612), (732, 400)])
  tap(tab, 532, 612)
  drag(tab, [(532, 612), (532, 400)])

  // The gusher wets the flowers at 627, 730 and 833, and the pinprick the one at 524.
  expect meter(tab) == "359 mL a second" and tallies(tab) == ["2 of 3", "4 of 10"]
  [small, large] = tab.bounding_boxes(css(".shares i")) else panic("two jets are running")
  expect (large.width / small.width).is_near(325.0 / 34.0, 0.3)
  expect color(tab, 638, 651).r > 240 and color(tab, 946, 651).r < 100
}

test "a rainbow comes out only when the last flower is watered" {
  tab = open_empty_wall()
  for count in [9, 10] {
    pricks = List.filled_by(count, flower => Prick { along: 83 + 103 * flower, aim: -90 })
    bed = drawing_of([Stroke { ..stroke([(132, 612), (1162, 612)]), pricks }])
    store_drawing(tab, bed)
    expect (color(tab, 660, 147).r > 120) == (count == 10)
    expect tallies(tab)[1] == "{count} of 10"
  }
}

test "the meter and the readings turn to cups, and a junction turns back" {
  set_time_limit(120s)
  tab = open_tee()
  expect meter(tab) == "75 mL a second" and tab.is_checked("mL")
  tab.click("Cups")
  expect meter(tab) == "18 cups a minute"
  expect reading_at(tab, 66, 560) == "Hydrant: 18 cups a minute, at 96% pressure."
  expect reading_at(tab, 178, 612) == "Open valve: 18 cups a minute. Tap it to shut it."
  expect reading_at(tab, 500, 612) == "Medium pipe: 9 cups a minute."
  expect reading_at(tab, 660, 612) == "Medium pipe: full, but the water is still."

  for _ in 0..2 { tap(tab, 600, 612) }
  expect meter(tab) == "87 cups a minute"
  expect reading_at(tab, 600, 612) == "Gusher: 80 cups a minute, at 69% pressure."
  expect reading_at(tab, 400, 612) == "Junction: 87 in, and 80 + 7 out."
  tab.click("mL")
  expect reading_at(tab, 400, 612) == "Junction: 364 in, and 333 + 31 out."
}

fn figures_at(tab: BrowserTab, places: [(Int, Int)]) -> List<Int> {
  places.map(((x, y)) => figure_in(reading_at(tab, x, y)) else panic("it gives a figure"))
}

test "a junction's sum has the figures of its pipes, their valves and their jets" {
  set_time_limit(120s)
  tab = open_tee()
  tab.click("Cups")
  expect figures_at(tab, [(400, 400), (600, 612)]) == [9, 9]
  expect reading_at(tab, 400, 612) == "Junction: 18 in, and 9 + 9 out."
  tap(tab, 600, 612)
  expect meter(tab) == "34 cups a minute" and figures_at(tab, [(300, 612)]) == [34]
  [arm, upright] = figures_at(tab, [(500, 612), (400, 500)]) else panic("two were read")
  expect (arm, upright) is (25, 9) | (26, 8)
  expect reading_at(tab, 400, 612) == "Junction: 34 in, and {arm} + {upright} out."
  expect figures_at(tab, [(600, 612), (400, 400), (400, 566)]) == [arm, upright, upright]
  tab.click("mL")
  expect reading_at(tab, 400, 612) == "Junction: 140 in, and 105 + 35 out."
}

test "Splash's jets add up to the meter, as their thin pipes do, and a reload changes none" {
  set_time_limit(120s)
  tab = open_wall()
  splash = Fountain(saved(tab))
  expect splash.jets.map(jet => jet.amount.ml) == [33, 33, 32, 32, 32, 32]
  nozzles = splash.jets.map(jet => whole(splash.point_of(jet.spot)))
  risers = splash.drawing.strokes
    .filter(pipe => pipe.bore == :thin)
    .map(pipe => whole(pipe.line.point_at(68)))
  tab.click("Cups")
  jets = figures_at(tab, nozzles)
  expect meter(tab) == "47 cups a minute" and jets.sorted() == [7, 8, 8, 8, 8, 8]
  expect figures_at(tab, risers) == jets
  tab.reload()
  expect figures_at(tab, nozzles) == jets
}

test "a shut arm and a hydrant that's off keep their words" {
  set_time_limit(120s)
  tab = open_tee()
  tab.click("Cups")
  shut_arm(tab)
  expect meter(tab) == "9 cups a minute" and tallies(tab)[0] == "1 of 2"
  expect reading_at(tab, 600, 612) == dry_jet_words
  turn_hydrant(tab)
  expect meter(tab) == "0 cups a minute"
  expect reading_at(tab, 66, 560) == "The hydrant is off. Tap it to turn it on."
}

test "a jet that gives less than a cup is still running" {
  set_time_limit(120s)
  tab = open_empty_wall()
  tab.click("Cups")
  tab.click("Thin")
  drag(tab, [(132, 612), (1000, 612), (1000, 100)])
  for _ in 0..3 { tap(tab, 900, 612) }
  tap(tab, 1000, 430)
  expect meter(tab) == "33 cups a minute" and tallies(tab)[0] == "2 of 2"
  expect reading_at(tab, 900, 612) == "Gusher: 33 cups a minute, at 12% pressure."
  expect reading_at(tab, 1000, 430) == "Pinprick: less than a cup a minute, at 0% pressure."
}

test "the meter says 1 cup, at the end of a very long thin pipe" {
  set_time_limit(120s)
  tab = open_empty_wall()
  tab.click("Cups")
  var corners: List<(Int, Int)> = [(132, 612)]
  for row in 0..22 {
    x = if row % 2 == 0 { 1150 } else { 150 }
    corners.extend([(x, 612 - 24 * row), (x, 588 - 24 * row)])
  }

  hose = Stroke { ..stroke(corners), bore: :thin }
  store_drawing(tab, drawing_of([Stroke { ..hose, pricks: [Prick { along: 22_000, aim: -90 }] }]))
  expect meter(tab) == "1 cup a minute"
  expect reading_at(tab, 66, 560) == "Hydrant: 1 cup a minute, at 100% pressure."
}

test "the choice of cups outlasts Undo and a reload, and is the same on every wall and tab" {
  set_time_limit(120s)
  tab = open_tee()
  tab.click("Cups")
  tab.click("Undo")
  expect tallies(tab)[0] == "1 of 1" and reading_at(tab, 600, 612).starts_with("Medium pipe")
  expect tab.is_checked("Cups")
  tab.click("Redo")
  tab.reload()
  other = open_wall()
  for one in [tab, other] {
    expect meter(one) == "18 cups a minute" and one.is_checked("Cups")
  }

  other.click("mL")
  for one in [tab, other] {
    expect meter(one) == "75 mL a second" and one.is_checked("mL")
  }

  tab.click("Cups")
  choose_picture(other, "Whale")
  expect meter(other) == "74 cups a minute"
}

test "the choice of cups doesn't travel in a link" {
  set_time_limit(120s)
  tab = open_tee()
  tab.click("Cups")
  press_offer(tab, 0, "Share")
  (_, some(fragment)) = tab.value(role(:field)).cut('#') else panic("a link has a fragment")
  friend = blank_tab(browser: "friend")
  friend.visit("/#{fragment}")
  expect meter(friend) == "75 mL a second"
  friend.click("Cups")
  friend.visit("/#{fragment}")
  expect meter(friend) == "18 cups a minute"
}

test "switching in any tab leaves the wall, its Undo and Redo, and the things to try" {
  set_time_limit(120s)
  tab = open_tee()
  turn_hydrant(tab)
  tab.click("Undo")
  switcher = if each(true, false) { tab } else { open_wall() }
  before = (saved(tab), tab.texts(css(".meters dd, .quests li")), flowers(tab))
  expect before.2.has(true) and before.2.has(false)
  switcher.click("Cups")
  expect meter(tab) == "18 cups a minute"
  expect (saved(tab), tab.texts(css(".meters dd, .quests li")), flowers(tab)) == before
  expect tab.is_enabled("Undo")
  tab.click("Redo")
  expect meter(tab) == "0 cups a minute"
}

fn flowers(tab: BrowserTab) -> List<Bool> {
  List.filled_by(10, flower => color(tab, 226 + 103 * flower, 651).r > 200)
}

test "the switch to cups works by the keys, and leaves the shortcuts working" {
  tab = open_wall()
  turn_hydrant(tab)
  tab.press("tab")
  expect tab.is_focused("mL")
  tab.press("right")
  expect meter(tab) == "0 cups a minute"
  tab.press("control+z")
  tab.press("v")
  expect meter(tab) == "47 cups a minute" and tab.attribute("Valve", "aria-pressed") == "true"
  tab.press("left")
  expect meter(tab) == "194 mL a second"
}

test "the switch to cups suits a finger, and a reading that's showing follows it" {
  tab = blank_tab()
  tab.add_touch_screen()
  (width, height) = each((320, 568), (667, 375), (1366, 650))
  tab.resize(width, height)
  tab.visit("/")
  for box in tab.bounding_boxes(css(".units input")) {
    expect box.width >= 42 and box.height >= 42 and box.x + box.width <= F64(width)
  }

  scale = tab.bounding_box(css("canvas")).width / 1200.0
  for _ in 0..2 {
    tab.finger_down(css("canvas"), 66.0 * scale, 560.0 * scale)
    tab.finger_up()
  }

  tab.tap("Cups")
  expect tab.texts(css(".reading")) == ["Hydrant: 47 cups a minute, at 90% pressure."]
}

test "a tab that was frozen takes up the choice of cups when it's shown again" {
  tab = open_wall()
  tab.hide()
  tab.store(:local, "unit", `"cups"`, is_heard: false)
  tab.show()
  expect meter(tab) == "47 cups a minute"
}

test "a saved choice of unit that can't be read is mL" {
  tab = blank_tab()
  tab.store(:local, "unit", `"buckets"`)
  tab.visit("/")
  expect meter(tab) == "194 mL a second"
  tab.click("Cups")
  expect meter(tab) == "47 cups a minute" and hands.shelf_names(tab) == ["Splash*"]
}

test "the switch to cups still works when nothing can be saved" {
  tab = open_wall()
  tab.set_storage_full(true)
  tab.click("Cups")
  expect meter(tab) == "47 cups a minute" and tab.is_checked("Cups")
  tab.hide()
  tab.show()
  expect meter(tab) == "47 cups a minute"
}
