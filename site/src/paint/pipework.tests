import math { tau }
import random { Rng }
import test_tabs { BrowserTab }
import ../hands {
  bridge_words, color, drag, dry_pipe_words, flow, is_arch, is_water, open_empty_wall, open_tee,
  reading_at, saved, whole,
}
import ../pipes/drawing { Bore, Stroke }
import ../pipes/point { heading }
import ../pipes/shapes { circle, drawing_of, stroke }

with test_tabs

// Reads the canvas all along the top of each bridge.
fn expect_whole_arches(tab: BrowserTab, fountain: Fountain) {
  for bridge in fountain.bridges {
    for offset in -18..=18 by 6 {
      (x, y) = whole(fountain.point_of(Spot { ..bridge.over, along: bridge.over.along + offset }))
      expect is_arch(tab, x, y)
    }
  }
}

test "the arch over a circle has none of its brass on it" {
  set_time_limit(120s)
  tab = open_empty_wall()
  drag(tab, circle(at(950.0, 300.0), 110.0).map(whole))
  drag(tab, [(900, 300), (780, 250)])
  hands.point(tab, 600, 200)
  fountain = Fountain(saved(tab))
  expect fountain.bridges.size == 1
  expect_whole_arches(tab, fountain)
}

test "a corner that touches a pipe gets a whole arch, and doesn't join it" {
  set_time_limit(120s)
  tab = open_empty_wall()
  drag(tab, [(300, 612), (300, 200)])
  drag(tab, [(200, 450), (300, 400), (200, 350)])
  hands.point(tab, 600, 200)
  fountain = Fountain(saved(tab))
  expect fountain.bridges.size == 1 and fountain.joins.is_empty()
  expect_whole_arches(tab, fountain)
  expect is_arch(tab, 317, 400)
}

fn is_brass(tab: BrowserTab, x: Int, y: Int) -> Bool {
  found = color(tab, x, y)
  found.r > 200 and found.g > 150 and found.b < 150
}

test "a corner just short of a pipe's middle line gets a whole arch, whichever came first" {
  set_time_limit(120s)
  (x, is_first) = each((394, false), (388, false), (394, true))
  tab = open_empty_wall()
  corner = [(250, 450), (x, 450), (300, 520)]
  if is_first { drag(tab, corner) }
  hands.draw_tee(tab)
  if not is_first { drag(tab, corner) }
  expect reading_at(tab, x, 450) == bridge_words and flow(tab) == 75
  expect reading_at(tab, 280, 450) == dry_pipe_words
  hands.point(tab, 600, 200)
  fountain = Fountain(saved(tab))
  expect fountain.arches.size == 1 and not is_brass(tab, x, 450)
  expect_whole_arches(tab, fountain)
}

test "a corner that's clear of a pipe keeps its elbow" {
  set_time_limit(120s)
  tab = open_tee()
  drag(tab, [(250, 450), (380, 450), (300, 520)])
  expect reading_at(tab, 380, 450) != bridge_words
  hands.point(tab, 600, 200)
  expect Fountain(saved(tab)).arches.is_empty() and is_brass(tab, 380, 450)
}

test "a corner's arch turns into an elbow when the pipe under it is rubbed out" {
  set_time_limit(120s)
  tab = open_tee()
  drag(tab, [(250, 450), (394, 450), (300, 520)])
  arched = Fountain(saved(tab))
  (x, y) = whole(arched.point_of(arched.bridges[0].over))
  expect is_arch(tab, x, y)
  tab.click("Rub out")
  hands.tap(tab, 400, 340)
  expect is_brass(tab, 394, 450) and not is_arch(tab, x, y)
  expect reading_at(tab, 394, 450) == dry_pipe_words and flow(tab) == 39
  tab.click("Undo")
  expect reading_at(tab, 394, 450) == bridge_words and flow(tab) == 75
}

// The lower pipe has an elbow and a tee or a cap close by, and the upper one bends as it crosses.
fn busy_crossing(edit dice: Rng, middle: Point) -> List<Stroke> {
  way = tau * dice.float()
  corner = middle + heading(way) * (24.0 * dice.float())
  end = corner + heading(way + dice.float() - 0.5) * (24.0 + 40.0 * dice.float())
  lower: List<Point> = [middle - heading(way) * 70.0, corner, end]
  foot = middle - heading(way) * (24.0 + 6.0 * dice.float())
  branch: List<Point> = [foot, foot + heading(way + 2.0) * 60.0]
  upper: List<Point> = [
    middle + heading(way - 1.6) * 80.0,
    middle,
    middle + heading(way + 1.2) * 80.0,
  ]
  [lower, branch, upper].map(corners => Stroke {
    ..stroke(corners.map(whole)),
    bore: Bore.all[dice.below(3)],
  })
}

test "no elbow, tee or cap breaks an arch, however the pipes lie" {
  set_time_limit(120s)
  var dice = random.new(1), strokes = List<Stroke>()
  for cell in 0..15 {
    middle = at(280.0 + 200.0 * F64(cell % 5), 130.0 + 200.0 * F64(cell / 5))
    strokes.append(busy_crossing(edit dice, middle))
  }

  tab = open_empty_wall()
  hands.store_drawing(tab, drawing_of(strokes))
  fountain = Fountain(drawing_of(strokes))
  expect fountain.bridges.size >= 15
  expect_whole_arches(tab, fountain)
}

test "a pipe that hops two close pipes has no flange in the middle of its arch" {
  set_time_limit(120s)
  tab = open_empty_wall()
  for x in [500, 540] { drag(tab, [(x, 200), (x, 400)]) }
  drag(tab, [(400, 300), (700, 300)])
  fountain = Fountain(saved(tab))
  for along in 80..160 {
    (x, y) = whole(fountain.point_of(Spot { stroke: 2, along }))
    expect is_arch(tab, x, y)
  }
}

fn is_gray(tab: BrowserTab, x: Int, y: Int) -> Bool {
  found = color(tab, x, y)
  90 < found.r < 180 and (found.r - found.g).abs() < 20 and (found.r - found.b).abs() < 20
}

test "a small ring shows gray pipe, and then water once it's joined to the hydrant" {
  set_time_limit(120s)
  tab = open_empty_wall()
  drag(tab, circle(at(580.0, 480.0), 18.0).map(whole))
  hands.point(tab, 900, 200)
  expect is_gray(tab, 593, 467) and is_gray(tab, 567, 467) and not is_water(tab, 571, 471)
  drag(tab, [(132, 612), (580, 612), (580, 498)])
  hands.point(tab, 900, 200)
  expect is_water(tab, 589, 471) and is_water(tab, 571, 471)
}
