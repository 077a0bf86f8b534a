import random
import test_tabs
import ../hands { drag, dry_jet_words, flow, open_empty_wall, open_tee, reading_at, saved, tap }
import ./drawing { Prick, Stroke, Valve }
import ./edits
import ./fountain { Fountain }
import ./point { heading }
import ./polyline { Polyline }
import ./shapes { drawing_of, points, stroke }
import ./sketch
import ./wall { outlet }

fn shut_at(take bare: Stroke, along: Int) -> Stroke {
  Stroke { ..bare, valves: [Valve { along, is_open: false }] }
}

// The numbers of the strokes that a valve on the first one has seats in.
fn seated(along: Int, strokes: [Stroke]) -> List<Size> {
  Set.of(find(drawing_of(strokes), Spot { stroke: 0, along }).map(seat => seat.stroke)).keys()
}

const bar = stroke([(300, 200), (500, 200)])

test "a pipe lies along if it's within 15 of the wheel, and slopes by less than 1 in 2" {
  expect seated(100, [bar, stroke([(300, 214), (500, 214)])]) == [0, 1]
  expect seated(100, [bar, stroke([(300, 215), (500, 215)])]) == [0]
  expect seated(100, [bar, stroke([(300, 151), (500, 249)])]) == [0, 1]
  expect seated(100, [bar, stroke([(300, 150), (500, 250)])]) == [0]
}

test "a pipe that carries on from an end or an elbow under the wheel doesn't lie along" {
  onward = stroke([(500, 200), (700, 200)])
  expect seated(199, [bar, onward]) == [0]
  expect seated(each(190..210), [stroke([(300, 200), (500, 200), (500, 400)]), onward]) == [0]
}

test "a pipe that bends under the wheel doesn't lie along itself" {
  valve = Spot { stroke: 0, along: each(190..210) }
  expect find(drawing_of([stroke([(300, 200), (500, 200), (700, 220)])]), valve) == [valve]
}

test "no water gets past a shut valve, however roughly or often its pipe is traced" (seed: u32) {
  var dice = random.new(seed), path: List<(Int, Int)> = [(132, 612)]
  for step in 1..=1 + dice.below(4) { path.push((132 + 200 * step, 300 + dice.below(300))) }

  length = stroke(path).line.length()
  along = 30 + dice.below(length - 60)
  var own = copy path, others = List<Stroke>(), is_at_far_end = true
  for _ in 0..1 + dice.below(3) {
    rough = path.map(((x, y)) => (x + dice.below(11) - 5, y + dice.below(11) - 5))
    if dice.chance(0.5) {
      others.push(stroke(if dice.chance(0.5) { rough.reversed() } else { rough }))
    } else {
      own.extend((if is_at_far_end { rough.reversed() } else { rough })[1..])
      is_at_far_end = not is_at_far_end
    }
  }

  pipe = Stroke { ..stroke(own), pricks: [Prick { along: length, aim: -90 }] }
  others.insert(dice.below(others.size + 1), shut_at(pipe, along))
  expect Fountain(drawing_of(others)).supplied.ml == 0
  for edit other in others {
    other.valves = other.valves.map(valve => Valve { along: valve.along })
  }

  expect Fountain(drawing_of(others)).supplied.ml > 0
}

test "no water gets past a shut valve when its pipe is gone over by hand, which may slide it" (
  seed: u32,
) {
  var dice = random.new(seed)
  riser = Stroke { ..stroke([(400, 612), (400, 100)]), pricks: [Prick { along: 512, aim: -90 }] }
  var drawing = drawing_of([stroke([(132, 612), (700, 612)]), shut_at(riser, 200)])
  for _ in 0..4 {
    trail = List.filled_by(2 + dice.below(2), _ => (396 + dice.below(9), 320 + dice.below(180)))
    laid = sketch.straighten(points(trail), Fountain(drawing), 22.0) else continue
    edits.apply(edit drawing, :lay(laid, :medium))
    expect Fountain(drawing).supplied.ml == 0
  }
}

test "no water gets past a shut valve by a join between two ends on either side of it" {
  main = shut_at(
    Stroke { ..stroke([(132, 612), (700, 612)]), pricks: [Prick { along: 500, aim: -90 }] },
    268,
  )
  to_and_fro = [stroke([(406, 612), (350, 612), (394, 612)])]
  branches = [stroke([(395, 612), (395, 400)]), stroke([(406, 612), (600, 400)])]
  expect Fountain(drawing_of([main] + to_and_fro)).supplied.ml == 0

  // Each branch is still joined to its own side.
  split = Fountain(drawing_of([main] + branches))
  expect split.supplied.ml == 0 and split.run_at(Spot { stroke: 1, along: 100 }).is_wet
}

type Degrees = Int where 0 <= it <= 90
type Turn = Int where 28 <= it <= 152
type Miss = Int where -20 <= it <= 20

test "a pipe that only crosses or branches under a shut valve is wet from end to end" (
  climb: Degrees,
  turn: Turn,
  miss: Miss,
  is_branch: Bool,
) {
  (way, across) = (heading(F64(-climb).to_radians()), heading(F64(turn - climb).to_radians()))
  meeting = outlet + way * 200.0
  wheel = meeting + across * F64(miss)
  valved = Stroke { line: Polyline { corners: [wheel - across * 35.0, wheel + across * 35.0] } }
  fed = Stroke {
    line: Polyline { corners: [outlet, outlet + way * if is_branch { 200.0 } else { 400.0 }] },
  }

  expect Fountain(drawing_of([shut_at(valved, 35), fed])).runs
    .all(run => run.stroke == 0 or run.is_wet)
}

test "a shut valve stops a pipe that's traced over its own, even after a reload" with test_tabs {
  set_time_limit(120s)
  tab = open_tee()
  tap(tab, 400, 566)
  expect flow(tab) == 39
  drag(tab, [(404, 606), (394, 308)])
  for _ in 0..2 {
    expect saved(tab).strokes.size == 3 and flow(tab) == 39 and tab.is_visible("1 of 2")
    expect reading_at(tab, 400, 400) == dry_jet_words
    tab.reload()
  }

  tap(tab, 400, 566)
  expect flow(tab) == 75
}

test "a shut valve stops both passes of a stroke that goes up and back" with test_tabs {
  set_time_limit(120s)
  tab = open_empty_wall()
  drag(tab, [(132, 612), (700, 612)])
  drag(tab, [(400, 612), (400, 300), (400, 612)])
  tap(tab, 400, 400)
  expect flow(tab) == 37
  tap(tab, 400, 566)
  expect flow(tab) == 0
}

test "a shut valve doesn't stop a pipe that crosses it" with test_tabs {
  set_time_limit(120s)
  tab = open_tee()
  tab.click("Valve")
  for _ in 0..2 { tap(tab, 400, 500) }
  tab.click("Draw")
  drag(tab, [(250, 612), (250, 500), (550, 500)])
  tap(tab, 500, 500)
  expect flow(tab) == 76 and tab.is_visible("2 of 3") and reading_at(tab, 400, 400) == dry_jet_words
}
