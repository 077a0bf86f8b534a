import json
import ./pipes/drawing { Prick, Stroke, Valve }
import ./pipes/point { at, heading }
import ./pipes/polyline { Polyline }
import ./pipes/shapes { drawing_of, line, points, stroke }
import ./pipes/wall
import ./taps { after_tap, tap_on }

const jet = Spot { stroke: 0, along: 100 }
const valve = Spot { stroke: 0, along: 200 }

// A pipe with a jet at x = 400 and a valve at 500, and a bare pipe below it.
fn outcome(tool: Tool, path: [(Int, Int)]) -> Edit? {
  top = Stroke {
    ..stroke([(300, 200), (700, 200)]),
    pricks: [Prick { along: 100, aim: -90 }],
    valves: [Valve { along: 200 }],
  }

  fountain = Fountain(drawing_of([top, stroke([(300, 300), (700, 300)])]))
  var gesture = Gesture(fountain, points(path)[0], 22.0)
  for point in points(path) { gesture.move_to(point) }
  gesture.outcome(fountain, tool, :fat)
}

test "a tap on a pipe does what the tool says" {
  spot = Spot { stroke: 1, along: 50 }
  expect outcome(:draw, [(350, 310)]) == :prick(spot, -76)
  expect outcome(:valve, [(350, 310)]) == :fit_valve(spot)
  expect outcome(:resize, [(350, 310)]) == :resize(1)
  expect outcome(:erase, [(350, 310)]) == :remove([1])
  expect outcome(:draw, [(350, 330)]) is none
}

test "a tap near a jet or a valve goes to that, and not to its pipe" {
  expect outcome(:draw, [(415, 200)]) == :widen(jet) and outcome(:erase, [(415, 200)]) == :plug(jet)
  expect outcome(:draw, [(490, 200)]) == :turn_valve(valve)
  expect outcome(:erase, [(490, 200)]) == :remove_valve(valve)
}

const level = stroke([(300, 300), (700, 300)])
const upright = stroke([(500, 150), (500, 450)])
const crossed = drawing_of([level, upright])

test "with every tool, a tap on an arch means the top pipe" {
  top = Spot { stroke: 1, along: 150 }
  expect tap_on(crossed, :draw, at(514.0, 300.0)) is some(:prick(spot, _)) and spot == top
  expect tap_on(crossed, :valve, at(514.0, 300.0)) == :fit_valve(top)
  expect tap_on(crossed, :resize, at(514.0, 300.0)) == :resize(1)
  expect tap_on(crossed, :erase, at(514.0, 300.0)) == :remove([1])
}

test "a jet or a valve comes before an arch, and an arch before the hydrant" {
  below = Spot { stroke: 0, along: 230 }
  pricked = Stroke { ..level, pricks: [Prick { along: 230, aim: -90 }] }
  valved = Stroke { ..level, valves: [Valve { along: 230 }] }
  expect tap_on(drawing_of([pricked, upright]), :erase, at(514.0, 300.0)) == :plug(below)
  expect tap_on(drawing_of([valved, upright]), :erase, at(514.0, 300.0)) == :remove_valve(below)

  on_hydrant = [stroke([(14, 540), (200, 540)]), stroke([(60, 400), (60, 650)])]
  expect tap_on(drawing_of(on_hydrant), :erase, at(77.0, 540.0)) == :remove([1])
}

test "a valve that has slid under a jet can still be tapped, by its rim" {
  var drawing = drawing_of([Stroke { ..level, pricks: [Prick { along: 230, aim: -90 }] }])
  edits.apply(edit drawing, :fit_valve(Spot { stroke: 0, along: 205 }))
  edits.apply(edit drawing, :lay(line([(500, 300), (500, 400)]), :thin))
  shared = Spot { stroke: 0, along: 230 }
  expect tap_on(drawing, :draw, at(533.0, 300.0)) == :widen(shared)
  expect tap_on(drawing, :draw, at(540.0, 300.0)) == :turn_valve(shared)
}

test "where a stroke crosses itself, a tap on the arch means the upper pass" {
  looped = stroke([(300, 300), (700, 300), (700, 150), (500, 150), (500, 450)])
  expect tap_on(drawing_of([looped]), :valve, at(514.0, 300.0))
    == :fit_valve(Spot { stroke: 0, along: 900 })
  expect tap_on(drawing_of([looped]), :valve, at(486.0, 300.0))
    == :fit_valve(Spot { stroke: 0, along: 186 })
}

test "of two arches that overlap, a tap means the one on top" {
  expect tap_on(
    drawing_of([level, upright, stroke([(400, 200), (600, 400)])]),
    :erase,
    at(514.0, 290.0),
  ) == :remove([2])
}

// A plain model, which is how far a point is outside the paint on a stroke.
fn gap_to_paint(fountain: Fountain, number: Size, point: Point) -> F64 {
  pipe = fountain.drawing.strokes[number]
  gaps = List.filled_by(pipe.line.length() + 1, along => {
    fountain.point_of(Spot { stroke: number, along }).distance_to(point)
  })

  (gaps.min() else panic("a pipe has a start")) - pipe.bore.radius - 1.5
}

type Degrees = Int where 0 <= it < 360

test "a tap by a crossing takes the pipe that shows there, at any angle" (
  lower: (Degrees, Bore),
  upper: (Degrees, Bore),
) {
  middle = at(600.0, 300.0)
  fountain = Fountain(drawing_of([lower, upper].map(((degrees, bore)) => {
    half = heading(F64(degrees).to_radians()) * 120.0
    Stroke { line: Polyline { corners: [middle - half, middle + half] }, bore }
  })))

  for x in -60..=60 by 5 {
    for y in -60..=60 by 5 {
      point = middle + at(F64(x), F64(y))
      (below, above) = (gap_to_paint(fountain, 0, point), gap_to_paint(fountain, 1, point))
      shown = if above < -0.5 { 1 } else if above > 4.0 and below < -0.5 { 0 } else { continue }
      expect target_at(fountain, point, 22.0) is some(:pipe(spot)) and spot.stroke == shown
    }
  }
}

// The wall after a line has been drawn on it, and the end of that line which was drawn at `end`.
fn after_line(before: Fountain, end: Point, far: Point, is_start: Bool) -> (Fountain, Spot) {
  var gesture = Gesture(before, if is_start { end } else { far }, 22.0)
  gesture.move_to(if is_start { far } else { end })
  var drawing = copy before.drawing
  edits.apply(edit drawing, gesture.outcome(before, :draw, :medium) else panic("it makes a pipe"))
  number = drawing.strokes.size - 1
  along = if is_start { 0 } else { drawing.strokes[number].line.length() }
  (Fountain(drawing), Spot { stroke: number, along })
}

type Offset = Int where -30 <= it <= 30

test "an end that's drawn anywhere on an arch makes a junction of its crossing" (
  way: Degrees,
  slant: Offset,
  along: Offset,
  across: Offset,
  is_start: Bool,
) {
  middle = at(600.0, 300.0)
  before = Fountain(drawing_of([way + 90 + 2 * slant, way].map(degrees => {
    half = heading(F64(degrees).to_radians()) * 120.0
    Stroke { line: Polyline { corners: [middle - half, middle + half] } }
  })))

  on_arch = before.point_of(Spot { stroke: 1, along: 120 + along })
  end = on_arch + heading(F64(way + 90).to_radians()) * (F64(across) / 4.0)
  (after, tip) = after_line(before, end, at(1000.0, 100.0), is_start)
  expect after.drawing.point_of(:pipe(tip)) == middle
  expect after.joins.filter(join => join.end == :pipe(tip)).map(join => join.onto.stroke) == [0, 1]
  expect after.bridges.is_empty()
}

test "an end on a corner's arch joins both pipes there" {
  x = each(486, 494, 499)
  before = Fountain(drawing_of([stroke([(350, 300), (x, 300), (400, 370)]), upright]))
  top = before.point_of(before.bridges[0].over)
  (after, tip) = after_line(before, top, at(800.0, 400.0), false)
  expect Set.of(after.joins.filter(join => join.end == :pipe(tip)).map(join => join.onto.stroke))
      .keys()
    == [0, 1]
  expect after.bridges.is_empty()
}

test "an end on a shared arch goes to the nearest of its crossings" {
  before = Fountain(drawing_of([upright, stroke([(540, 150), (540, 450)]), level]))
  for (x, crossing) in [(480.0, 500.0), (515.0, 500.0), (525.0, 540.0)] {
    (after, tip) = after_line(before, at(x, 287.0), at(520.0, 40.0), false)
    expect after.drawing.point_of(:pipe(tip)) == at(crossing, 300.0)
  }
}

test "no end is left under an arch, wherever it's drawn" (x: Offset, y: Offset, lean: Offset) {
  end = at(515.0 + F64(x), 300.0 + F64(y))
  before = Fountain(crossed)
  (after, tip) = after_line(before, end, at(end.x + F64(lean) / 2.0, 600.0), false)
  expect after.bridges.all(hop => hop.over.stroke != 1)
    or after.joins.any(join => join.end == :pipe(tip) and join.onto.stroke == 1)
    or gap_to_paint(before, 1, after.drawing.point_of(:pipe(tip))) > 0.0
}

test "an end that's just past the foot of an arch stays there, and so does one on the hydrant" {
  (after, tip) = after_line(Fountain(crossed), at(500.0, 335.0), at(700.0, 500.0), true)
  expect after.drawing.point_of(:pipe(tip)) == at(500.0, 335.0)

  over_outlet = drawing_of([stroke([(157, 500), (157, 650)]), stroke([(20, 612), (300, 612)])])
  (fed, start) = after_line(Fountain(over_outlet), at(70.0, 560.0), at(300.0, 300.0), true)
  expect fed.drawing.point_of(:pipe(start)) == wall.outlet
}

test "a shaky tap is still a tap, but a loop back to the start isn't" {
  expect outcome(:draw, [(400, 200), (410, 210)]) == :widen(jet)
  expect outcome(:draw, [(800, 400), (900, 400), (900, 500), (800, 400)]) is some(:lay(_, _))
}

test "a drag aims a jet, and from anywhere else it draws" {
  expect outcome(:draw, [(400, 200), (300, 100)]) == :aim(jet, -135)
  expect outcome(:draw, [(600, 200), (600, 500)]) == :lay(line([(600, 200), (600, 500)]), :fat)
}

test "one quick swipe rubs out every pipe that it crosses" {
  expect outcome(:erase, [(600, 100), (600, 400)]) == :remove([0, 1])
  expect outcome(:erase, [(600, 250), (600, 400)]) == :remove([1])
}

// A slow hand is heard from at every `step` of the way.
fn drawn_slowly(fountain: Fountain, path: [(Int, Int)], step: F64) -> Edit? {
  corners = points(path)
  var gesture = Gesture(fountain, corners[0], 22.0)
  for index in 1..corners.size {
    (from, way) = (corners[index - 1], corners[index] - corners[index - 1])
    for count in 1..(way.length() / step).ceil().to_int_clamped() {
      gesture.move_to(from + way.unit() * (step * F64(count)))
    }

    gesture.move_to(corners[index])
  }

  gesture.outcome(fountain, :draw, :fat)
}

// It goes to and fro across the wall, with 1,000 units in each row.
fn serpent(rows: Int) -> List<(Int, Int)> {
  List.filled_by(2 * rows, at => (if at % 4 is 0 | 3 { 160 } else { 1160 }, 20 + 30 * (at / 2)))
}

fn expect_kept(path: [(Int, Int)], step: F64) {
  some(:lay(laid, _)) = drawn_slowly(Fountain(Drawing {}), path, step) else panic("it makes a pipe")
  expect laid.corners.size == path.size
  for index, corner in points(path) { expect laid.corners[index].distance_to(corner) < 5.0 }
}

test "a long line that's drawn slowly is kept to its end" { expect_kept(serpent(5), 1.0) }

test "any line that the wall has room for is kept, at any speed" {
  expect_kept(serpent(each(1, 10, 22)), each(0.5, 1.0, 2.9, 3.0, 6.1, 50.0))
}

test "however far a gesture has wandered, it ends where it's let go" (x: u8, y: u8) {
  end = points([(200 + Int(x), 200 + Int(y))])[0]
  var gesture = Gesture(Fountain(Drawing {}), end, 22.0)
  for lap in 0..100 {
    gesture.move_to(points([(if lap % 2 == 0 { 1100 } else { 100 }, 100)])[0])
  }

  gesture.move_to(end)
  expect gesture.tip().distance_to(end) < 1.0 and gesture.trail.size < 10_000
}

type Reach = Int where 0 <= it < 30
data Move { tool: Tool, bore: Bore, path: List<(Reach, Reach)> }

test "no run of gestures breaks the drawing, even off the wall's edge" (moves: [Move]) {
  var drawing = Drawing {}
  for move in moves[..min(moves.size, 12)] {
    path = points(move.path[..min(move.path.size, 4)].map(((x, y)) => (13 * x - 30, 740 - 13 * y)))
    fountain = Fountain(drawing)
    var gesture = Gesture(fountain, path.first() else continue, 22.0)
    for point in path { gesture.move_to(point) }
    edits.apply(edit drawing, gesture.outcome(fountain, move.tool, move.bore) else continue)
    expect json.try_decode<Drawing>(json.encode(drawing)) == drawing
  }

  fountain = Fountain(drawing)
  expect fountain.jets.sum(found => found.amount.ml) == fountain.supplied.ml
}

test "a second valve isn't fitted on top of a shut one, where no tap could open them both" {
  var drawing = drawing_of([stroke([(300, 200), (600, 200)])])

  // The valve goes a unit short of the end, so the third tap reaches the pipe but not the valve.
  for x in [600.0, 600.0, 622.0, 600.0] { drawing = after_tap(drawing, :valve, at(x, 200.0)) }
  expect drawing.strokes[0].valves == [Valve { along: 299, is_open: true }]
}
