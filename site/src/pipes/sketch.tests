import math { tau }
import random
import ./point { at, heading }
import ./scribbles { scribbled }
import ./shapes { Doodle, doodled, drawing_of, line, on, points, stroke }

const bar = drawing_of([stroke([(300, 200), (600, 200)])])

fn pipe_from(trail: [(Int, Int)], drawing: Drawing = Drawing {}) -> Polyline? {
  straighten(points(trail), Fountain(drawing), 24.0)
}

test "wobbles are ironed out, corners are kept, and pipes are squared up" {
  trail = [(300, 300), (350, 305), (400, 298), (500, 306), (503, 380), (506, 450)]
  expect pipe_from(trail) == line([(300, 300), (500, 300), (500, 450)])
}

test "a slope that's meant is left alone" {
  expect pipe_from([(300, 300), (500, 340)]) == line([(300, 300), (500, 340)])
}

test "a dot, or a scribble on the hydrant, makes no pipe" {
  expect pipe_from([]) is none and pipe_from([(300, 300)]) is none
  expect pipe_from([(300, 300), (310, 310)]) is none
  expect pipe_from([(40, 520), (90, 650)]) is none
}

test "an end that's a little short of a pipe, or a little past it, is put on it" {
  expect pipe_from([(400, 400), (400, 220)], drawing: bar) == line([(400, 400), (400, 200)])
  expect pipe_from([(400, 180), (400, 400)], drawing: bar) == line([(400, 200), (400, 400)])
  expect pipe_from([(400, 400), (400, 170)], drawing: bar) == line([(400, 400), (400, 170)])
}

test "an end that's only just within reach of a slanting pipe is put on it" {
  zigzag = drawing_of([stroke([(132, 502), (342, 447), (202, 557), (482, 392)])])
  expect pipe_from([(900, 100), (394, 416)], drawing: zigzag) == line([(900, 100), (406, 437)])
}

test "a line from near a loose end carries on from that end" {
  expect pipe_from([(590, 205), (700, 400)], drawing: bar) == line([(600, 200), (700, 400)])
}

test "an end that's drawn on a pipe isn't pulled off it by a loose end that's near" {
  stub = drawing_of([bar.strokes[0], stroke([(400, 50), (400, 180)])])
  expect pipe_from([(550, 400), (405, 200)], drawing: stub) == line([(550, 400), (405, 200)])
  expect pipe_from([(405, 200), (550, 400)], drawing: stub) == line([(405, 200), (550, 400)])
}

test "an end that's drawn on a pipe isn't squared up onto the next one" {
  rails = drawing_of([bar.strokes[0], stroke([(300, 226), (600, 226)])])
  expect pipe_from([(900, 214), (500, 200)], drawing: rails) == line([(900, 214), (500, 200)])
}

test "a loop that's closed on itself isn't pulled open by a pipe that's near" {
  letter_p = [(400, 500), (400, 220), (550, 220), (550, 350), (400, 350)]
  neighbor = drawing_of([stroke([(380, 300), (380, 400)])])
  expect pipe_from(letter_p, drawing: neighbor) == line(letter_p)
  expect pipe_from(letter_p.reversed(), drawing: neighbor) == line(letter_p.reversed())
}

test "a line from anywhere on the hydrant starts at its outlet" {
  expect pipe_from([(60, 600), (100, 605), (140, 610), (400, 610)])
    == line([(132, 612), (400, 612)])
}

test "a line that leaves the hydrant above its outlet doesn't double back" {
  trail = [(70, 590), (115, 590), (150, 590), (250, 590)]
  expect pipe_from(trail) == line([(132, 612), (250, 590)])
  expect pipe_from(trail.reversed()) == line([(250, 590), (132, 612)])
}

test "a pipe that just missed the hydrant can be joined to it" {
  missed = drawing_of([stroke([(170, 612), (600, 612)])])
  expect pipe_from([(70, 600), (170, 612)], drawing: missed) == line([(132, 612), (170, 612)])
}

test "a circle that nearly meets itself is closed" {
  trail = List.filled_by(98, step => at(500.0, 300.0) + heading(tau * F64(step) / 100.0) * 100.0)
  circle = straighten(trail, Fountain(Drawing {}), 24.0) else panic("a circle makes a pipe")
  expect circle.corners.size >= 8 and circle.corners.first() == circle.corners.last()
}

test "a ring that's begun a little short of a pipe is put on it" {
  ring = [(450, 220), (550, 320), (450, 420), (350, 320), (450, 220)]
  expect pipe_from(ring, drawing: bar) == line([(450, 200)] + ring[1..4] + [(450, 200)])
}

test "a line that leaves the wall stays on it" {
  expect pipe_from([(600, 300), (5000, 300)]) == line([(600, 300), (1186, 300)])
}

test "a line that ends within reach of a pipe is joined" (doodles: [Doodle], x: u8, y: u8) {
  var drawing = doodled(doodles)
  end = at(130.0 + 1.5 * F64(x), 620.0 - F64(y))
  is_near = drawing.strokes.any(stroke => stroke.line.nearest(end, 24.0) is not none)
  laid = straighten([at(900.0, 100.0), end], Fountain(drawing), 24.0) else panic("the line is long")
  last = Spot { stroke: drawing.strokes.size, along: laid.length() }
  drawing.strokes.push(Stroke { line: laid })
  if is_near {
    expect joins.find(drawing).any(join => join.end == :pipe(last) or join.onto == last)
  }
}

// Lays a line that finishes on the strokes with these numbers, and then the same line backward. If
// an arch hides them there, it finishes on that.
fn expect_joins_one_of(numbers: [Int], drawing: Drawing, trail: [Point], reach: F64) {
  fountain = Fountain(drawing)
  shown: List<Int> = if fountain.arch_at(trail[trail.size - 1]) is some((arch, _)) {
    [arch.stroke]
  } else {
    numbers
  }

  for is_backward in [false, true] {
    laid = straighten(if is_backward { trail.reversed() } else { trail }, fountain, reach)
      else panic("the line is long enough")
    end = on(drawing.strokes.size, if is_backward { 0 } else { laid.length() })
    made = joins.find(Drawing { strokes: drawing.strokes + [Stroke { line: laid }] })
    expect made.any(join => join.end == end and shown.has(join.onto.stroke))
  }
}

fn strokes_at(drawing: Drawing, point: Point) -> List<Int> {
  List
    .filled_by(drawing.strokes.size, number => number)
    .filter(number => drawing.strokes[number].line.nearest(point, 1.0) is not none)
}

// How far a mouse may miss by, and a finger on a phone.
const reaches = [22.0, 38.0]

test "a line that ends on a pipe joins that pipe, whatever else is near" (seed: u32) {
  drawing = scribbled(seed)
  var dice = random.new(seed)
  for pipe in drawing.strokes {
    end = pipe.line.point_at(dice.below(pipe.line.length() + 1))
    if hydrant.covers(end) { continue }

    // The first two lines are nearly upright and nearly level, so they get squared up.
    slant = 28.0 * dice.float() - 14.0
    for start in [at(end.x + slant, 100.0), at(900.0, end.y + slant), at(900.0, 100.0)] {
      for reach in reaches {
        expect_joins_one_of(strokes_at(drawing, end), drawing, [start, end], reach)
      }
    }
  }
}

test "a line that ends on itself joins itself, whatever else is near" (seed: u32, x: u8, y: u8) {
  drawing = scribbled(seed)
  (left, top) = (130 + Int(x), 400 + Int(y) / 2)
  trail =
    points([(left, 100), (left, top + 90), (left + 90, top + 90), (left + 90, top), (left, top)])
  for reach in reaches {
    expect_joins_one_of(
      strokes_at(drawing, trail[4]) + [drawing.strokes.size],
      drawing,
      trail,
      reach,
    )
  }
}

test "a line from the hydrant joins the pipe that it ends on, if there's room for a pipe between" (
  x: u8,
  y: u8,
) {
  end = at(113.0 + F64(x / 2), 658.0 - F64(y / 2))
  if end.distance_to(wall.outlet) < 24.0 { return }
  away = (end + (end - wall.outlet).unit() * 10.0).rounded()
  drawing = drawing_of([Stroke { line: Polyline { corners: [end, away] } }])
  for reach in reaches {
    expect_joins_one_of([0], drawing, [at(70.0, 600.0), end], reach)
  }
}

test "only the ends that would join are marked" {
  expect joined_ends(Fountain(bar), line([(132, 612), (400, 200)]))
    == points([(132, 612), (400, 200)])
  expect joined_ends(Fountain(bar), line([(400, 400), (400, 200)])) == points([(400, 200)])
  expect joined_ends(Fountain(bar), line([(400, 400), (400, 100)])).is_empty()
}

test "an end is marked just if laying the line makes it join, whichever stroke it's on" (
  seed: u32,
) {
  drawing = scribbled(seed)
  before = Fountain(Drawing { strokes: drawing.strokes[..drawing.strokes.size - 1] })
  added = joins.find(drawing).filter(join => not before.joins.has(join))
  joined = added.map(join => match join.end {
    :pipe(end) if end.stroke < before.drawing.strokes.size => before.point_of(end)
    else => drawing.point_of(join.end)
  })

  marked = joined_ends(before, drawing.strokes[before.drawing.strokes.size].line)
  expect marked.all(point => joined.has(point)) and joined.all(point => marked.has(point))
}
