import ./point { Point }
import ./scribbles { scribbled }
import ./shapes { drawing_of, on, stroke }

const bar = stroke([(300, 200), (500, 200)])

fn join(end: Place, stroke: Size, along: Int) -> Join { Join { end, onto: Spot { stroke, along } } }

test "a stroke that ends on a pipe joins it, whichever was drawn first" {
  stem = stroke([(350, 400), (350, 200)])
  expect find(drawing_of([bar, stem])) == [join(on(1, 200), 0, 50)]
  expect find(drawing_of([stem, bar])) == [join(on(0, 200), 1, 50)]
}

test "a stroke that passes across a pipe doesn't join it, and nor does one that stops short" {
  expect find(drawing_of([bar, stroke([(350, 400), (350, 100)])])).is_empty()
  expect find(drawing_of([bar, stroke([(350, 400), (350, 216)])])).is_empty()
  expect find(drawing_of([bar, stroke([(350, 400), (350, 214)])])).size == 1
}

test "a corner on a pipe isn't an end" {
  expect find(drawing_of([bar, stroke([(350, 400), (400, 200), (450, 400)])])).is_empty()
}

test "a stroke can end on itself, at either end" {
  letter_p = [(300, 400), (300, 100), (400, 100), (400, 250), (300, 250)]
  expect find(drawing_of([stroke(letter_p)])) == [join(on(0, 650), 0, 150)]
  expect find(drawing_of([stroke(letter_p.reversed())])) == [join(on(0, 0), 0, 500)]
}

test "the hydrant feeds a pipe that touches its outlet" {
  expect find(drawing_of([stroke([(132, 612), (400, 612)])])) == [join(:outlet, 0, 0)]
  expect find(drawing_of([stroke([(160, 612), (400, 612)])])).is_empty()
}

test "a slanting pipe that finishes at the outlet is fed at its very end" {
  // It's 923.02 long, so its end is at 924.
  expect find(drawing_of([stroke([(900, 100), (132, 612)])])) == [join(:outlet, 0, 924)]
}

test "an end that's exactly 15 away is too far, from the side of a pipe or from the outlet" {
  expect find(drawing_of([bar, stroke([(350, 400), (350, 215)])])).is_empty()
  expect find(drawing_of([stroke([(147, 612), (400, 612)])])).is_empty()
  expect find(drawing_of([stroke([(146, 612), (400, 612)])])) == [join(:outlet, 0, 0)]
}

test "an end that's on two pipes joins both" {
  found =
    find(drawing_of([bar, stroke([(400, 100), (400, 300)]), stroke([(300, 100), (400, 200)])]))
  expect found == [join(on(2, 142), 0, 100), join(on(2, 142), 1, 100)]
}

test "a stroke has to get 15 away from an end before it makes another pass" {
  for (corner, joined) in [(214, [100]), (215, [100, 130])] {
    spike = stroke([(400, 100), (400, corner), (400, 100)])
    found = find(drawing_of([spike, stroke([(300, 200), (400, 200)])]))
    expect found.filter(made => made.end == on(1, 100)).map(made => made.onto.along) == joined
  }
}

// A plain model, which shares no measuring with the code. It has a point for each position.
fn beads(corners: [Point]) -> List<Point> {
  var found = List<Point>(), start = 0.0
  for index in 1..corners.size {
    (from, to) = (corners[index - 1], corners[index])
    length = (to.x - from.x).hypot(to.y - from.y)
    while F64(found.size) < start + length - 1e-9 {
      found.push(from + (to - from) * ((F64(found.size) - start) / length))
    }

    start += length
  }

  if found.is_empty() { found.push(corners[0]) }
  found + [corners[corners.size - 1]]
}

fn is_unbroken(gaps: [F64], one: Int, other: Int, reach: F64) -> Bool {
  gaps[min(one, other)..max(one, other) + 1].all(gap => gap < reach)
}

test "an end joins each pass that's within 15 of it once, at the nearest place" (seed: u32) {
  drawing = scribbled(seed)
  found = find(drawing)
  pipes = drawing.strokes.map(pipe => beads(pipe.line.corners))
  var tips: List<(Place, Point)> = [(:outlet, Point { x: 132.0, y: 612.0 })]
  for number, pipe in pipes {
    for along in [0, pipe.size - 1] { tips.push((on(number, along), pipe[along])) }
  }

  expect found.all(made => tips.any(((end, _)) => end == made.end))
  for (end, tip) in tips {
    for number, pipe in pipes {
      gaps = List.filled_by(pipe.size, along => {
        is_neck = end is :pipe(spot) and spot.stroke == number and (along - spot.along).abs() < 40
        if is_neck { F64.infinity() } else { (pipe[along].x - tip.x).hypot(pipe[along].y - tip.y) }
      })

      joined = found
        .filter(made => made.end == end and made.onto.stroke == number)
        .map(made => made.onto.along)

      // Between two beads, a pipe may be up to half a unit nearer or further than they are.
      for along, gap in gaps {
        if gap > 14.999 { continue }
        expect joined.any(made => is_unbroken(gaps, along, made, 15.5) and gaps[made] < gap + 1.0)
      }

      for index, made in joined {
        expect gaps[made] < 15.5
        expect not joined[..index].any(other => is_unbroken(gaps, other, made, 14.5))
      }
    }
  }
}
