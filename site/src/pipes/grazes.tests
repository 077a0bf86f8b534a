import ./bridges { Bridge }
import ./drawing { Drawing, Spot, Stroke }
import ./fountain { Fountain }
import ./lettering
import ./point { Point }
import ./samples { Sample }
import ./scribbles { scribbled }
import ./shapes { drawing_of, stroke }

const upright = stroke([(400, 600), (400, 300)])

fn bent_at(x: Int) -> Stroke { stroke([(250, 450), (x, 450), (300, 520)]) }

// The strokes that go over and under, for each bridge.
fn hops(strokes: [Stroke]) -> List<(Int, Int)> {
  Fountain(drawing_of(strokes)).bridges.map(hop => (hop.over.stroke, hop.under.stroke))
}

test "a corner hops a pipe that it's within 15 of, whichever came first, and doesn't join it" {
  bend = bent_at(each(386..400))
  expect hops([upright, bend]) == [(1, 0)] and hops([bend, upright]) == [(0, 1)]
  expect Fountain(drawing_of([upright, bend])).joins.is_empty()
  expect hops([upright, bent_at(385)]).is_empty()
}

test "a corner that reaches a pipe, or pokes through it, has only its crossings' bridges" {
  for (x, count) in [(400, 1), (401, 2), (414, 2)] {
    expect hops([upright, bent_at(x)]) == List.filled(count, (1, 0))
    expect hops([bent_at(x), upright]) == List.filled(count, (1, 0))
  }
}

test "a corner hops another pass of its own stroke, but not the pass that it's in" {
  letter_k = [(400, 600), (400, 300), (250, 300), (250, 450), (394, 450), (300, 520)]
  expect hops([stroke(letter_k)]) == [(0, 0)] and hops([stroke(letter_k.reversed())]) == [(0, 0)]
  expect hops([stroke([(400, 600), (400, 300), (404, 500)])]).is_empty()
  expect hops([stroke([(400, 600), (400, 300), (400, 312), (400, 300), (400, 200)])]).is_empty()
}

test "two corners that touch each other share a bridge" {
  expect hops([bent_at(394), stroke([(550, 400), (402, 450), (550, 520)])]) == [(1, 0)]
}

test "a corner gets no bridge if the two are joined within 22 of it" {
  for (x, count) in [(372, 0), (371, 1)] {
    hooked = stroke([(400, 600), (400, 300), (x, 300), (x, 450)])
    expect hops([stroke([(250, 450), (394, 450), (340, 520)]), hooked]).size == count
  }

  // One end that's on both joins them, but not one that's on just one.
  expect hops([upright, bent_at(394), stroke([(600, 450), (400, 450)])]).is_empty()
  expect hops([upright, bent_at(388), stroke([(600, 450), (406, 450)])]) == [(1, 0)]
}

test "no letter has a bridge, and the pictures only have the two of the whale's fin" {
  for letter in "ABCDEFGHIJKLMNOPQRSTUVWXYZ".chars {
    for count in 1..=12 {
      expect Fountain(lettering.write("{letter}".repeat(count))).bridges.is_empty()
    }
  }

  expect Sample.all.map(sample => Fountain(sample.drawing()).bridges.size) == [2, 0, 0]
}

// A plain model. A part of a corner's own stroke is another pass if the stroke has gone 15 away in
// between.
fn is_touched(drawing: Drawing, number: Size, index: Size, other: Size) -> Bool {
  (corners, parts) = (drawing.strokes[other].line.corners, drawing.strokes[other].line.segments())
  point = drawing.strokes[number].line.corners[index]
  List.filled_by(corners.size - 1, at => at).any(at => {
    parts[at].distance_to(point) < 15.0
      and (other != number
        or corners[min(at + 1, index)..max(at + 1, index)].any(
          corner => corner.distance_to(point) >= 15.0
        ))
  })
}

fn is_joined(fountain: Fountain, point: Point, number: Size, other: Size) -> Bool {
  near = fountain.joins.filter(join => {
    [join.end, :pipe(join.onto)].any(
      place => fountain.drawing.point_of(place).distance_to(point) <= 22.0
    )
  })

  near.any(one => {
    (one.end is :pipe(end)
        and [(number, other), (other, number)].has((end.stroke, one.onto.stroke)))
      or near.any(two => {
        two != one and two.end == one.end and (one.onto.stroke, two.onto.stroke) == (number, other)
      })
  })
}

fn bridges_by(fountain: Fountain, corner: Spot, other: Size) -> List<Bridge> {
  fountain.bridges.filter(
    hop => [(hop.over, hop.under), (hop.under, hop.over)].any(((one, two)) => {
      one.stroke == corner.stroke and (one.along - corner.along).abs() <= 22 and two.stroke == other
    })
  )
}

test "every corner on a pipe is joined or bridged there, and only those get a bridge of their own" (
  seed: u32,
) {
  fountain = Fountain(scribbled(seed))
  drawing = fountain.drawing
  crossings = bridges.find(drawing, fountain.joins)
  var unexplained = fountain.bridges.filter(hop => not crossings.has(hop))
  for number, pipe in drawing.strokes {
    for index, part in pipe.line.segments() {
      corner = Spot { stroke: number, along: part.start.round().to_int_clamped() }
      for other in 0..drawing.strokes.size {
        if index == 0 or not is_touched(drawing, number, index, other) { continue }
        if is_joined(fountain, part.from, number, other) { continue }
        found = bridges_by(fountain, corner, other)
        expect not found.is_empty()
        if found.any(hop => crossings.has(hop)) { continue }
        unexplained.retain(hop => hop.over != corner or hop.under.stroke != other)
      }
    }
  }

  expect unexplained.is_empty()
}
