import ./shapes { drawing_of, on, stroke }

const bar = stroke([(300, 200), (500, 200)])

fn join(end: Place, stroke: Size, along: Int) -> Join { Join { end, onto: Spot { stroke, along } } }

test "a stroke that ends on a pipe joins it, whichever was drawn first" {
  stem = stroke([(350, 400), (350, 200)])
  expect find(drawing_of([bar, stem])) == [join(on(1, 200), 0, 50)]
  expect find(drawing_of([stem, bar])) == [join(on(0, 200), 1, 50)]
}

test "a stroke that passes across a pipe doesn't join it, and nor does one that stops short" {
  expect find(drawing_of([bar, stroke([(350, 400), (350, 100)])])).is_empty()
  expect find(drawing_of([bar, stroke([(350, 400), (350, 216)])])).is_empty()
  expect find(drawing_of([bar, stroke([(350, 400), (350, 214)])])).size == 1
}

test "a corner on a pipe isn't an end" {
  expect find(drawing_of([bar, stroke([(350, 400), (400, 200), (450, 400)])])).is_empty()
}

test "a stroke can end on itself, at either end" {
  letter_p = [(300, 400), (300, 100), (400, 100), (400, 250), (300, 250)]
  expect find(drawing_of([stroke(letter_p)])) == [join(on(0, 650), 0, 150)]
  expect find(drawing_of([stroke(letter_p.reversed())])) == [join(on(0, 0), 0, 500)]
}

test "the hydrant feeds a pipe that touches its outlet" {
  expect find(drawing_of([stroke([(132, 612), (400, 612)])])) == [join(:outlet, 0, 0)]
  expect find(drawing_of([stroke([(160, 612), (400, 612)])])).is_empty()
}
