import random { Rng }
import test_tabs { BrowserTab }
import ../hands {
  drag, flow, is_red, is_water, open_empty_wall, open_tee, reading_at, shut_words, store_drawing,
  tap,
}
import ../readings
import ../taps { after_tap }
import ./drawing { Prick, Stroke }
import ./fountain { Fountain }
import ./shapes { drawing_of, stroke }

fn reads_shut(drawing: Drawing, point: Point) -> Bool {
  reading = readings.at(Fountain(drawing), point, 22.0, :ml) else panic("it's in reach")
  expect reading.contains(" valve: ")
  reading.starts_with("Shut")
}

fn valves_from(edit dice: Rng, count: Int, first: Int, spread: Int) -> List<Valve> {
  List.filled_by(count, _ => Valve { along: first + dice.below(spread), is_open: dice.chance(0.6) })
}

// A plain model for a straight pipe, where it's enough to compare each valve with the next.
fn span_of(valves: [Valve], tee: Int, along: Int) -> (Int, Int) {
  side = valves.map(valve => valve.along).filter(other => (other < tee) == (along < tee)).sorted()
  var first = along, last = along
  for other in side {
    if last < other < last + 15 { last = other }
  }

  for other in reverse side {
    if first - 15 < other < first { first = other }
  }

  (first, last)
}

test "valves under 15 apart with no junction between read, turn and go as one, and no others do" (
  seed: u32,
) {
  var dice = random.new(seed)
  valves = valves_from(edit dice, 2 + dice.below(5), 100, 70)
  pipe = Stroke { ..stroke([(300, 300), (540, 120)]), valves }

  // The pipe is a 3, 4, 5 slope, so every fifth position is a whole point.
  steps = 15 + dice.below(25)
  (x, y) = (300 + 4 * steps, 300 - 3 * steps)
  drawing = drawing_of([pipe, stroke([(x, y), (x + 60, y + 80)])])
  for valve in valves {
    (first, last) = span_of(valves, 5 * steps, valve.along)
    is_shut = valves.any(other => first <= other.along <= last and not other.is_open)
    point = pipe.line.point_at(valve.along)
    expect reads_shut(drawing, point) == is_shut

    var expected = copy drawing
    for edit other in expected.strokes[0].valves {
      if first <= other.along <= last { other.is_open = is_shut }
    }

    expect after_tap(drawing, :draw, point) == expected
    expected.strokes[0].valves.retain(other => not first <= other.along <= last)
    expect after_tap(drawing, :erase, point) == expected
  }
}

test "where pipes lie along each other, what stops the water reads as shut, and taps bring it back" (
  seed: u32,
) {
  var dice = random.new(seed)
  there: List<(Int, Int)> = [(132, 612), (632, 612)]
  own = Stroke {
    ..stroke(there + [(132, 612)]),
    pricks: [Prick { along: 500, aim: -90 }],
    valves: valves_from(edit dice, dice.below(3), 200, 14)
      + valves_from(edit dice, dice.below(3), 786, 14),
  }

  traced = Stroke { ..stroke(there), valves: valves_from(edit dice, 1 + dice.below(2), 200, 14) }
  var drawing = drawing_of(if dice.chance(0.5) { [own, traced] } else { [traced, own] })
  point = traced.line.point_at(200 + dice.below(14))

  // There are three passes, with junctions between them, so each may take a tap.
  for _ in 0..3 {
    if Fountain(drawing).supplied.ml > 0 { break }
    expect reads_shut(drawing, point)
    drawing = after_tap(drawing, :draw, point)
  }

  expect Fountain(drawing).supplied.ml > 0 and not reads_shut(drawing, point)
  expect Fountain(after_tap(drawing, :draw, point)).supplied.ml == 0
}

test "two valves round a sharp corner share a wheel if the way across is under 15" {
  hook = stroke([(300, 300), (500, 300), (350, 420)])
  valves = [Valve { along: 190 }, Valve { along: 210, is_open: false }]
  expect reads_shut(drawing_of([Stroke { ..hook, valves }]), hook.line.point_at(190))
}

test "valves on two pipes that cross are their own" {
  level = Stroke {
    ..stroke([(300, 300), (700, 300)]),
    valves: [Valve { along: 195, is_open: false }],
  }

  upright = Stroke { ..stroke([(500, 100), (500, 500)]), valves: [Valve { along: 200 }] }
  drawing = drawing_of([level, upright])
  top = Point { x: 517.0, y: 300.0 }
  expect not reads_shut(drawing, top)
  expect after_tap(drawing, :erase, top) == drawing_of([level, Stroke { ..upright, valves: [] }])
}

// Fits a valve at this x and shuts it, and then fits one at 405.
fn fit_two_valves(tab: BrowserTab, x: Int) {
  tab.click("Valve")
  for tapped in [x, x, 405] { tap(tab, tapped, 612) }
}

test "a valve that slides onto a shut one is one with it" with test_tabs {
  set_time_limit(120s)
  tab = open_tee()
  fit_two_valves(tab, 432)
  expect reading_at(tab, 430, 612) == shut_words and flow(tab) == 37
  expect is_red(tab, 430, 604) and is_red(tab, 430, 620)
  for expected in [75, 37] {
    tap(tab, 430, 612)
    expect flow(tab) == expected
  }

  tab.click("Rub out")
  tap(tab, 430, 612)
  expect flow(tab) == 75 and reading_at(tab, 430, 612) == "Medium pipe: 39 mL a second."
}

test "a valve that a new line slides onto a shut one is one with it" with test_tabs {
  set_time_limit(120s)
  tab = open_empty_wall()
  drag(tab, [(132, 612), (700, 612)])
  fit_two_valves(tab, 432)
  tab.click("Draw")
  drag(tab, [(400, 300), (400, 612)])
  expect reading_at(tab, 430, 612) == shut_words
}

test "a valve that slides to 30 from a shut one has its own wheel" with test_tabs {
  set_time_limit(120s)
  tab = open_tee()
  fit_two_valves(tab, 460)
  expect reading_at(tab, 430, 612) == "Open valve: 0 mL a second. Tap it to shut it."
  expect reading_at(tab, 460, 612) == shut_words
  expect not is_red(tab, 430, 604) and is_red(tab, 460, 604)
}

test "a new junction parts two valves that were one, and Undo makes them one again" with test_tabs {
  set_time_limit(120s)
  tab = open_tee()
  fit_two_valves(tab, 440)
  expect reading_at(tab, 430, 612) == shut_words and flow(tab) == 37
  tab.click("Draw")
  drag(tab, [(500, 450), (435, 612)])
  expect reading_at(tab, 417, 612) == "Open valve: 0 mL a second. Tap it to shut it."
  expect reading_at(tab, 465, 612) == shut_words and flow(tab) == 37
  expect reading_at(tab, 490, 475) == "Medium pipe: full, but the water is still."
  tab.click("Undo")
  expect reading_at(tab, 430, 612) == shut_words and flow(tab) == 37
}

test "two valves that were saved close together show one wheel" with test_tabs {
  set_time_limit(120s)
  tab = open_empty_wall()
  valves = [Valve { along: 300 }, Valve { along: 314, is_open: false }]
  store_drawing(tab, drawing_of([Stroke { ..stroke([(132, 612), (700, 612)]), valves }]))
  expect is_red(tab, 446, 604) and is_water(tab, 422, 612)
}
