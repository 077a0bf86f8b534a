import ./hands { figure_in }
import ./pipes/drawing { Bore, Hole, Place, Prick, Stroke, Valve }
import ./pipes/lettering
import ./pipes/samples { Sample }
import ./pipes/scribbles { scribbled }
import ./pipes/shapes { drawing_of, on, points, stroke }
import ./units { Unit }

fn read_at(strokes: [Stroke], x: Int, y: Int, unit: Unit = :ml) -> Text? {
  at(Fountain(drawing_of(strokes)), points([(x, y)])[0], 22.0, unit)
}

// It's drawn toward the hydrant, so its water runs backward. The jet is at x = 532, with an open
// valve before it at 332 and a shut one after it at 732.
const backward = Stroke {
  ..stroke([(932, 612), (132, 612)]),
  pricks: [Prick { along: 400, aim: -90 }],
  valves: [Valve { along: 600 }, Valve { along: 200, is_open: false }],
}

test "a rate reads the same whichever way its pipe was drawn, and each valve reads as itself" {
  expect read_at([backward], 232, 612) == "Medium pipe: 39 mL a second."
  expect read_at([backward], 332, 612) == "Open valve: 39 mL a second. Tap it to shut it."
  expect read_at([backward], 632, 612) == "Medium pipe: full, but the water is still."
  expect read_at([backward], 732, 612) == "Shut valve: nothing gets through. Tap it to open it."
  expect read_at([backward], 832, 612)
    == "Medium pipe: dry, as it has no open route to the hydrant."
}

test "in cups, only the amounts change" {
  expect [232, 332, 632, 732, 832].filter_map(x => read_at([backward], x, 612, unit: :cups)) == [
    "Medium pipe: 9 cups a minute.",
    "Open valve: 9 cups a minute. Tap it to shut it.",
    "Medium pipe: full, but the water is still.",
    "Shut valve: nothing gets through. Tap it to open it.",
    "Medium pipe: dry, as it has no open route to the hydrant.",
  ]
}

test "a trickle is less than a cup, whichever way it runs, but a still valve has none" {
  // The gusher leaves just enough pressure to reach the pinprick.
  feeder = Stroke {
    ..stroke([(132, 612), (1000, 612)]),
    bore: :thin,
    pricks: [Prick { along: 768, aim: -90, hole: :gusher }],
  }

  riser = Stroke {
    ..stroke([(1000, 100), (1000, 612)]),
    pricks: [Prick { along: 330, aim: -90 }],
    valves: [Valve { along: 100 }, Valve { along: 400 }],
  }

  expect [612, 560, 500, 430, 200].filter_map(y => read_at([feeder, riser], 1000, y, unit: :cups))
    == [
      "Junction: 0 in, and 0 out.",
      "Medium pipe: less than a cup a minute.",
      "Open valve: less than a cup a minute. Tap it to shut it.",
      "Pinprick: less than a cup a minute, at 0% pressure.",
      "Open valve: 0 cups a minute. Tap it to shut it.",
    ]
}

test "a junction lists every pipe that feeds it" {
  // The two ways to the tee are 400 and 800 long, so the first takes two thirds of the 39.
  feeder = Stroke { ..stroke([(132, 612), (932, 612)]), pricks: [Prick { along: 600, aim: -90 }] }
  detour = stroke([(132, 612), (132, 412), (532, 412), (532, 612)])
  expect read_at([feeder, detour], 532, 612) == "Junction: 26 + 13 in, and 39 out."
}

test "a junction with no water says so" {
  tee = [stroke([(300, 200), (600, 200)]), stroke([(400, 200), (400, 400)])]
  expect read_at(tee, 400, 200, unit: each(Unit.all)) == "Junction: nothing in, and nothing out."
}

test "each of two tees that are side by side reads as itself" {
  left = Stroke { ..stroke([(500, 612), (400, 400)]), pricks: [Prick { along: 200, aim: -90 }] }
  right = Stroke { ..stroke([(515, 612), (615, 400)]), pricks: [Prick { along: 200, aim: -90 }] }
  strokes = [stroke([(132, 612), (900, 612)]), left, right]
  expect read_at(strokes, 500, 612) == "Junction: 72 in, and 36 + 36 out."
  expect read_at(strokes, 515, 612) == "Junction: 36 in, and 36 out."
  expect read_at(strokes, 500, 612, unit: :cups) == "Junction: 17 in, and 9 + 8 out."
  expect read_at(strokes, 515, 612, unit: :cups) == "Junction: 9 in, and 9 out."
}

test "the sum that's read right on a junction is that of a junction at that point" (seed: u32) {
  fountain = Fountain(scribbled(seed))
  for join in fountain.joins {
    point = fountain.point_of(join.onto)
    here = fountain.joins.filter(other => fountain.point_of(other.onto) == point)
    found = junction_by(fountain, join.onto, :ml) else panic("there's a junction here")
    expect here.any(other => sums(junction.balance(fountain, other), :ml) == found)
  }
}

// Some water on its way, with the figure that its own reading gives, where words such as "less than
// a cup" or "dry" stand for 0. The main stands for all that's outside the pipes.
data Passage { from: Place, to: Place, rate: Int, figure: Int }

fn passages(fountain: Fountain, unit: Unit) -> List<Passage> {
  supplied = figure_in(hydrant(fountain, unit)) else 0
  var found: List<Passage> = [
    Passage { from: :main, to: :outlet, rate: fountain.supplied.ml, figure: supplied },
  ]
  for run in fountain.runs {
    spot = Spot { stroke: run.stroke, along: run.from }
    figure = figure_in(pipe(fountain, spot, unit)) else 0
    if fountain.drawing.strokes[run.stroke].valves.any(fitted => fitted.along == run.from) {
      expect (figure_in(valve(fountain, spot, unit)) else 0) == figure
    }

    (start, end) = (on(run.stroke, run.from), on(run.stroke, run.to))
    (from, to) = if run.amount.ml > 0 { (start, end) } else { (end, start) }
    found.push(Passage { from, to, rate: run.amount.ml.abs(), figure })
  }

  for spout in fountain.jets {
    figure = figure_in(jet(spout, unit)) else 0
    found.push(Passage { from: :pipe(spout.spot), to: :main, rate: spout.amount.ml, figure })
  }

  found
}

// The moving water that enters a place and all that's joined to it, and the water that leaves.
fn ways_at(fountain: Fountain, all: [Passage], place: Place) -> (List<Passage>, List<Passage>) {
  var here = Set.of([place])
  while fountain.joins.first_where(join => here.has(join.end) != here.has(:pipe(join.onto)))
      is some(join) {
    here.add(join.end)
    here.add(:pipe(join.onto))
  }

  moving = all.filter(way => way.rate > 0 and here.has(way.from) != here.has(way.to))
  (moving.filter(way => here.has(way.to)), moving.filter(way => here.has(way.from)))
}

fn sum_from(ways: (List<Passage>, List<Passage>)) -> Text {
  if ways.0.is_empty() { return "Junction: nothing in, and nothing out." }
  terms = [ways.0, ways.1].map(
    side => side.map(way => way.figure).sorted().reversed().map(figure => "{figure}").join(" + ")
  )
  "Junction: {terms[0]} in, and {terms[1]} out."
}

fn expect_figures_agree(fountain: Fountain, unit: Unit) {
  all = passages(fountain, unit)
  per_ml = if unit == :cups { 0.24 } else { 1.0 }
  expect all.all(way => (F64(way.figure) - per_ml * F64(way.rate)).abs() < 0.99)
  expect F64(all[0].figure) == (per_ml * F64(fountain.supplied.ml)).round()

  var do_nearest_balance = true
  for place in Set.of(all.flat_map(way => [way.from, way.to])) {
    (entering, leaving) = ways_at(fountain, all, place)
    expect entering.sum(way => way.figure) == leaving.sum(way => way.figure)
    nearest = [entering, leaving].map(side => side.sum(way => (per_ml * F64(way.rate)).round()))
    if nearest[0] != nearest[1] { do_nearest_balance = false }
  }

  expect not do_nearest_balance
    or all.all(way => F64(way.figure) == (per_ml * F64(way.rate)).round())
  for join in fountain.joins {
    here =
      fountain.joins.filter(other => fountain.point_of(other.onto) == fountain.point_of(join.onto))
    shown = junction_by(fountain, join.onto, unit)
    expect here.any(other => shown == sum_from(ways_at(fountain, all, other.end)))
  }
}

test "all of a wall's readings agree and balance, and are the nearest if those do" (seed: u32) {
  var drawing = scribbled(seed)
  for _ in 0..2 {
    for unit in Unit.all { expect_figures_agree(Fountain(drawing), unit) }

    // There's more to share out with the valves open.
    for edit stroke in drawing.strokes {
      for edit fitted in stroke.valves { fitted.is_open = true }
    }
  }
}

test "the figures in cups agree and balance for the pictures, and for a name of any length" {
  for sample in Sample.all { expect_figures_agree(Fountain(sample.drawing()), :cups) }
  for size in 1..=12 {
    expect_figures_agree(Fountain(lettering.write("Bartholomews".first_bytes(size))), :cups)
  }
}

test "the figures in cups agree and balance on a thin grid with 60 jets, many only a trickle" {
  rows = List.filled_by(6, row => Stroke {
    ..stroke([(132, 612 - 100 * row), (1132, 612 - 100 * row)]),
    bore: :thin,
    pricks: List.filled_by(10, at => Prick {
      along: 50 + 100 * at,
      aim: -90,
      hole: Hole.all[(row + at) % 3],
    }),
  })

  rungs = List.filled_by(25, at => {
    (x, y) = (132 + 200 * (at % 5), 612 - 100 * (at / 5))
    Stroke { ..stroke([(x, y), (x, y - 100)]), bore: Bore.all[at % 3] }
  })

  fountain = Fountain(drawing_of(rows + rungs))
  expect fountain.jets.any(spout => 0 < spout.amount.ml < 4)
  expect_figures_agree(fountain, :cups)
}
