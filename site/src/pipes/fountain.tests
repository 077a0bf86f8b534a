import math { pi }
import random
import ./drawing { Bore, Hole, Place, Prick, Stroke, Valve }
import ./point { at, heading }
import ./polyline { Polyline }
import ./scribbles { scribbled }
import ./shapes { Doodle, doodled, drawing_of, on, pricked, stroke }

fn rates(strokes: [Stroke]) -> List<Int> {
  Fountain(drawing_of(strokes)).jets.map(jet => jet.amount.ml)
}

const feeder = stroke([(132, 612), (1132, 612)])

test "a jet's pressure is what's left after the hydrant, the pipe and the climb" {
  // At 35 mL a second, the hydrant takes 28, the 700 of pipe take 30, and the climb takes 300.
  riser = pricked(stroke([(132, 612), (532, 612), (532, 312)]), [700])
  [jet] = Fountain(drawing_of([riser])).jets else panic("there's one jet")
  expect jet.amount.ml == 35 and jet.pressure.is_near(1242.0, 1.0) and percent(jet.pressure) == 78
}

test "each size of pipe and of hole gives what the formulas do" {
  for (bore, radius) in [(Bore.thin, 4.5), (Bore.medium, 8.0), (Bore.fat, 12.0)] {
    for (hole, opening) in [(Hole.pinprick, 1.0), (Hole.spout, 2.8), (Hole.gusher, 10.0)] {
      pricks = [Prick { along: 700, aim: -90, hole }]
      riser = Stroke { ..stroke([(132, 612), (532, 612), (532, 312)]), bore, pricks }
      fountain = Fountain(drawing_of([riser]))

      // The climb leaves 1300, so this solves (rate / opening)² + resistance × rate = 1300.
      half = (0.8 + 700.0 * 5.0 / radius.powi(4)) * opening * opening / 2.0
      rate = (half * half + 1300.0 * opening * opening).sqrt() - half
      expect F64(fountain.jets[0].amount.ml).is_near(rate, 0.6)
      expect fountain.jets[0].pressure.is_near((rate / opening).powi(2), 1.0)
      expect fountain.outlet_pressure.is_near(1600.0 - 0.8 * rate, 1.0)
    }
  }
}

test "every jet's rate goes by its own hole and the square root of its own pressure" (seed: u32) {
  for jet in Fountain(scribbled(seed)).jets {
    expect F64(jet.amount.ml).is_near(jet.prick.hole.opening * jet.pressure.sqrt(), 0.6)
  }
}

// A plain model, which works out one spot at a time.
fn lift_at(hops: [Bridge], spot: Spot) -> F64 {
  var total = 0.0
  for hop in hops {
    distance = (hop.over.along - spot.along).abs()
    if hop.over.stroke != spot.stroke or distance >= 30 { continue }
    total += (1.0 + (pi * (F64(distance) / 30.0).pow(1.6)).cos()) / 2.0
  }

  17.0 * min(total, 1.0)
}

test "a spot is lifted by each bridge that it's on, even one over its own stroke" (seed: u32) {
  fountain = Fountain(scribbled(seed))
  for number, pipe in fountain.drawing.strokes {
    corners = pipe.line.segments()[1..].map(segment => segment.start)
    for along in 0..=pipe.line.length() {
      spot = Spot { stroke: number, along }
      (lift, full) =
        (fountain.point_of(spot) - pipe.line.point_at(along), lift_at(fountain.bridges, spot))
      expect lift.length() < full + 1e-9

      // Near a corner it swings round, and may have less room.
      if corners.any(corner => (corner - F64(along)).abs() < 31.0) { continue }
      expect lift.length().is_near(full, 1e-9)
      expect lift.dot(pipe.line.segment_at(along).direction()).is_near(0.0, 1e-9)
    }
  }
}

type Degrees = Int where -175 <= it <= 175
type Poke = Int where 0 <= it <= 40

test "an arch flows on round a corner, without doubling back" (
  way: Degrees,
  turn: Degrees,
  poke: Poke,
) {
  // The upper pipe crosses the lower one square on, and turns this far past it.
  (middle, ahead) = (at(600.0, 300.0), F64(way).to_radians())
  corner = middle + heading(ahead) * F64(poke)
  lower: List<Point> = [
    middle - heading(ahead + pi / 2.0) * 150.0,
    middle + heading(ahead + pi / 2.0) * 150.0,
  ]
  upper: List<Point> = [
    middle - heading(ahead) * 150.0,
    corner,
    corner + heading(ahead + F64(turn).to_radians()) * 150.0,
  ]
  fountain =
    Fountain(drawing_of([lower, upper].map(corners => Stroke { line: Polyline { corners } })))
  line = fountain.drawing.strokes[1].line
  for along in 0..line.length() - 1 {
    if (along - (150 + poke)).abs() <= 1 { continue }
    here = fountain.point_of(Spot { stroke: 1, along })
    next = fountain.point_of(Spot { stroke: 1, along: along + 1 })
    expect (next - here).dot(line.segment_at(along).direction()) > 0.0
  }
}

test "water takes a tee, and not a crossing" {
  expect rates([feeder, pricked(stroke([(500, 612), (500, 412)]), [200])]) == [37]
  expect rates([feeder, pricked(stroke([(500, 650), (500, 412)]), [200])]) == [0]
}

test "a shut valve dries all that's past it, and gives its pressure to the rest" {
  pricks = [Prick { along: 400, aim: -90 }, Prick { along: 600, aim: -90, hole: :gusher }]
  open = Stroke { ..feeder, pricks, valves: [Valve { along: 500 }] }
  shut = Stroke { ..open, valves: [Valve { along: 500, is_open: false }] }
  expect rates([open]) == [34, 325] and rates([shut]) == [39, 0]
  expect Fountain(drawing_of([shut])).runs.map(run => (run.to, run.is_wet))
    == [(400, true), (500, true), (501, false), (600, false), (1000, false)]
}

test "any one of a stroke's valves stops the water, in whatever order they were fitted" {
  for shut in [300, 500, 700] {
    valves = [500, 700, 300].map(along => Valve { along, is_open: along != shut })
    row = Stroke { ..pricked(feeder, [200, 400, 600, 800]), valves }
    expect rates([row]).map(rate => rate > 0) == [true, shut > 400, shut > 600, false]
  }
}

test "a shut valve at the end of a slanting pipe stops the pipe that carries on from it" {
  // It's 501.007 long, so its end is at 502.
  slant = Stroke {
    ..stroke([(132, 612), (300, 140)]),
    valves: [Valve { along: 501, is_open: false }],
  }

  expect rates([slant, pricked(stroke([(300, 140), (500, 140)]), [100])]) == [0]
}

test "a shut valve stops a chain of pipes, wherever it is and whichever way they were drawn" (
  seed: u32,
) {
  var dice = random.new(seed), from = (132, 612), chain = List<Stroke>()
  for _ in 0..5 {
    to = (from.0 + 100 + dice.below(100), 100 + dice.below(500))
    chain.push(stroke(if dice.chance(0.5) { [from, to] } else { [to, from] }))
    from = to
  }

  chain.push(pricked(stroke([from, (from.0 + 50, from.1)]), [50]))
  expect rates(chain)[0] > 0
  for number in 0..5 {
    last = chain[number].line.length() - 1
    for along in [0, dice.below(last), last] {
      var shut = copy chain
      shut[number].valves = [Valve { along, is_open: false }]
      expect rates(shut) == [0]
    }
  }
}

test "a stroke that ends on itself passes water at that join" {
  // The bowl of this P is shut near its top, so its jet can only be fed from where it ends.
  letter_p: List<(Int, Int)> = [(132, 612), (132, 312), (232, 312), (232, 462), (132, 462)]
  for (corners, valve, prick) in [(letter_p, 350, 600), (letter_p.reversed(), 300, 50)] {
    valves = [Valve { along: valve, is_open: false }]
    expect rates([Stroke { ..pricked(stroke(corners), [prick]), valves }]) == [38]
  }
}

test "with the hydrant off, everything is dry" {
  fountain = Fountain(Drawing { strokes: [pricked(feeder, [400])], is_hydrant_on: false })
  expect fountain.supplied.ml == 0 and fountain.outlet_pressure == 0.0
  expect fountain.runs.all(run => not run.is_wet)
}

fn far_pressure(bore: Bore, more: [Stroke]) -> F64 {
  row = Stroke { ..pricked(feeder, [200, 350, 500, 650, 800, 950]), bore }
  Fountain(drawing_of([row] + more)).jets[5].pressure
}

test "a thin pipe starves a distant jet, and a loop revives it" {
  starved = far_pressure(:thin, [])
  expect starved < far_pressure(:medium, []) / 2.0
  expect far_pressure(:thin, [stroke([(132, 612), (132, 500), (1132, 500), (1132, 612)])])
    > 2.0 * starved
}

test "water doesn't run backward in a thin pipe that shares a row of jets with a fat one" {
  row = pricked(stroke([(300, 400), (1180, 400)]), List.filled_by(14, jet => 30 + 14 * jet))
  fountain = Fountain(drawing_of([
    Stroke { ..stroke([(132, 612), (500, 612)]), bore: :fat },
    Stroke { ..stroke([(250, 612), (250, 100), (300, 100), (300, 400)]), bore: :thin },
    Stroke { ..stroke([(320, 612), (320, 400)]), bore: :fat },
    Stroke { ..row, bore: :fat },
  ]))

  // The thin way has 144 times the resistance, so it takes 3 of the 434.
  expect (fountain.supplied.ml, fountain.run_at(Spot { stroke: 1, along: 100 }).amount.ml)
    == (434, 3)
}

test "a stroke's runs cover it from end to end" (doodles: [Doodle]) {
  drawing = doodled(doodles)
  runs = Fountain(drawing).runs
  for number, whole in drawing.strokes {
    var reached = 0
    for run in runs.filter(run => run.stroke == number) {
      expect run.from == reached and run.to > reached
      reached = run.to
    }

    expect reached == whole.line.length()
  }
}

test "a stroke that's only a dot can have a jet" {
  expect rates([pricked(stroke([(132, 612), (132, 612)]), [0])]) == [40]
}

test "two pricks at one spot make one jet, so that its water isn't counted twice" {
  fountain = Fountain(drawing_of([pricked(feeder, [400, 400])]))
  expect fountain.jets.map(jet => jet.amount.ml) == [77] and fountain.supplied.ml == 77
}

// A plain model, which knows nothing of runs or networks. Water creeps along a stroke one unit at a
// time, and both ways through each join that isn't shut.
fn soaked(drawing: Drawing, open: Set<Spot>) -> Set<Place> {
  shut_joins = seats.shut_joins(drawing)
  all_joins = joins.find(drawing).filter(join => not shut_joins.has(join))
  var wet = Set<Place>(), pending = List<Place>()
  if drawing.is_hydrant_on { pending.push(:outlet) }
  while pending.pop() is some(place) {
    if not wet.add(place) { continue }
    for join in all_joins {
      if join.end == place { pending.push(:pipe(join.onto)) }
      if :pipe(join.onto) == place { pending.push(join.end) }
    }

    :pipe(spot) = place else continue
    for next in [spot.along - 1, spot.along + 1] {
      if open.has(Spot { ..spot, along: min(spot.along, next) }) {
        pending.push(on(spot.stroke, next))
      }
    }
  }

  wet
}

// The units of pipe that no shut valve has a seat in.
fn passable(drawing: Drawing) -> Set<Spot> {
  var open = Set<Spot>()
  for number, pipe in drawing.strokes {
    for along in 0..pipe.line.length() { open.add(Spot { stroke: number, along }) }
  }

  for number, pipe in drawing.strokes {
    for valve in pipe.valves.filter(valve => not valve.is_open) {
      for seat in seats.find(drawing, Spot { stroke: number, along: valve.along }) {
        open.swap_remove(seat)
      }
    }
  }

  open
}

test "jets and runs are wet just where water could creep to, and dry ones give nothing" (
  seed: u32,
) {
  drawing = scribbled(seed)
  open = passable(drawing)
  (fountain, wet) = (Fountain(drawing), soaked(drawing, open))
  for jet in fountain.jets {
    expect jet.is_wet == wet.has(:pipe(jet.spot))
    expect jet.is_wet or (jet.amount.ml == 0 and jet.pressure == 0.0)
  }

  for run in fountain.runs {
    expect run.is_wet or run.amount.ml == 0
    for unit in run.from..run.to {
      is_open = open.has(Spot { stroke: run.stroke, along: unit })
      expect run.is_wet == (is_open and wet.has(on(run.stroke, unit)))
    }
  }
}
