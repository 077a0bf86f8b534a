// What a press, a drag and a release on the wall mean.
import ./pipes/drawing { Bore, Drawing, Spot }
import ./pipes/edits { Edit }
import ./pipes/fountain { Fountain }
import ./pipes/hydrant
import ./pipes/point { Point }
import ./pipes/sketch

pub table Tool | label: Str {
  draw         | "Draw"
  valve        | "Valve"
  resize       | "Resize"
  erase        | "Rub out"
}

pub type Target = hydrant | jet(Spot) | valve(Spot) | pipe(Spot)

// The trail has a point at least this often, and at most twice as often, however the pointer moves.
const trail_gap = 6.0

// That makes this many enough for all the pipe that a wall holds. Past it, only the tip moves.
const longest_trail = 8000

// A brass fitting and a jet's nozzle each cover about this much round their middle.
const brass_reach = 16.0
const nozzle_reach = 9.5

// `reach` is how far a finger may miss by. A gesture is a tap until it has gone further than that.
pub type Gesture {
  pub readonly target: Target?,
  pub readonly trail: List<Point>,
  pub readonly reach: F64,
  pub readonly is_tap: Bool = true,
} where trail.size > 0

pub fn Gesture.new(fountain: Fountain, point: Point, reach: F64) -> Gesture {
  Gesture { target: target_at(fountain, point, reach), trail: [point], reach }
}

pub fn Gesture.tip(self) -> Point { @trail[@trail.size - 1] }

pub fn Gesture.move_to(edit self, point: Point) {
  if @tip().distance_to(point) < 1.0 { return }
  if @trail[0].distance_to(point) > @reach { @is_tap = false }
  is_crowded = @trail.size > 1 and @trail[@trail.size - 2].distance_to(@tip()) < trail_gap / 2.0
  if is_crowded or @trail.size >= longest_trail { _ = @trail.pop() }

  from = @tip()
  room = longest_trail - @trail.size
  steps = (from.distance_to(point) / trail_gap).ceil().to_int_clamped(1, room)
  for step in 1..=steps {
    @trail.push(from + (point - from) * (F64(step) / F64(steps)))
  }
}

// The change that letting go now would make.
pub fn Gesture.outcome(self, fountain: Fountain, tool: Tool, bore: Bore) -> Edit? {
  drawing = fountain.drawing
  if @is_tap { return tapped(drawing, tool, try @target) }
  if tool == :erase { return :remove(strokes_under(drawing, @trail)) }
  if @target is some(:jet(spot)) {
    return :aim(spot, edits.aim_along(@tip() - fountain.point_of(spot)))
  }

  :lay(try sketch.straighten(@trail, fountain, @reach), bore)
}

fn tapped(drawing: Drawing, tool: Tool, target: Target) -> Edit {
  match (tool, target) {
    (_, :hydrant) => :turn_hydrant
    (:erase, :jet(spot)) => :plug(spot)
    (:erase, :valve(spot)) => :remove_valve(spot)
    (:erase, :pipe(spot)) => :remove([spot.stroke])
    (_, :jet(spot)) => :widen(spot)
    (_, :valve(spot)) => :turn_valve(spot)
    (:draw, :pipe(spot)) => :prick(spot, edits.first_aim(drawing, spot))
    (:valve, :pipe(spot)) => :fit_valve(spot)
    (:resize, :pipe(spot)) => :resize(spot.stroke)
  }
}

fn strokes_under(drawing: Drawing, trail: [Point]) -> List<Size> {
  var numbers = List<Size>()
  for number, stroke in drawing.strokes {
    is_under = stroke.line.segments().any(segment => {
      trail.any(point => segment.distance_to(point) <= stroke.bore.radius + 2.0)
    })

    if is_under { numbers.push(number) }
  }

  numbers
}

// Jets and valves sit on pipes, so they're looked for first.
pub fn target_at(fountain: Fountain, point: Point, reach: F64) -> Target? {
  if jet_or_valve_near(fountain, point, reach) is some(target) { return target }
  if fountain.arch_at(point) is some((_, spot)) { return :pipe(spot) }
  if hydrant.covers(point) { return :hydrant }
  if uppermost(fountain, point) is some(spot) { return :pipe(spot) }
  pipe_near(fountain, point, reach)
}

// Something that a tap may mean, and how far it is from the tap.
data Candidate { target: Target, distance: F64 }

fn closest(candidates: [Candidate], reach: F64) -> Target? {
  best = try candidates.min_by(candidate => candidate.distance)
  if best.distance <= reach { best.target } else { none }
}

fn jet_or_valve_near(fountain: Fountain, point: Point, reach: F64) -> Target? {
  var found = List<Candidate>()
  for number in 0..fountain.drawing.strokes.size {
    add_jets(edit found, fountain, number, point)
    add_valves(edit found, fountain, number, point)
  }

  closest(found, reach)
}

// A valve can slide under a jet, and then shows all round its nozzle. So there, the jet only counts
// for a tap that's on the nozzle.
fn add_jets(edit found: List<Candidate>, fountain: Fountain, number: Size, point: Point) {
  stroke = fountain.drawing.strokes[number]
  for prick in stroke.pricks {
    spot = Spot { stroke: number, along: prick.along }
    distance = fountain.point_of(spot).distance_to(point)
    if distance <= nozzle_reach or stroke.valves.all(valve => valve.along != prick.along) {
      found.push(Candidate { target: :jet(spot), distance })
    }
  }
}

// A tap by any of the valves that share a wheel means that wheel.
fn add_valves(edit found: List<Candidate>, fountain: Fountain, number: Size, point: Point) {
  for wheel in fountain.wheels {
    if wheel.spot.stroke != number { continue }
    for along in wheel.positions {
      distance = fountain.point_of(Spot { stroke: number, along }).distance_to(point)
      found.push(Candidate { target: :valve(wheel.spot), distance })
    }
  }
}

// A pipe's middle line is looked for a little further off, since a hop may have lifted it nearer.
fn pipe_near(fountain: Fountain, point: Point, reach: F64) -> Target? {
  var found = List<Candidate>()
  for number, stroke in fountain.drawing.strokes {
    spot = Spot { stroke: number, along: stroke.line.nearest(point, reach + 8.0) else continue }
    distance = fountain.point_of(spot).distance_to(point)
    found.push(Candidate { target: :pipe(spot), distance })
  }

  closest(found, reach)
}

// The pipe that shows at a point, since a later one is painted over an earlier. Brass goes over
// them all, so near a fitting there's none.
fn uppermost(fountain: Fountain, point: Point) -> Spot? {
  strokes = fountain.drawing.strokes
  if strokes.any(
    stroke => stroke.line.corners.any(corner => corner.distance_to(point) < brass_reach)
  ) or fountain.joins.any(join => fountain.point_of(join.onto).distance_to(point) < brass_reach) {
    return none
  }

  for number, stroke in reverse strokes {
    edge = stroke.bore.radius + 1.5
    pass = stroke.line.passes(point, edge).last() else continue
    spot = Spot { stroke: number, along: pass.along }

    // A hop may have lifted it out of the way.
    if fountain.point_of(spot).distance_to(point) <= edge { return spot }
  }

  none
}
