// The changes that someone can make to a drawing.
import ./drawing { Aim, Bore, Drawing, Hole, Prick, Spot, Stroke, Valve }
import ./joins
import ./point { Point, at }
import ./polyline { Polyline }
import ./valves
import ./wall
import ./wheels { Wheel }

// These limit the work that a change takes, however much someone scribbles.
const most_strokes = 90
const most_corners = 600
const most_length = 24_000
const most_jets = 60
const most_valves = 90

// A branch that's shorter than this doesn't come with a valve.
const valved_length = 150

pub type Refusal = out_of_pipe | out_of_jets | out_of_valves

pub type Edit =
  | lay(Polyline, Bore)
  | resize(stroke: Size)
  | remove(strokes: List<Size>)
  | prick(Spot, Aim)
  | widen(Spot)
  | aim(Spot, Aim)
  | plug(Spot)
  | fit_valve(Spot)
  | turn_valve(Spot)
  | remove_valve(Spot)
  | turn_hydrant

// What the wall would hold after the change is more than it has room for.
spec fn is_too_much(drawing: Drawing, change: Edit) -> Bool {
  strokes = drawing.strokes
  match change {
    :lay(line, _) => strokes.size + 1 > most_strokes
      or strokes.sum(stroke => stroke.line.corners.size) + line.corners.size > most_corners
      or strokes.sum(stroke => stroke.line.length()) + line.length() > most_length
    :prick(_, _) => strokes.sum(stroke => stroke.pricks.size) + 1 > most_jets
    :fit_valve(_) => strokes.sum(stroke => stroke.valves.size) + 1 > most_valves
    else => false
  }
}

// Whether a drawing from elsewhere is within the limits. Besides the valves that the Valve tool
// fits, each stroke may have come with one.
pub fn fits_a_wall(drawing: Drawing) -> Bool {
  strokes = drawing.strokes
  strokes.size <= most_strokes
    and strokes.sum(stroke => stroke.line.corners.size) <= most_corners
    and strokes.sum(stroke => stroke.line.length()) <= most_length
    and strokes.sum(stroke => stroke.pricks.size) <= most_jets
    and strokes.sum(stroke => stroke.valves.size) <= most_valves + most_strokes
}

pub fn apply(edit drawing: Drawing, change: Edit) {
  claim fails == is_too_much(old drawing, change)
  claim if fails { identical(drawing, old drawing) }

  match change {
    :lay(line, bore) => lay(edit drawing, line, bore)
    :resize(number) => drawing.strokes[number].bore = next_bore(drawing.strokes[number].bore)
    :remove(numbers) => for number in reverse 0..drawing.strokes.size {
      if numbers.has(number) { _ = drawing.strokes.remove(number) }
    }
    :prick(spot, aim) => {
      if drawing.strokes.sum(stroke => stroke.pricks.size) >= most_jets { fail Refusal.out_of_jets }
      drawing.strokes[spot.stroke].pricks.push(Prick { along: spot.along, aim })
    }
    :widen(spot) => widen(edit drawing.strokes[spot.stroke], spot.along)
    :aim(spot, aim) => for edit prick in drawing.strokes[spot.stroke].pricks {
      if prick.along == spot.along { prick.aim = aim }
    }
    :plug(spot) => drawing.strokes[spot.stroke].pricks.retain(prick => prick.along != spot.along)
    :fit_valve(spot) => {
      if drawing.strokes.sum(stroke => stroke.valves.size) >= most_valves {
        fail Refusal.out_of_valves
      }

      fit_valve(edit drawing, spot)
    }
    :turn_valve(spot) => turn_valve(edit drawing, spot)
    :remove_valve(spot) => remove_valve(edit drawing, spot)
    :turn_hydrant => drawing.is_hydrant_on = not drawing.is_hydrant_on
  }
}

table next_bore(bore: Bore) -> Bore {
  :thin   => :medium
  :medium => :fat
  :fat    => :thin
}

// After the widest hole, the next step is to plug it.
table next_hole(hole: Hole) -> Hole? {
  :pinprick => :spout
  :spout    => :gusher
  :gusher   => none
}

fn widen(edit stroke: Stroke, along: Int) {
  stroke.pricks = stroke.pricks.filter_map(prick => {
    if prick.along == along { Prick { ..prick, hole: try next_hole(prick.hole) } } else { prick }
  })
}

// A valve needs a unit of pipe to itself, so one at the very end goes just before it.
fn fit_valve(edit drawing: Drawing, wanted: Spot) {
  junctions = valves.junctions_on(joins.find(drawing), wanted.stroke)
  edit stroke = drawing.strokes[wanted.stroke]
  along = valves.resting_place(stroke.line, junctions, min(wanted.along, stroke.line.length() - 1))
  if stroke.valves.all(valve => valve.along != along) { stroke.valves.push(Valve { along }) }
}

fn turn_valve(edit drawing: Drawing, spot: Spot) {
  wheel = wheel_at(drawing, spot) else return
  for edit valve in drawing.strokes[spot.stroke].valves {
    if wheel.valves.has(valve.along) { valve.is_open = not wheel.is_open }
  }
}

fn remove_valve(edit drawing: Drawing, spot: Spot) {
  wheel = wheel_at(drawing, spot) else return
  drawing.strokes[spot.stroke].valves.retain(valve => not wheel.valves.has(valve.along))
}

fn wheel_at(drawing: Drawing, valve: Spot) -> Wheel? {
  wheels.on(drawing, joins.find(drawing), valve.stroke)
    .first_where(wheel => wheel.valves.has(valve.along))
}

fn lay(edit drawing: Drawing, line: Polyline, bore: Bore) {
  corners = drawing.strokes.sum(stroke => stroke.line.corners.size) + line.corners.size
  length = drawing.strokes.sum(stroke => stroke.line.length()) + line.length()
  if drawing.strokes.size >= most_strokes or corners > most_corners or length > most_length {
    fail Refusal.out_of_pipe
  }

  fitted: List<Valve> = if place_for_valve(drawing, line) is some(along) {
    [Valve { along }]
  } else {
    []
  }

  drawing.strokes.push(Stroke { line, bore, valves: fitted })
  all_joins = joins.find(drawing)
  added = all_joins.filter(join => join.is_on(drawing.strokes.size - 1))
  for number, edit stroke in drawing.strokes {
    if stroke.valves.is_empty() { continue }
    valves.make_room(
      edit stroke,
      valves.junctions_on(all_joins, number),
      valves.junctions_on(added, number),
    )
  }
}

// A new branch gets a valve in the first clear place after it leaves the pipe that it joins.
fn place_for_valve(drawing: Drawing, line: Polyline) -> Int? {
  length = line.length()
  if length < valved_length { return none }
  is_joined_at_start = touches(drawing, line.point_at(0), joins.touch)
  if not is_joined_at_start and not touches(drawing, line.point_at(length), joins.touch) {
    return none
  }

  for distance in 46..length / 2 by 4 {
    along = if is_joined_at_start { distance } else { length - distance }
    point = line.point_at(along)
    is_at_elbow = line.corners.any(corner => corner.distance_to(point) < 12.0)
    if not is_at_elbow and not touches(drawing, point, 44.0) { return along }
  }

  none
}

fn touches(drawing: Drawing, point: Point, reach: F64) -> Bool {
  point.distance_to(wall.outlet) < reach
    or drawing.strokes.any(stroke => stroke.line.nearest(point, reach) is not none)
}

pub fn aim_along(direction: Point) -> Aim {
  direction.angle().to_degrees().round().to_int_clamped(-180, 180)
}

// A new jet points up and away from its pipe, and leans toward the middle so that it makes an arc.
pub fn first_aim(drawing: Drawing, spot: Spot) -> Aim {
  line = drawing.strokes[spot.stroke].line
  inward = if line.point_at(spot.along).x < wall.width / 2.0 { 1.0 } else { -1.0 }
  normal = line.segment_at(spot.along).direction().upward_normal()
  if normal.x.abs() < 0.3 { return aim_along(at(0.25 * inward, -1.0)) }
  aim_along((if normal.y > -0.2 { at(inward, 0.0) } else { normal }) + at(0.0, -1.3))
}
