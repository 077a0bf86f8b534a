// The changes that someone can make to a drawing.
import ./drawing { Aim, Bore, Drawing, Hole, Prick, Spot, Stroke }
import ./point { Point, at }
import ./polyline { Polyline }
import ./valves
import ./wall
import ./wheels

// These limit the work that a change takes, however much someone scribbles.
const most_strokes = 90
const most_corners = 600
const most_length = 24_000
const most_jets = 60
const most_valves = 90

pub type Refusal = out_of_pipe | out_of_jets | out_of_valves

pub type Edit =
  | lay(Polyline, Bore)
  | resize(stroke: Size)
  | remove(strokes: List<Size>)
  | prick(Spot, Aim)
  | widen(Spot)
  | aim(Spot, Aim)
  | plug(Spot)
  | fit_valve(Spot)
  | turn_valve(Spot)
  | remove_valve(Spot)
  | turn_hydrant

// What the wall would hold after the change is more than it has room for.
spec fn is_too_much(drawing: Drawing, change: Edit) -> Bool {
  strokes = drawing.strokes
  match change {
    :lay(line, _) => strokes.size + 1 > most_strokes
      or strokes.sum(stroke => stroke.line.corners.size) + line.corners.size > most_corners
      or strokes.sum(stroke => stroke.line.length()) + line.length() > most_length
    :prick(_, _) => strokes.sum(stroke => stroke.pricks.size) + 1 > most_jets
    :fit_valve(_) => strokes.sum(stroke => stroke.valves.size) + 1 > most_valves
    else => false
  }
}

// Whether a drawing from elsewhere is within the limits. Besides the valves that the Valve tool
// fits, each stroke may have come with one.
pub fn fits_a_wall(drawing: Drawing) -> Bool {
  strokes = drawing.strokes
  strokes.size <= most_strokes
    and strokes.sum(stroke => stroke.line.corners.size) <= most_corners
    and strokes.sum(stroke => stroke.line.length()) <= most_length
    and strokes.sum(stroke => stroke.pricks.size) <= most_jets
    and strokes.sum(stroke => stroke.valves.size) <= most_valves + most_strokes
}

pub fn apply(edit drawing: Drawing, change: Edit) {
  claim fails == is_too_much(old drawing, change)
  claim if fails { identical(drawing, old drawing) }

  match change {
    :lay(line, bore) => lay(edit drawing, line, bore)
    :resize(number) => drawing.strokes[number].bore = next_bore(drawing.strokes[number].bore)
    :remove(numbers) => for number in reverse 0..drawing.strokes.size {
      if numbers.has(number) { _ = drawing.strokes.remove(number) }
    }
    :prick(spot, aim) => {
      if drawing.strokes.sum(stroke => stroke.pricks.size) >= most_jets { fail Refusal.out_of_jets }
      drawing.strokes[spot.stroke].pricks.push(Prick { along: spot.along, aim })
    }
    :widen(spot) => widen(edit drawing.strokes[spot.stroke], spot.along)
    :aim(spot, aim) => for edit prick in drawing.strokes[spot.stroke].pricks {
      if prick.along == spot.along { prick.aim = aim }
    }
    :plug(spot) => drawing.strokes[spot.stroke].pricks.retain(prick => prick.along != spot.along)
    :fit_valve(spot) => {
      if drawing.strokes.sum(stroke => stroke.valves.size) >= most_valves {
        fail Refusal.out_of_valves
      }

      valves.fit(edit drawing, spot)
    }
    :turn_valve(spot) => wheels.turn(edit drawing, spot)
    :remove_valve(spot) => wheels.remove(edit drawing, spot)
    :turn_hydrant => drawing.is_hydrant_on = not drawing.is_hydrant_on
  }
}

table next_bore(bore: Bore) -> Bore {
  :thin   => :medium
  :medium => :fat
  :fat    => :thin
}

// After the widest hole, the next step is to plug it.
table next_hole(hole: Hole) -> Hole? {
  :pinprick => :spout
  :spout    => :gusher
  :gusher   => none
}

fn widen(edit stroke: Stroke, along: Int) {
  stroke.pricks = stroke.pricks.filter_map(prick => {
    if prick.along == along { Prick { ..prick, hole: try next_hole(prick.hole) } } else { prick }
  })
}

fn lay(edit drawing: Drawing, line: Polyline, bore: Bore) {
  corners = drawing.strokes.sum(stroke => stroke.line.corners.size) + line.corners.size
  length = drawing.strokes.sum(stroke => stroke.line.length()) + line.length()
  if drawing.strokes.size >= most_strokes or corners > most_corners or length > most_length {
    fail Refusal.out_of_pipe
  }

  drawing.strokes.push(Stroke { line, bore, valves: valves.for_new_pipe(drawing, line) })
  valves.make_room_for_newest(edit drawing)
}

pub fn aim_along(direction: Point) -> Aim {
  direction.angle().to_degrees().round().to_int_clamped(-180, 180)
}

// A new jet points up and away from its pipe, and leans toward the middle so that it makes an arc.
pub fn first_aim(drawing: Drawing, spot: Spot) -> Aim {
  line = drawing.strokes[spot.stroke].line
  inward = if line.point_at(spot.along).x < wall.width / 2.0 { 1.0 } else { -1.0 }
  normal = line.segment_at(spot.along).direction().upward_normal()
  if normal.x.abs() < 0.3 { return aim_along(at(0.25 * inward, -1.0)) }
  aim_along((if normal.y > -0.2 { at(inward, 0.0) } else { normal }) + at(0.0, -1.3))
}
