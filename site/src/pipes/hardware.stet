// The brass that the page adds to a drawing: elbows at its corners, tees at its joins, and caps on
// its loose ends.
import ./drawing { Spot, Stroke }
import ./fountain { Fountain }
import ./joins { Join }
import ./point { Point }
import ./wall

// A short length of brass round a pipe of this radius. A flange marks where the pipe comes out.
pub data Sleeve { from: Point, to: Point, radius: F64, has_flange: Bool = true }

pub type Kind = elbow | tee | cap
pub data Fitting { kind: Kind, middle: Point, sleeves: List<Sleeve> }

pub fn fittings(fountain: Fountain) -> List<Fitting> {
  var found = List<Fitting>()
  for number, stroke in fountain.drawing.strokes {
    for segment in stroke.line.segments()[1..] {
      found.push(fitting(fountain, :elbow, Spot {
        stroke: number,
        along: segment.start.round().to_int_clamped(),
      }))
    }

    for along in [0, stroke.line.length()] {
      end = Spot { stroke: number, along }
      if not fountain.joins.any(join => join.end == :pipe(end) or join.onto == end) {
        found.push(fitting(fountain, :cap, end))
      }
    }
  }

  for join in fountain.joins { found.push(tee(fountain, join)) }
  found
}

// A sleeve each way from the spot, where there's pipe that way.
fn fitting(fountain: Fountain, kind: Kind, spot: Spot) -> Fitting {
  stroke = fountain.drawing.strokes[spot.stroke]
  middle = fountain.point_of(spot)
  radius = stroke.bore.radius
  reach = sleeve_length(kind, stroke)
  var sleeves = List<Sleeve>()
  for along in [spot.along - reach, spot.along + reach] {
    if 0 <= along <= stroke.line.length() {
      sleeves.push(Sleeve { from: middle, to: fountain.point_of(Spot { ..spot, along }), radius })
    }
  }

  Fitting { kind, middle, sleeves }
}

fn sleeve_length(kind: Kind, stroke: Stroke) -> Int {
  radius = stroke.bore.radius.to_int_clamped()
  match kind {
    :cap => 5
    :elbow => 2 + radius / 2
    :tee => 8 + radius * 2 / 3
  }
}

fn tee(fountain: Fountain, join: Join) -> Fitting {
  var body = fitting(fountain, :tee, join.onto)
  var from = wall.outlet, radius = fountain.drawing.strokes[join.onto.stroke].bore.radius
  if join.end is :pipe(end) {
    branch = fitting(fountain, :tee, end)
    body.sleeves.extend(branch.sleeves)
    from = branch.middle
    radius = min(radius, fountain.drawing.strokes[end.stroke].bore.radius)
  }

  body.sleeves.push(Sleeve { from, to: body.middle, radius, has_flange: false })
  body
}
