// The brass that the page adds to a drawing: elbows at its corners, tees at its joins, and caps on
// its loose ends. An arch bends by itself, so it needs no elbow.
import ./drawing { Spot }
import ./fountain { Fountain }
import ./joins { Join }
import ./point { Point }
import ./polyline { Segment }
import ./wall

// A short length of brass round a pipe of this radius. A flange marks where the pipe comes out.
pub data Sleeve { from: Point, to: Point, radius: F64, has_flange: Bool = true }

// A tee is made of a piece on each pipe that meets there, and a spacer if there's a gap between.
pub type Kind = elbow | cap | tee | spacer
pub data Fitting { kind: Kind, spot: Spot, middle: Point, sleeves: List<Sleeve> }

pub fn fittings(fountain: Fountain) -> List<Fitting> {
  joined = joined_spots(fountain.joins)
  var found = List<Fitting>()
  for number, stroke in fountain.drawing.strokes {
    segments = stroke.line.segments()
    for index in 1..segments.size {
      bend = elbow(fountain, number, segments[index - 1], segments[index])
      if not fountain.arches.any(arch => arch.has(bend.spot)) { found.push(bend) }
    }

    for along in [0, stroke.line.length()] {
      end = Spot { stroke: number, along }
      if not joined.has(end) { found.push(sleeved(fountain, :cap, end, 5.0)) }
    }
  }

  for spot in joined {
    found.push(sleeved(fountain, :tee, spot, 8.0 + 0.7 * radius_at(fountain, spot)))
  }

  found.extend(fountain.joins.filter_map(join => spacer(fountain, join)))
  found
}

fn joined_spots(all_joins: [Join]) -> Set<Spot> {
  var spots = Set<Spot>()
  for join in all_joins {
    spots.add(join.onto)
    if join.end is :pipe(end) { spots.add(end) }
  }

  spots
}

fn radius_at(fountain: Fountain, spot: Spot) -> F64 {
  fountain.drawing.strokes[spot.stroke].bore.radius
}

// A sharper bend needs longer sleeves, or its two flanges would run into each other.
fn elbow(fountain: Fountain, stroke: Size, before: Segment, after: Segment) -> Fitting {
  spot = Spot { stroke, along: after.start.round().to_int_clamped() }
  sharpness = min((after.direction() - before.direction()).length(), 1.5)
  sleeved(fountain, :elbow, spot, 2.5 + 0.75 * sharpness * radius_at(fountain, spot))
}

// A sleeve each way from the spot, where there's pipe that way.
fn sleeved(fountain: Fountain, kind: Kind, spot: Spot, length: F64) -> Fitting {
  middle = fountain.point_of(spot)
  reach = length.round().to_int_clamped()
  sleeves = [spot.along - reach, spot.along + reach]
    .filter(along => fountain.drawing.strokes[spot.stroke].line.has(along))
    .map(along => Sleeve {
      from: middle,
      to: fountain.point_of(Spot { ..spot, along }),
      radius: radius_at(fountain, spot),
    })

  Fitting { kind, spot, middle, sleeves }
}

fn spacer(fountain: Fountain, join: Join) -> Fitting? {
  to = fountain.point_of(join.onto)
  (spot, from) = match join.end {
    :pipe(end) => (end, fountain.point_of(end))
    else => (join.onto, wall.outlet)
  }

  if from.distance_to(to) < 2.0 { return none }
  radius = radius_at(fountain, spot)
  Fitting {
    kind: :spacer,
    spot,
    middle: from,
    sleeves: [Sleeve { from, to, radius, has_flange: false }],
  }
}
