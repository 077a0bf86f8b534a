// The brass that the page adds to a drawing: elbows at its corners, tees at its joins, and caps on
// its loose ends. An arch bends by itself, so it needs no elbow, and a small ring has room for
// none.
import ./drawing { Spot }
import ./fountain { Fountain }
import ./joins { Join }
import ./point { Point }
import ./polyline { Segment }
import ./wall

// A short length of brass round a pipe of this radius. A flange marks where the pipe comes out.
pub data Sleeve { from: Point, to: Point, radius: F64, has_flange: Bool = true }

// A sleeve's paint goes about this far past its end, and outside its pipe.
const rim = 3.0

// It takes this much bare pipe to see at a glance whether it's wet.
const least_window = 18.0

// Pipe that comes back to within this of itself, with no window on the way, is a small ring.
const ring_gap = 48.0

// A stud is painted as a sleeve on a pipe this thin would be.
const stud_radius = 3.0

// A tee is made of a piece on each pipe that meets there, and a spacer if there's a gap between.
pub type Kind = elbow | cap | tee | spacer

// `reach` is how much of its pipe a fitting hides each way from its spot.
pub data Fitting { kind: Kind, spot: Spot, middle: Point, reach: F64, sleeves: List<Sleeve> }

pub fn fittings(fountain: Fountain) -> List<Fitting> {
  joined = joined_spots(fountain.joins)
  var found = List<Fitting>()
  for number, stroke in fountain.drawing.strokes {
    segments = stroke.line.segments()
    for index in 1..segments.size {
      found.push(elbow(fountain, number, segments[index - 1], segments[index]))
    }

    for along in [0, stroke.line.length()] {
      end = Spot { stroke: number, along }
      if not joined.has(end) { found.push(sleeved(fountain, :cap, end, 5.0)) }
    }
  }

  for spot in joined {
    found.push(sleeved(fountain, :tee, spot, 8.0 + 0.7 * radius_at(fountain, spot)))
  }

  found.extend(fountain.joins.filter_map(join => spacer(fountain, join)))

  // An arch hides as much of a ring as the elbows that it replaces, so they're counted first.
  crowded = on_small_rings(found, fountain.joins)
  found.retain(
    fitting => fitting.kind != :elbow or not fountain.arches.any(arch => arch.has(fitting.spot))
  )
  found.filter_map(fitting => if crowded.has(fitting.spot) {
    slimmed(fitting)
  } else {
    copy fitting
  })
}

// The spots whose fittings would hide a small ring. They're its own, and those that are joined to
// them.
fn on_small_rings(all_fittings: [Fitting], all_joins: [Join]) -> Set<Spot> {
  own = Set.of(
    lumps(all_fittings).filter(has_ring).flat_map(lump => lump.map(fitting => fitting.spot))
  )
  var spots = copy own
  for join in all_joins {
    :pipe(end) = join.end else continue
    if own.has(join.onto) { spots.add(end) }
    if own.has(end) { spots.add(join.onto) }
  }

  spots
}

fn joined_spots(all_joins: [Join]) -> Set<Spot> {
  var spots = Set<Spot>()
  for join in all_joins {
    spots.add(join.onto)
    if join.end is :pipe(end) { spots.add(end) }
  }

  spots
}

fn radius_at(fountain: Fountain, spot: Spot) -> F64 {
  fountain.drawing.strokes[spot.stroke].bore.radius
}

// A sharper bend needs longer sleeves, or its two flanges would run into each other.
fn elbow(fountain: Fountain, stroke: Size, before: Segment, after: Segment) -> Fitting {
  spot = Spot { stroke, along: after.start.round().to_int_clamped() }
  sharpness = min((after.direction() - before.direction()).length(), 1.5)
  sleeved(fountain, :elbow, spot, 2.5 + 0.75 * sharpness * radius_at(fountain, spot))
}

// A sleeve each way from the spot, where there's pipe that way.
fn sleeved(fountain: Fountain, kind: Kind, spot: Spot, length: F64) -> Fitting {
  middle = fountain.point_of(spot)
  step = length.round().to_int_clamped()
  sleeves = [spot.along - step, spot.along + step]
    .filter(along => fountain.drawing.strokes[spot.stroke].line.has(along))
    .map(along => Sleeve {
      from: middle,
      to: fountain.point_of(Spot { ..spot, along }),
      radius: radius_at(fountain, spot),
    })

  Fitting { kind, spot, middle, reach: max(F64(step), radius_at(fountain, spot)) + rim, sleeves }
}

// The fittings in groups that follow each other along a stroke, with no window between.
fn lumps(take all_fittings: List<Fitting>) -> List<List<Fitting>> {
  all_fittings.sort_by(fitting => (fitting.spot.stroke, fitting.spot.along))
  var found = List<List<Fitting>>(), stroke = -1, covered = 0.0
  for fitting in take all_fittings {
    (along, reach) = (F64(fitting.spot.along), fitting.reach)
    if fitting.spot.stroke != stroke or along - reach >= covered + least_window {
      found.push([])
      (stroke, covered) = (fitting.spot.stroke, along)
    }

    covered = max(covered, along + reach)
    found[found.size - 1].push(fitting)
  }

  found
}

// It has to be long enough to end on itself, and to turn by about a right angle or more.
fn has_ring(lump: [Fitting]) -> Bool {
  lump.any(first => lump.any(last => {
    length = last.spot.along - first.spot.along
    length >= joins.neck
      and first.middle.distance_to(last.middle) < min(ring_gap, 0.75 * F64(length))
  }))
}

// So that a small ring's pipe shows, it has no elbows, and its tees and caps are only studs.
fn slimmed(fitting: Fitting) -> Fitting? {
  if fitting.kind == :elbow { return none }
  sleeves = fitting.sleeves.map(sleeve => Sleeve {
    from: sleeve.from,
    to: if fitting.kind == :spacer { sleeve.to } else { sleeve.from },
    radius: stud_radius,
    has_flange: false,
  })

  Fitting { ..fitting, sleeves }
}

fn spacer(fountain: Fountain, join: Join) -> Fitting? {
  to = fountain.point_of(join.onto)
  (spot, from) = match join.end {
    :pipe(end) => (end, fountain.point_of(end))
    else => (join.onto, wall.outlet)
  }

  if from.distance_to(to) < 2.0 { return none }
  radius = radius_at(fountain, spot)
  Fitting {
    kind: :spacer,
    spot,
    middle: from,
    reach: radius + rim,
    sleeves: [Sleeve { from, to, radius, has_flange: false }],
  }
}
