// A corner never joins, so one that's on a pipe hops over it, or its elbow would look like a tee.
// That's so whichever came first, and even if their middle lines don't meet.
import ./bridges { Bridge }
import ./drawing { Drawing, Spot }
import ./joined { PlacedJoin, are_near, junction_reach }
import ./joins { Join, touch }
import ./point { Point }
import ./polyline { Pass, Polyline }

// The bridge that each corner needs, for each stroke that it touches and isn't joined to there.
pub fn find(drawing: Drawing, all_joins: [Join]) -> List<Bridge> {
  placed = all_joins.map(join => PlacedJoin(drawing, join))
  var found = List<Bridge>()
  for number, stroke in drawing.strokes {
    for segment in stroke.line.segments()[1..] {
      over = Spot { stroke: number, along: segment.start.round().to_int_clamped() }
      partners = joined.at_corner(number, segment.from, placed)
      for lower, other in drawing.strokes {
        if partners.has(lower) { continue }
        passes = if lower == number {
          other_passes(stroke.line, segment.from, over.along)
        } else {
          other.line.passes(segment.from, touch)
        }

        pass = passes.min_by(pass => pass.distance) else continue
        found.push(Bridge { over, under: Spot { stroke: lower, along: pass.along } })
      }
    }
  }

  found
}

// The passes that a line makes by one of its own corners, but for the one that the corner is in.
fn other_passes(line: Polyline, corner: Point, along: Int) -> List<Pass> {
  var before = line.passes(corner, touch, high: along)
  var after = line.passes(corner, touch, low: along).reversed()
  _ = before.pop()
  _ = after.pop()
  before + after
}

// The bridge is by the corner, between its pipe and the one that it grazes. Either may be on top.
pub spec fn serves(bridge: Bridge, graze: Bridge) -> Bool {
  (are_near(bridge.over, graze.over) and bridge.under.stroke == graze.under.stroke)
    or (are_near(bridge.under, graze.over) and bridge.over.stroke == graze.under.stroke)
}

// Adds the grazes that no bridge serves yet. Of two corners that touch, the later goes on top.
pub fn with_bridges(crossings: [Bridge], grazes: [Bridge]) -> List<Bridge> {
  claim every crossing in crossings { result.has(crossing) }
  claim every graze in grazes {
    any bridge in result { serves(bridge, graze) }
  }

  claim every bridge in result {
    crossings.has(bridge)
      or (grazes.has(bridge) and every crossing in crossings { not serves(crossing, bridge) })
  }

  var bridges: List<Bridge> = crossings
  var sides = Set.of(crossings.flat_map(sides_of))
  for at in reverse 0..grazes.size {
    invariant every side: Side {
      sides.has(side) == any bridge in bridges { sides_of(bridge).has(side) }
    }

    Bridge { over, under } = grazes[at]
    nearby = List.filled_by(2 * junction_reach + 1, step => over.along - junction_reach + step)
    if nearby.any(along => sides.has(Side { spot: Spot { ..over, along }, across: under.stroke })) {
      continue
    }

    prove every bridge in bridges { not serves(bridge, grazes[at]) } by {
      prove every side in sides_of(bridge) {
        if are_near(side.spot, over) and side.across == under.stroke {
          nearby[side.spot.along - over.along + junction_reach] == side.spot.along
            and not sides.has(side)
        }
      }
    }

    bridges.push(grazes[at])
    for side in sides_of(grazes[at]) { sides.add(side) }
  }

  bridges
}

// A spot where a stroke has a bridge, over or under the stroke that's `across` it.
data Side { spot: Spot, across: Size }

fn sides_of(bridge: Bridge) -> [Side; 2] {
  [
    Side { spot: bridge.over, across: bridge.under.stroke },
    Side { spot: bridge.under, across: bridge.over.stroke },
  ]
}
