// A corner never joins, so one that's on a pipe hops over it, or its elbow would look like a tee.
// That's so whichever came first, and even if their middle lines don't meet.
import ./bridges { Bridge }
import ./drawing { Drawing, Spot }
import ./joined { PlacedJoin, are_near, junction_reach }
import ./joins { Join, touch }
import ./point { Point }
import ./polyline { Pass, Polyline }

// A corner that's on a pipe and isn't joined to it there, with the nearest spot on that pipe. It
// needs a bridge, but one that's there already may serve.
pub data Graze { corner: Spot, pipe: Spot }

pub fn Graze.own_bridge(self) -> Bridge { Bridge { over: @corner, under: @pipe } }

// A corner has one graze for each stroke that it's on.
pub fn find(drawing: Drawing, all_joins: [Join]) -> List<Graze> {
  placed = all_joins.map(join => PlacedJoin(drawing, join))
  var found = List<Graze>()
  for number, stroke in drawing.strokes {
    for segment in stroke.line.segments()[1..] {
      corner = Spot { stroke: number, along: segment.start.round().to_int_clamped() }
      partners = joined.at_corner(number, segment.from, placed)
      for lower, other in drawing.strokes {
        if partners.has(lower) { continue }
        passes = if lower == number {
          other_passes(stroke.line, segment.from, corner.along)
        } else {
          other.line.passes(segment.from, touch)
        }

        pass = passes.min_by(pass => pass.distance) else continue
        found.push(Graze { corner, pipe: Spot { stroke: lower, along: pass.along } })
      }
    }
  }

  found
}

// The passes that a line makes by one of its own corners, but for the one that the corner is in.
fn other_passes(line: Polyline, corner: Point, along: Int) -> List<Pass> {
  var before = line.passes(corner, touch, high: along)
  var after = line.passes(corner, touch, low: along).reversed()

  // Both lists lead toward the corner, so each ends with its half of the pass that the corner is
  // in.
  _ = before.pop()
  _ = after.pop()
  before + after
}

// The bridge is by the corner, between its pipe and the one that it grazes. Either may be on top.
pub spec fn serves(bridge: Bridge, graze: Graze) -> Bool {
  (are_near(bridge.over, graze.corner) and bridge.under.stroke == graze.pipe.stroke)
    or (are_near(bridge.under, graze.corner) and bridge.over.stroke == graze.pipe.stroke)
}

// The crossings' bridges, and one for each graze that none serves yet. It goes from the last graze
// to the first, so of two corners that touch, the later is on top.
pub fn all_bridges(crossings: [Bridge], grazes: [Graze]) -> List<Bridge> {
  claim every crossing in crossings { result.has(crossing) }
  claim every graze in grazes {
    any bridge in result { serves(bridge, graze) }
  }

  claim every bridge in result {
    crossings.has(bridge) or any graze in grazes {
      bridge == graze.own_bridge() and every crossing in crossings { not serves(crossing, graze) }
    }
  }

  var built = Built(crossings)
  for graze in reverse grazes {
    invariant every crossing in crossings { built.bridges.has(crossing) }
    invariant every bridge in built.bridges {
      crossings.has(bridge) or any other in grazes {
        bridge == other.own_bridge() and every crossing in crossings { not serves(crossing, other) }
      }
    }

    if not built.has_bridge_for(graze) { built.add(graze.own_bridge()) }
  }

  built.bridges
}

// A spot where a stroke has a bridge, over or under the stroke that's `across` it.
data Side { spot: Spot, across: Size }

fn sides_of(bridge: Bridge) -> [Side; 2] {
  [
    Side { spot: bridge.over, across: bridge.under.stroke },
    Side { spot: bridge.under, across: bridge.over.stroke },
  ]
}

// The bridges so far, with both sides of each in a set.
type Built { bridges: List<Bridge>, sides: Set<Side> }
  claim every side: Side {
    @sides.has(side) == any bridge in @bridges { sides_of(bridge).has(side) }
  }

fn Built.new(bridges: [Bridge]) -> Built {
  Built { bridges, sides: Set.of(bridges.flat_map(sides_of)) }
}

fn Built.add(edit self, bridge: Bridge) {
  claim @bridges == old @bridges + [bridge]

  [over, under] = sides_of(bridge)
  @bridges.push(bridge)
  @sides.add(over)
  @sides.add(under)
}

// A scribble can have tens of thousands of bridges, which is too many to go through for each graze.
// So this looks up each position that's within reach of the corner.
fn Built.has_bridge_for(self, graze: Graze) -> Bool {
  claim result == any bridge in @bridges { serves(bridge, graze) }

  Graze { corner, pipe } = graze
  for along in corner.along - junction_reach..=corner.along + junction_reach {
    if @sides.has(Side { spot: Spot { ..corner, along }, across: pipe.stroke }) { return true }
  }

  false
}
