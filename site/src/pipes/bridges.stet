// Where one pipe passes across another, the later one hops over it. A bridge is only something to
// see, since the water already has no way from one to the other (plumbing.stet). Corners have
// bridges of their own (grazes.stet).
import ./drawing { Drawing, Spot }
import ./joined { are_near, close_to }
import ./joins { Join }
import ./point { Point }
import ./polyline { Segment }

pub data Bridge { over: Spot, under: Spot }

// Two strokes meet, and neither has joined the other there, nor has an end joined them both.
pub spec fn passes_across(drawing: Drawing, all_joins: [Join], crossing: Bridge) -> Bool {
  Bridge { over, under } = crossing
  under.stroke <= over.stroke < drawing.strokes.size and {
    tops = drawing.strokes[over.stroke].line.segments()
    bottoms = drawing.strokes[under.stroke].line.segments()
    meet_at(tops, bottoms, crossing)
      and not all_joins.any(
        join => joined.directly(join, close_to(tops, over), close_to(bottoms, under))
      )
      and not any one in all_joins {
        any other in all_joins {
          one.end == other.end and are_near(one.onto, over) and are_near(other.onto, under)
        }
      }
  }
}

// Within one stroke, a segment can only cross those before the one that it follows.
spec fn meet_at(tops: [Segment], bottoms: [Segment], crossing: Bridge) -> Bool {
  Bridge { over, under } = crossing
  over != under and any index, top in tops {
    any other, bottom in bottoms {
      (over.stroke != under.stroke or other + 1 < index)
        and meeting(top, bottom) == (over.along, under.along)
    }
  }
}

pub fn find(drawing: Drawing, all_joins: [Join]) -> List<Bridge> {
  claim every crossing: Bridge {
    result.has(crossing) == passes_across(drawing, all_joins, crossing)
  }

  lines = drawing.strokes.map(stroke => stroke.line.segments())
  joins_onto =
    List.filled_by(lines.size, number => all_joins.filter(join => join.onto.stroke == number))
  var bridges = List<Bridge>()
  for upper in 0..lines.size {
    invariant every crossing: Bridge {
      bridges.has(crossing)
        == (crossing.over.stroke < upper and passes_across(drawing, all_joins, crossing))
    }

    own_joins = all_joins.filter(join => join.is_on(upper))
    for lower in 0..upper + 1 {
      invariant every crossing: Bridge {
        is_done = crossing.over.stroke < upper
          or (crossing.over.stroke == upper and crossing.under.stroke < lower)
        bridges.has(crossing) == (is_done and passes_across(drawing, all_joins, crossing))
      }

      spec earlier = bridges
      found = between(lines, upper, lower)
      for at, bridge in found {
        invariant every crossing: Bridge {
          bridges.has(crossing)
            == (earlier.has(crossing)
              or (found[..at].has(crossing) and passes_across(drawing, all_joins, crossing)))
        }

        prove found.has(bridge)
        (top, bottom) = (close_to(lines[upper], bridge.over), close_to(lines[lower], bridge.under))
        prove own_joins.any(join => joined.directly(join, top, bottom))
          == all_joins.any(join => joined.directly(join, top, bottom))
        is_joined = joined.by_one_end(
          joins_onto[upper],
          joins_onto[lower],
          bridge.over,
          bridge.under,
        ) or own_joins.any(join => joined.directly(join, top, bottom))
        prove is_joined != passes_across(drawing, all_joins, bridge)
        if is_joined { continue }
        bridges.push(bridge)
      }
    }
  }

  bridges
}

fn between(lines: [List<Segment>], upper: Size, lower: Size) -> List<Bridge> {
  require lower <= upper < lines.size
  claim every crossing: Bridge {
    result.has(crossing)
      == (crossing.over.stroke == upper
        and crossing.under.stroke == lower
        and meet_at(lines[upper], lines[lower], crossing))
  }

  var found = List<Bridge>(), seen = Set<Bridge>()
  for index, top in lines[upper] {
    invariant every crossing: Bridge { seen.has(crossing) == found.has(crossing) }

    count = if lower == upper { max(index - 1, 0) } else { lines[lower].size }
    for other, bottom in lines[lower][..count] {
      invariant every crossing: Bridge {
        seen.has(crossing)
          == (crossing.over.stroke == upper
            and crossing.under.stroke == lower
            and (meet_at(lines[upper][..index], lines[lower], crossing)
              or (crossing.over != crossing.under and any done in 0..other {
                meeting(top, lines[lower][done]) == (crossing.over.along, crossing.under.along)
              })))
      }

      (top_along, bottom_along) = meeting(top, bottom) else continue
      over = Spot { stroke: upper, along: top_along }
      under = Spot { stroke: lower, along: bottom_along }

      // The segments on each side of a repeated corner touch, though they only follow each other.
      if over == under { continue }

      // A crossing at a corner is found for the segments on both sides of it.
      if seen.add(Bridge { over, under }) { found.push(Bridge { over, under }) }
    }
  }

  found
}

// How far along each of their lines two segments meet, if they do.
fn meeting(a: Segment, b: Segment) -> (Int, Int)? {
  point = try intersection(a, b)
  (a.project(point).round().to_int_clamped(), b.project(point).round().to_int_clamped())
}

fn intersection(a: Segment, b: Segment) -> Point? {
  (along_a, along_b, apart) = (a.to - a.from, b.to - b.from, b.from - a.from)
  turn = along_a.cross(along_b)
  if turn == 0.0 { return none }
  (share_a, share_b) = (apart.cross(along_b) / turn, apart.cross(along_a) / turn)
  if 0.0 <= share_a <= 1.0 and 0.0 <= share_b <= 1.0 { a.from + along_a * share_a } else { none }
}
