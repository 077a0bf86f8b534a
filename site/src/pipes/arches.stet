// The shape of the bridges: how a pipe swings out to hop another, and the arch that's painted
// there.
import math { pi }
import ./bridges { Bridge }
import ./drawing { Spot, Stretch }
import ./point { Point, at }
import ./polyline { Polyline }

// A hop starts and ends this far from its middle.
const half_span = 30

const rise = 17.0

// A hop swings round a corner over this much pipe.
const sweep = 40.0

// A hop that turns by less than this many radians counts as straight.
const slight_turn = 0.3

// How much a hop lifts its pipe at each distance from its middle.
const hop_shape = List.filled_by(half_span, distance => {
  (1.0 + (pi * (F64(distance) / F64(half_span)).pow(1.6)).cos()) / 2.0
})

// How far the bridges move each position on a stroke from its middle line. Hops that overlap share
// one rise, and bulge to one side.
pub fn lifts(bridges: [Bridge], stroke: Size, line: Polyline) -> List<Point> {
  size = line.length() + 1
  var heights = List.filled(size, 0.0)
  for bridge in bridges {
    if bridge.over.stroke != stroke { continue }
    middle = bridge.over.along
    for along in max(middle - half_span + 1, 0)..min(middle + half_span, size) {
      heights[along] = min(heights[along] + hop_shape[(along - middle).abs()], 1.0)
    }
  }

  legs = legs_of(line)
  var offsets = List<Point>()
  while heights[offsets.size..].find_where(height => height > 0.0) is some(level) {
    offsets.grow_by(level, Point {})
    from = offsets.size
    to = from + (heights[from..].find_where(height => height == 0.0) else size - from)
    side = side_of(legs, heights, from, to)
    for along in from..to {
      offsets.push(bulge(legs, along, side) * (rise * heights[along]))
    }
  }

  offsets.grow_by(size - offsets.size, Point {})
  offsets
}

// A straight part of a line, which turns clockwise from the one before by `turn` radians.
data Leg { start: Int, way: Point, turn: F64 }

fn legs_of(line: Polyline) -> List<Leg> {
  var legs = List<Leg>()
  for segment in line.segments().filter(segment => segment.length() > 0.0) {
    way = segment.direction()
    turn = legs.last().map(last => last.way.cross(way).atan2(last.way.dot(way))) else 0.0
    legs.push(Leg { start: segment.start.round().to_int_clamped(), way, turn })
  }

  legs
}

fn leg_at(legs: [Leg], along: Int) -> Size {
  max(legs.partition_point(leg => leg.start <= along) - 1, 0)
}

fn left_of(way: Point) -> Point { at(way.y, -way.x) }

// This is 1 if the hop between two positions bulges to its pipe's left, and -1 if to its right. It
// goes round the outside of a bend, and otherwise upward.
fn side_of(legs: [Leg], heights: [F64], from: Int, to: Int) -> F64 {
  turn = legs.filter(leg => from <= leg.start < to).sum(leg => leg.turn * heights[leg.start])
  way = legs[leg_at(legs, (from + to) / 2)].way
  leftward = if turn.abs() > slight_turn { turn } else { left_of(way).dot(way.upward_normal()) }
  if leftward > 0.0 { 1.0 } else { -1.0 }
}

// The way out from the pipe, which swings smoothly round each corner. It's shorter on the inside of
// one, where a full rise would fold the pipe back on itself.
fn bulge(legs: [Leg], along: Int, side: F64) -> Point {
  first = leg_at(legs, along - half_span)
  var swing = 0.0, room = 1.0
  for leg in legs[first + 1..] {
    past = along - leg.start
    if past <= -half_span { break }
    swing += leg.turn * (1.0 + (pi * (F64(past) / sweep).clamp(-0.5, 0.5)).sin()) / 2.0
    if leg.turn * side < 0.0 { room -= leg.turn.abs() / (pi / 2.0) * hop_shape[past.abs()] }
  }

  way = legs[first].way
  (left_of(way) * swing.cos() + way * swing.sin()) * (side * max(room, 0.0))
}

// The stretches that are arches, in the order that they're painted. Hops that overlap share one.
pub fn find(bridges: [Bridge]) -> List<Stretch> {
  var found = List<Arch>()
  for bridge in bridges.sorted_by(bridge => (bridge.over.stroke, bridge.over.along)) {
    if edit found.last() is some(last) and last.can_take_in(bridge) {
      last.take_in(bridge)
    } else {
      found.push(Arch { stretch: hop_of(bridge), first_pass_ahead: pass_ahead(bridge) })
    }
  }

  found.map(arch => arch.stretch)
}

// An arch that's still growing, with the first `pass_ahead` that any of its bridges has.
data Arch { stretch: Stretch, first_pass_ahead: Int? }

// Where an arch would cross itself another begins, though not too soon, since a scribble can have
// tens of thousands of bridges.
fn Arch.can_take_in(self, bridge: Bridge) -> Bool {
  hop = hop_of(bridge)
  if hop.stroke != @stretch.stroke { return false }
  grown = Stretch { ..@stretch, to: hop.to }
  would_cross_itself =
    grown.has(bridge.under) or (@first_pass_ahead is some(along) and along <= grown.to)
  hop.from < if would_cross_itself { @stretch.from + half_span } else { @stretch.to }
}

fn Arch.take_in(edit self, bridge: Bridge) {
  @stretch.to = hop_of(bridge).to
  if pass_ahead(bridge) is some(along) {
    @first_pass_ahead = min(along, @first_pass_ahead else along)
  }
}

fn hop_of(bridge: Bridge) -> Stretch {
  Spot { stroke, along } = bridge.over
  Stretch { stroke, from: along - half_span, to: along + half_span }
}

// Where a bridge hops a later pass of its own stroke. Only a corner's can, since at a crossing the
// later pass is on top.
fn pass_ahead(bridge: Bridge) -> Int? {
  Bridge { over, under } = bridge
  if under.stroke == over.stroke and under.along > over.along { under.along } else { none }
}
