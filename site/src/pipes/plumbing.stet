// Turns a drawing into the network that the water runs through.
import ../water/network { Joint, Link, Network, hydrant }
import ./drawing { Bore, Drawing, Place, Spot, Stroke }
import ./joins { Join, ends_on }
import ./wall

// The hydrant has some resistance of its own, so even jets on the fattest pipes compete.
const hydrant_resistance = 0.8
const coupling_resistance = 0.002

// A way for water to get from one place to another. A run is part of a stroke.
pub type Piece = inlet | run(stroke: Size, from: Int, to: Int) | coupling(Join)

pub fn Piece.ends(self) -> (Place, Place) {
  match self {
    :inlet => (:main, :outlet)
    :run(stroke, from, to) =>
      (:pipe(Spot { stroke, along: from }), :pipe(Spot { stroke, along: to }))
    :coupling(join) => (join.end, :pipe(join.onto))
  }
}

// A valve takes up the unit of pipe that follows its position.
fn Piece.is_open(self, drawing: Drawing) -> Bool {
  match self {
    :inlet => drawing.is_hydrant_on
    :run(stroke, from, to) =>
      drawing.strokes[stroke].valves.all(valve => valve.is_open or not from <= valve.along < to)
    :coupling(_) => true
  }
}

// The network has a joint for each place and a link for each piece, in the same order.
pub data Plumbing { places: List<Place>, pieces: List<Piece>, network: Network }

spec fn stands_for(link: Link, piece: Piece, places: [Place], drawing: Drawing) -> Bool {
  places.get(link.from) == piece.ends().0
    and places.get(link.to) == piece.ends().1
    and link.is_open == piece.is_open(drawing)
}

spec fn are_distinct(places: [Place]) -> Bool {
  every later in 0..places.size {
    every earlier in 0..later { places[earlier] != places[later] }
  }
}

pub fn plumb(drawing: Drawing) -> Plumbing {
  // There's a coupling wherever a stroke ends on a pipe, and nowhere else. No other piece leads
  // from one stroke to another, so strokes that only cross share no water there.
  claim every join: Join {
    result.pieces.has(:coupling(join)) == ends_on(drawing, join.end, join.onto)
  }

  claim result.places.get(hydrant) == :main and are_distinct(result.places)
  claim result.network.links.size == result.pieces.size
  claim every number, link in result.network.links {
    stands_for(link, result.pieces[number], result.places, drawing)
  }

  pieces = pieces_of(drawing)
  var places: List<Place> = [:main], links = List<Link>()
  for piece in pieces {
    from = number_of(edit places, piece.ends().0)
    to = number_of(edit places, piece.ends().1)
    links.push(Link {
      from,
      to,
      resistance: resistance(drawing, piece),
      is_open: piece.is_open(drawing),
    })
  }

  joints = places.map(place => joint_at(drawing, place))
  Plumbing { places, pieces, network: Network { joints, links } }
}

fn number_of(edit places: List<Place>, place: Place) -> Size {
  if places.find(place) is some(number) { return number }
  places.push(place)
  places.size - 1
}

fn pieces_of(drawing: Drawing) -> List<Piece> {
  claim every join: Join {
    result.has(:coupling(join)) == ends_on(drawing, join.end, join.onto)
  }

  all_joins = joins.find(drawing)
  var pieces: List<Piece> = [:inlet]
  for number, stroke in drawing.strokes {
    cuts = stops(number, stroke, all_joins)
    for index in 1..cuts.size { pieces.push(:run(number, cuts[index - 1], cuts[index])) }
  }

  for at, next in all_joins {
    invariant every join: Join { pieces.has(:coupling(join)) == all_joins[..at].has(join) }

    pieces.push(:coupling(next))
  }

  pieces
}

// The positions on a stroke where something happens to the water, in order.
fn stops(number: Size, stroke: Stroke, all_joins: [Join]) -> List<Int> {
  var found = Set.of([0, stroke.line.length()])
  for prick in stroke.pricks { found.add(prick.along) }
  for valve in stroke.valves {
    found.add(valve.along)
    found.add(valve.along + 1)
  }

  for join in all_joins {
    if join.onto.stroke == number { found.add(join.onto.along) }
  }

  found.keys().sorted()
}

fn resistance(drawing: Drawing, piece: Piece) -> F64 {
  match piece {
    :inlet => hydrant_resistance
    :run(stroke, from, to) => F64(to - from) * resistance_per_unit(drawing.strokes[stroke].bore)
    :coupling(_) => coupling_resistance
  }
}

// This is Poiseuille's law, by which half the width has sixteen times the resistance.
fn resistance_per_unit(bore: Bore) -> F64 { 5.0 / bore.radius.powi(4) }

fn joint_at(drawing: Drawing, place: Place) -> Joint {
  height = wall.outlet.y - drawing.point_of(place).y
  :pipe(spot) = place else return Joint { height }
  pricks = drawing.strokes[spot.stroke].pricks.filter(prick => prick.along == spot.along)
  Joint { height, hole: pricks.sum(prick => prick.hole.opening) }
}
