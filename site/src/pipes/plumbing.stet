// Turns a drawing into the network that the water runs through.
import ../water/network { Joint, Link, Network, hydrant }
import ./drawing { Bore, Drawing, Place, Spot }
import ./joins { Join, are_joins_of, ends_on }
import ./routes { is_clear, is_pricked, is_run, is_stop }
import ./seats { are_shut_in, is_join_shut }
import ./wall

// The hydrant has some resistance of its own, so even jets on the fattest pipes compete.
const hydrant_resistance = 0.8
const coupling_resistance = 0.002

// A way for water to get from one place to another. A run is part of a stroke.
pub type Piece = inlet | run(stroke: Size, from: Int, to: Int) | coupling(Join)

pub fn Piece.ends(self) -> (Place, Place) {
  match self {
    :inlet => (:main, :outlet)
    :run(stroke, from, to) =>
      (:pipe(Spot { stroke, along: from }), :pipe(Spot { stroke, along: to }))
    :coupling(join) => (join.end, :pipe(join.onto))
  }
}

// A shut valve's seat has a stop on each side, so it's a run by itself.
fn Piece.is_open(self, drawing: Drawing, shut: Set<Spot>, shut_joins: Set<Join>) -> Bool {
  match self {
    :inlet => drawing.is_hydrant_on
    :run(stroke, from, _) => not shut.has(Spot { stroke, along: from })
    :coupling(join) => not shut_joins.has(join)
  }
}

// The network has a joint for each place and a link for each piece, in the same order.
pub data Plumbing { places: List<Place>, pieces: List<Piece>, network: Network }

// There's a run from each stop to the next, and a coupling wherever a stroke ends on a pipe. No
// other piece leads from one stroke to another, so strokes that only cross share no water there.
pub spec fn belongs(drawing: Drawing, piece: Piece) -> Bool {
  match piece {
    :inlet => true
    :run(stroke, from, to) => is_run(drawing, stroke, from, to)
    :coupling(join) => ends_on(drawing, join.end, join.onto)
  }
}

pub spec fn lets_water_by(drawing: Drawing, piece: Piece) -> Bool {
  match piece {
    :inlet => drawing.is_hydrant_on
    :run(stroke, from, to) => is_clear(drawing, stroke, from, to)
    :coupling(join) => not is_join_shut(drawing, join)
  }
}

// The inlet is first, and the runs go along each stroke in turn, so neither comes twice.
pub spec fn are_in_order(pieces: [Piece]) -> Bool {
  pieces.first() == :inlet and every later in 1..pieces.size {
    pieces[later] != :inlet and every earlier in 0..later {
      if pieces[earlier] is :run(before, _, to) and pieces[later] is :run(stroke, from, _) {
        before < stroke or (before == stroke and to <= from)
      }
    }
  }
}

pub spec fn stands_for(link: Link, piece: Piece, places: [Place], drawing: Drawing) -> Bool {
  places.get(link.from) == piece.ends().0
    and places.get(link.to) == piece.ends().1
    and link.is_open == lets_water_by(drawing, piece)
}

pub spec fn are_distinct(places: [Place]) -> Bool {
  every later in 0..places.size {
    every earlier in 0..later { places[earlier] != places[later] }
  }
}

pub spec fn is_plumbed(drawing: Drawing, plumbing: Plumbing) -> Bool {
  Plumbing { places, pieces, network } = plumbing
  (every piece: Piece { pieces.has(piece) == belongs(drawing, piece) })
    and are_in_order(pieces)
    and places.get(hydrant) == :main
    and are_distinct(places)
    and (every place in places {
      if place is :pipe(spot) { is_stop(drawing, spot.stroke, spot.along) }
    })
    and network.joints.size == places.size
    and network.links.size == pieces.size
    and (every number, link in network.links { stands_for(link, pieces[number], places, drawing) })
    and every number, joint in network.joints {
      if joint.hole > 0.0 { is_pricked(drawing, places[number]) }
    }
}

pub fn plumb(drawing: Drawing) -> Plumbing {
  claim is_plumbed(drawing, result)

  (shut, shut_joins) = (seats.all_shut(drawing), seats.shut_joins(drawing))
  pieces = pieces_of(drawing, shut)
  var places: List<Place> = [:main], numbers = Map<Place, Size>(), links = List<Link>()
  numbers[:main] = hydrant
  for at, piece in pieces {
    invariant places.get(hydrant) == :main and are_distinct(places) and links.size == at
    invariant is_index_of(numbers, places)
    invariant every place in places {
      if place is :pipe(spot) { is_stop(drawing, spot.stroke, spot.along) }
    }

    invariant every number, link in links { stands_for(link, pieces[number], places, drawing) }

    prove pieces.has(piece) and belongs(drawing, piece)
    prove piece.is_open(drawing, shut, shut_joins) == lets_water_by(drawing, piece)
    from = number_of(edit places, edit numbers, piece.ends().0)
    to = number_of(edit places, edit numbers, piece.ends().1)
    links.push(Link {
      from,
      to,
      resistance: resistance(drawing, piece),
      is_open: piece.is_open(drawing, shut, shut_joins),
    })
  }

  joints = places.map(place => joint_at(drawing, place))
  Plumbing { places, pieces, network: Network { joints, links } }
}

spec fn is_index_of(numbers: Map<Place, Size>, places: [Place]) -> Bool {
  (every place, number in numbers { places.get(number) == place })
    and every place in places { numbers.has(place) }
}

fn number_of(edit places: List<Place>, edit numbers: Map<Place, Size>, place: Place) -> Size {
  if numbers.get(place) is some(number) { return number }
  numbers[place] = places.size
  places.push(place)
  places.size - 1
}

fn pieces_of(drawing: Drawing, shut: Set<Spot>) -> List<Piece> {
  proved require are_shut_in(drawing, shut)
  claim every piece: Piece { result.has(piece) == belongs(drawing, piece) }
  claim are_in_order(result)

  all_joins = joins.find(drawing)
  var pieces: List<Piece> = [:inlet]
  for number in 0..drawing.strokes.size {
    invariant every piece: Piece {
      pieces.has(piece)
        == (piece == :inlet
          or (piece is :run(stroke, _, _) and stroke < number and belongs(drawing, piece)))
    }

    pieces.append(runs_of(drawing, number, all_joins, shut))
  }

  spec uncoupled = pieces
  for at, next in all_joins {
    invariant every piece: Piece {
      pieces.has(piece)
        == if piece is :coupling(join) { all_joins[..at].has(join) } else { uncoupled.has(piece) }
    }

    pieces.push(:coupling(next))
  }

  pieces
}

fn runs_of(drawing: Drawing, number: Size, all_joins: [Join], shut: Set<Spot>) -> List<Piece> {
  proved require number < drawing.strokes.size and are_joins_of(drawing, all_joins)
  proved require are_shut_in(drawing, shut)
  claim every piece: Piece {
    result.has(piece)
      == (piece is :run(stroke, _, _) and stroke == number and belongs(drawing, piece))
  }

  claim every later in 0..result.size {
    every earlier in 0..later {
      result[earlier] is :run(_, _, to) and result[later] is :run(_, from, _) and to <= from
    }
  }

  cuts = stops(drawing, number, all_joins, shut)
  List.filled_by(cuts.size - 1, index => Piece.run(number, cuts[index], cuts[index + 1]))
}

// The positions on a stroke where something happens to the water, in order.
fn stops(drawing: Drawing, number: Size, all_joins: [Join], shut: Set<Spot>) -> List<Int> {
  proved require number < drawing.strokes.size and are_joins_of(drawing, all_joins)
  proved require are_shut_in(drawing, shut)
  claim every along: Int { result.has(along) == is_stop(drawing, number, along) }
  claim every later in 0..result.size {
    every earlier in 0..later { result[earlier] < result[later] }
  }

  stroke = drawing.strokes[number]
  var found = Set.of([0, stroke.line.length()])
  for prick in stroke.pricks { found.add(prick.along) }
  spec pricked = found
  prove every along: Int {
    pricked.has(along)
      == (along == 0
        or along == stroke.line.length()
        or any prick in stroke.pricks { prick.along == along })
  }

  for at, valve in stroke.valves {
    invariant every along: Int {
      found.has(along)
        == (pricked.has(along)
          or any done in stroke.valves[..at] { done.along == along or done.along + 1 == along })
    }

    found.add(valve.along)
    found.add(valve.along + 1)
  }

  spec valved = found
  shut_seats = shut.keys()
  for at, seat in shut_seats {
    invariant every along: Int {
      found.has(along)
        == (valved.has(along) or any done in shut_seats[..at] {
          done.stroke == number and (done.along == along or done.along + 1 == along)
        })
    }

    if seat.stroke != number { continue }
    found.add(seat.along)
    found.add(seat.along + 1)
  }

  spec fitted = found
  for at, join in all_joins {
    invariant every along: Int {
      found.has(along)
        == (fitted.has(along)
          or any done in all_joins[..at] { done.onto == Spot { stroke: number, along } })
    }

    if join.onto.stroke == number { found.add(join.onto.along) }
  }

  prove every along: Int { found.has(along) == is_stop(drawing, number, along) } by {
    prove every end: Place {
      if ends_on(drawing, end, Spot { stroke: number, along }) {
        all_joins.has(Join { end, onto: Spot { stroke: number, along } })
      }
    }
  }

  found.keys().sorted()
}

fn resistance(drawing: Drawing, piece: Piece) -> F64 {
  match piece {
    :inlet => hydrant_resistance
    :run(stroke, from, to) => F64(to - from) * resistance_per_unit(drawing.strokes[stroke].bore)
    :coupling(_) => coupling_resistance
  }
}

// This is Poiseuille's law, by which half the width has sixteen times the resistance.
fn resistance_per_unit(bore: Bore) -> F64 { 5.0 / bore.radius.powi(4) }

fn joint_at(drawing: Drawing, place: Place) -> Joint {
  claim if result.hole > 0.0 { is_pricked(drawing, place) }

  height = wall.outlet.y - drawing.point_of(place).y
  :pipe(spot) = place else return Joint { height }
  pricks = drawing.strokes[spot.stroke].pricks.filter(prick => prick.along == spot.along)
  Joint { height, hole: pricks.sum(prick => prick.hole.opening) }
}
