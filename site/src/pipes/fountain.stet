// A drawing with its water worked out, and the readings that can be taken from it.
import ../water/flow { Flow }
import ../water/network { hydrant_head }
import ./bridges { Bridge }
import ./drawing { Drawing, Place, Prick, Spot }
import ./joins { Join }
import ./plumbing { Piece }
import ./point { Point }

// `rate` is in mL a second, here and below.
pub data Jet { spot: Spot, prick: Prick, rate: Int, pressure: F64, is_wet: Bool }

// Part of a stroke that has one rate all along it, which is negative if it runs toward the start.
pub data Run { stroke: Size, from: Int, to: Int, rate: Int, is_wet: Bool }

pub type Fountain {
  pub readonly drawing: Drawing,
  pub readonly joins: List<Join>,
  pub readonly bridges: List<Bridge>,
  bridges_by_stroke: List<List<Bridge>>,
  pieces: List<Piece>,
  joint_numbers: Map<Place, Size>,
  flow: Flow,
}

pub fn Fountain.new(take drawing: Drawing) -> Fountain {
  plumbed = plumbing.plumb(drawing)
  var joint_numbers = Map<Place, Size>()
  for number, place in plumbed.places { joint_numbers[place] = number }
  made = plumbed.pieces.filter_map(piece => if piece is :coupling(join) { join } else { none })
  hops = bridges.find(drawing, made)
  Fountain {
    joins: made,
    bridges_by_stroke: List.filled_by(
      drawing.strokes.size,
      number => hops.filter(hop => hop.over.stroke == number),
    ),
    bridges: hops,
    drawing,
    pieces: plumbed.pieces,
    joint_numbers,
    flow: Flow(plumbed.network),
  }
}

// Where a spot appears, which is off its stroke's middle line if it's on a bridge.
pub fn Fountain.point_of(self, spot: Spot) -> Point {
  @drawing.point_of(:pipe(spot)) + bridges.lift(@bridges_by_stroke[spot.stroke], spot)
}

fn Fountain.joint(self, place: Place) -> Size {
  @joint_numbers.get(place) else panic("there's a joint at every end, prick, valve and join")
}

pub fn Fountain.supplied(self) -> Int { @flow.supplied }
pub fn Fountain.outlet_pressure(self) -> F64 { @flow.pressures[@joint(:outlet)] }

// A pressure as a share of the most that the hydrant has.
pub fn percent(pressure: F64) -> Int { (100.0 * pressure / hydrant_head).round().to_int_clamped() }

pub fn Fountain.jets(self) -> List<Jet> {
  var jets = List<Jet>()
  for number, stroke in @drawing.strokes {
    for prick in stroke.pricks {
      spot = Spot { stroke: number, along: prick.along }
      joint = @joint(:pipe(spot))
      (rate, pressure) = (@flow.spouts[joint], @flow.pressures[joint])
      jets.push(Jet { spot, prick, rate, pressure, is_wet: @flow.is_wet[joint] })
    }
  }

  jets
}

pub fn Fountain.runs(self) -> List<Run> {
  var runs = List<Run>()
  for number, piece in @pieces {
    :run(stroke, from, to) = piece else continue
    link = @flow.network.links[number]
    is_wet = link.is_open and @flow.is_wet[link.from]
    runs.push(Run { stroke, from, to, rate: @flow.carried[number], is_wet })
  }

  runs
}

pub fn Fountain.run_at(self, spot: Spot) -> Run {
  @runs().last_where(run => run.stroke == spot.stroke and run.from <= spot.along)
    else panic("a stroke's runs cover it")
}
