// A drawing with its water worked out. Everything that the page shows is read from this.
import ../units { Amount, Unit }
import ../water/network { hydrant_head }
import ./arches
import ./bridges { Bridge, passes_across }
import ./cups
import ./drawing { Drawing, Place, Spot, Stretch }
import ./gauges { Gauges, Jet, Run, are_jets_of, are_runs_of, balances }
import ./grazes { serves }
import ./joins { Join, are_joins_of, splits_no_join }
import ./point { Point }
import ./routes
import ./seats
import ./wheels { Wheel }

// An arch is painted this much wider than its pipe on each side, and this much past each end.
const arch_rim = 2.0
const flange = 3

pub type Fountain {
  pub readonly drawing: Drawing,
  pub readonly joins: List<Join>,
  pub readonly bridges: List<Bridge>,
  pub readonly arches: List<Stretch>,
  pub readonly wheels: List<Wheel>,
  pub readonly jets: List<Jet>,
  pub readonly runs: List<Run>,
  pub readonly supplied: Amount,
  pub readonly outlet_pressure: F64,
  // Where each position on each stroke appears. The painters ask for every one of them.
  points: List<List<Point>>,
}
  // A stroke ending on a pipe joins it, while one passing across it gets a bridge.
  claim are_joins_of(@drawing, @joins)
  claim every crossing: Bridge {
    if passes_across(@drawing, @joins, crossing) { @bridges.has(crossing) }
  }
  // So does a corner that grazes one. There are no other bridges, and none is added to a crossing.
  claim every graze in grazes.find(@drawing, @joins) {
    any bridge in @bridges { serves(bridge, graze) }
  }
  claim every bridge in @bridges {
    passes_across(@drawing, @joins, bridge) or any graze in grazes.find(@drawing, @joins) {
      bridge == graze.own_bridge() and every crossing: Bridge {
        if passes_across(@drawing, @joins, crossing) { not serves(crossing, graze) }
      }
    }
  }
  // No jet and no part of a pipe is left out, or shown twice.
  claim are_jets_of(@drawing, @jets) and are_runs_of(@drawing, @runs)
  // The water entering every junction equals the water leaving it, in mL and in cups. A group can
  // be one spot, the places that some joins tie together, or several of those.
  claim every group: Set<Place> {
    if splits_no_join(@joins, group) {
      every unit: Unit { balances(group, unit, @supplied, @runs, @jets) }
    }
  }
  // The jets add up to what the hydrant gives, whose figure in cups is the nearest.
  claim @supplied.ml == @jets.sum(jet => jet.amount.ml)
  claim @supplied.cups == @jets.sum(jet => jet.amount.cups) and @supplied.is_nearest()
  // A pipe with no open route to the hydrant delivers exactly nothing.
  claim every jet in @jets { jet.keeps_to_routes(@drawing) }
  claim every run in @runs { run.keeps_to_routes(@drawing) }
  // Whatever a route is taken to be, nothing passes a shut valve or a hydrant that's off.
  claim every run in @runs {
    @drawing.strokes.get(run.stroke) is some(stroke) and every valve in stroke.valves {
      if not valve.is_open and run.from <= valve.along < run.to { run.amount.ml == 0 }
    }
  }
  // That goes for the pipes that lie along a valve's own, too.
  claim every run in @runs {
    every along in run.from..run.to {
      if seats.is_shut(@drawing, Spot { stroke: run.stroke, along }) { run.amount.ml == 0 }
    }
  }
  claim @drawing.is_hydrant_on
    or (@jets.all(jet => jet.amount.ml == 0) and @runs.all(run => run.amount.ml == 0))

pub fn Fountain.new(take drawing: Drawing) -> Fountain {
  claim identical(result.drawing, drawing)

  proof routes.hydrant_cuts_every_route(drawing)
  proof seats.own_seats_are_shut(drawing)
  water = Gauges(drawing)
  made = water.joins()
  proof water.groups_balance(made)
  hops = grazes.all_bridges(bridges.find(drawing, made), grazes.find(drawing, made))
  supplied = Amount.nearest(water.supplied())
  var jets = water.jets(), runs = water.runs()
  cups.round_together(made, supplied, edit runs, edit jets)
  Fountain {
    wheels: wheels.find(drawing, made),
    joins: made,
    points: List.filled_by(drawing.strokes.size, number => lifted(drawing, hops, number)),
    arches: arches.find(hops),
    bridges: hops,
    drawing,
    jets,
    runs,
    supplied,
    outlet_pressure: water.outlet_pressure(),
  }
}

fn lifted(drawing: Drawing, hops: [Bridge], number: Size) -> List<Point> {
  line = drawing.strokes[number].line
  var points = line.points()
  for along, lift in arches.lifts(hops, number, line) { points[along] = points[along] + lift }

  points
}

// Where a spot appears, which is off its stroke's middle line if it's on a bridge.
pub fn Fountain.point_of(self, spot: Spot) -> Point { @points[spot.stroke][spot.along] }

// The arch that shows at a point, and the spot on it that's nearest.
pub fn Fountain.arch_at(self, point: Point) -> (Stretch, Spot)? {
  for arch in reverse @arches {
    path = @points[arch.stroke]
    (first, last) = (max(arch.from - flange, 0), min(arch.to + flange, path.size - 1))
    gaps = path[first..last + 1].map(bead => bead.distance_to(point))
    gap = gaps.min() else panic("an arch is on its stroke")
    along = first + (gaps.find(gap) else panic("the least is one of them"))

    // Its ends are square, so a point that's nearest to one is beyond it.
    if first < along < last and gap <= @drawing.strokes[arch.stroke].bore.radius + arch_rim {
      return (arch, Spot { stroke: arch.stroke, along })
    }
  }

  none
}

// A pressure as a share of the most that the hydrant has.
pub fn percent(pressure: F64) -> Int { (100.0 * pressure / hydrant_head).round().to_int_clamped() }

pub fn Fountain.run_at(self, spot: Spot) -> Run {
  claim every run in @runs {
    if run.stroke == spot.stroke and run.from <= spot.along < run.to { result == run }
  }

  @runs.last_where(run => run.stroke == spot.stroke and run.from <= spot.along)
    else panic("a stroke's runs cover it")
}
