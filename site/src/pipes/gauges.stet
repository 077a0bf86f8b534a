// Reads the flow through a drawing's network back as jets and runs of pipe. Each gets the nearest
// whole cup here, and cups.stet then rounds some the other way.
import ../units { Amount, Unit }
import ../water/accounts { brought_into, spouted_from }
import ../water/flow { Flow, only_link_carries_the_supply, regions_balance }
import ../water/network { hydrant, is_sealed }
import ./drawing { Drawing, Place, Prick, Spot }
import ./joins { Join, are_joins_of, splits_no_join }
import ./plumbing { Piece, Plumbing, belongs, is_plumbed, lets_water_by, stands_for }
import ./routes {
  Steps, has_route, is_along_pipe, is_clear, is_open_join, is_open_way, is_pricked, is_run, is_stop,
  is_within,
}

part proofs/balance
part proofs/wetness

pub data Jet { spot: Spot, prick: Prick, amount: Amount, pressure: F64, is_wet: Bool }

// Part of a stroke that has one amount all along it, which is negative if it runs toward the start.
pub data Run { stroke: Size, from: Int, to: Int, amount: Amount, is_wet: Bool }

// Each prick has a jet, and no spot has two.
pub spec fn are_jets_of(drawing: Drawing, jets: [Jet]) -> Bool {
  (every spot: Spot {
    (any jet in jets { jet.spot == spot }) == is_pricked(drawing, :pipe(spot))
  })
    and (every jet in jets {
      jet.prick.along == jet.spot.along and drawing.strokes[jet.spot.stroke].pricks.has(jet.prick)
    })
    and every later in 0..jets.size {
      every earlier in 0..later { jets[earlier].spot != jets[later].spot }
    }
}

// There's a run from each stop to the next, and they go along each stroke in turn.
pub spec fn are_runs_of(drawing: Drawing, runs: [Run]) -> Bool {
  (every piece: Piece {
    if piece is :run(stroke, from, to) {
      (any run in runs { (run.stroke, run.from, run.to) == (stroke, from, to) })
        == is_run(drawing, stroke, from, to)
    }
  })
    and (every run in runs { is_run(drawing, run.stroke, run.from, run.to) })
    and every later in 0..runs.size {
      every earlier in 0..later { is_before(runs[earlier], runs[later]) }
    }
}

pub spec fn is_before(run: Run, other: Run) -> Bool {
  run.stroke < other.stroke or (run.stroke == other.stroke and run.to <= other.from)
}

// A jet is wet just if it has an open route to the hydrant, and otherwise it gives nothing.
pub spec fn Jet.keeps_to_routes(self, drawing: Drawing) -> Bool {
  @is_wet == has_route(drawing, :pipe(@spot)) and @amount.ml >= 0 and (@is_wet or @amount.ml == 0)
}

// The same goes for a run, which is also dry if it's the unit of pipe that a shut valve takes up.
pub spec fn Run.keeps_to_routes(self, drawing: Drawing) -> Bool {
  @is_wet
      == (is_clear(drawing, @stroke, @from, @to)
        and has_route(drawing, :pipe(Spot { stroke: @stroke, along: @from })))
    and (@is_wet or @amount.ml == 0)
}

// What a rate along part of a stroke brings to a group of places, which is negative if it takes
// water away.
spec fn brought_along(stroke: Size, from: Int, to: Int, rate: Int, group: Set<Place>) -> Int {
  (if group.has(:pipe(Spot { stroke, along: to })) { rate } else { 0 })
    - (if group.has(:pipe(Spot { stroke, along: from })) { rate } else { 0 })
}

pub spec fn Run.brought_to(self, group: Set<Place>, unit: Unit) -> Int {
  brought_along(@stroke, @from, @to, @amount.counted_in(unit), group)
}

pub spec fn Jet.taken_from(self, group: Set<Place>, unit: Unit) -> Int {
  if group.has(:pipe(@spot)) { @amount.counted_in(unit) } else { 0 }
}

// The water that enters a group of places equals the water that leaves it.
pub spec fn balances(
  group: Set<Place>,
  unit: Unit,
  supplied: Amount,
  runs: [Run],
  jets: [Jet],
) -> Bool {
  (if group.has(:outlet) { supplied.counted_in(unit) } else { 0 })
      + runs.sum(run => run.brought_to(group, unit))
    == jets.sum(jet => jet.taken_from(group, unit))
}

// A drawing with the flow through its own network.
pub type Gauges { pub readonly drawing: Drawing, plumbed: Plumbing, flow: Flow }
  claim is_plumbed(@drawing, @plumbed) and identical(@flow.network, @plumbed.network)

pub fn Gauges.new(take drawing: Drawing) -> Gauges {
  claim identical(result.drawing, drawing)

  plumbed = plumbing.plumb(drawing)
  Gauges { drawing, plumbed, flow: Flow(plumbed.network) }
}

pub fn Gauges.supplied(self) -> Int { @flow.supplied }

// The inlet is the first link, and leads to the outlet.
pub fn Gauges.outlet_pressure(self) -> F64 { @flow.pressures[@flow.network.links[0].to] }

// What the runs among the first few pieces bring to a group of places.
pub spec fn Gauges.piped(self, group: Set<Place>, count: Int) -> Int {
  range_list(0, count).sum(number => match @plumbed.pieces.get(number) {
    some(:run(stroke, from, to)) => brought_along(stroke, from, to, @flow.carried[number], group)
    else => 0
  })
}

// What leaves a group by the holes at the first few joints.
pub spec fn Gauges.spouted(self, group: Set<Place>, count: Int) -> Int {
  range_list(0, count)
    .sum(joint => if @plumbed.places.get(joint) is some(place) and group.has(place) {
      @flow.spouts[joint]
    } else {
      0
    })
}

pub fn Gauges.joins(self) -> List<Join> {
  claim are_joins_of(@drawing, result)

  var found = List<Join>()
  for number, piece in @plumbed.pieces {
    invariant every join: Join {
      found.has(join) == @plumbed.pieces[..number].has(:coupling(join))
    }

    if piece is :coupling(join) { found.push(join) }
  }

  found
}

// Two pricks at one spot are one hole to the water, so they make one jet.
pub fn Gauges.jets(self) -> List<Jet> {
  claim are_jets_of(@drawing, result)
  claim every jet in result { jet.keeps_to_routes(@drawing) }
  claim result.sum(jet => jet.amount.ml) == @supplied()
  claim every group: Set<Place> {
    result.sum(jet => jet.taken_from(group, :ml)) == @spouted(group, @plumbed.places.size)
  }

  proof stops_have_joints(self)
  proof wet_means_routed(self)
  var jets = List<Jet>()
  for joint, place in @plumbed.places {
    invariant every spot: Spot {
      (any jet in jets { jet.spot == spot })
        == (is_pricked(@drawing, :pipe(spot)) and @plumbed.places[..joint].has(:pipe(spot)))
    }

    invariant jets.sum(jet => jet.amount.ml) == @flow.spouts[..joint].sum()
    invariant every group: Set<Place> {
      jets.sum(jet => jet.taken_from(group, :ml)) == @spouted(group, joint)
    }

    prove is_pricked(@drawing, place) or @flow.spouts[joint] == 0
    :pipe(spot) = place else continue
    prick = @drawing.strokes[spot.stroke].pricks.first_where(prick => prick.along == spot.along)
      else continue
    (amount, pressure) = (Amount.nearest(@flow.spouts[joint]), @flow.pressures[joint])
    jets.push(Jet { spot, prick, amount, pressure, is_wet: @flow.is_wet[joint] })
  }

  jets
}

pub fn Gauges.runs(self) -> List<Run> {
  claim are_runs_of(@drawing, result)
  claim every run in result { run.keeps_to_routes(@drawing) }
  claim every group: Set<Place> {
    result.sum(run => run.brought_to(group, :ml)) == @piped(group, @plumbed.pieces.size)
  }

  proof wet_means_routed(self)
  var runs = List<Run>()
  for number, piece in @plumbed.pieces {
    invariant every other: Piece {
      if other is :run(stroke, from, to) {
        (any run in runs { (run.stroke, run.from, run.to) == (stroke, from, to) })
          == @plumbed.pieces[..number].has(other)
      }
    }

    invariant every run in runs {
      @plumbed.pieces[..number].has(:run(run.stroke, run.from, run.to))
    }

    invariant every later in 0..runs.size {
      every earlier in 0..later { is_before(runs[earlier], runs[later]) }
    }

    invariant every group: Set<Place> {
      runs.sum(run => run.brought_to(group, :ml)) == @piped(group, number)
    }

    :run(stroke, from, to) = piece else continue
    prove every run in runs {
      run.stroke < stroke or (run.stroke == stroke and run.to <= from)
    }

    link = @flow.network.links[number]
    is_wet = link.is_open and @flow.is_wet[link.from]
    runs.push(Run { stroke, from, to, amount: Amount.nearest(@flow.carried[number]), is_wet })
  }

  runs
}
