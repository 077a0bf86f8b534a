// Shows that the network has a joint at each stop, and has the same routes as the drawing.
part of gauges

spec fn on(stroke: Size, along: Int) -> Place { :pipe(Spot { stroke, along }) }

proof fn stops_have_joints(gauges: Gauges) {
  claim every spot: Spot {
    if is_stop(gauges.drawing, spot.stroke, spot.along) { gauges.plumbed.places.has(:pipe(spot)) }
  } by {
    if spot.along > 0 {
      stops_are_chained(gauges, spot.stroke, 0, spot.along)
    } else {
      stops_are_chained(
        gauges,
        spot.stroke,
        spot.along,
        gauges.drawing.strokes[spot.stroke].line.length(),
      )
    }
  }
}

// Two stops either have a run between them, or another stop.
proof fn stops_are_chained(gauges: Gauges, stroke: Size, from: Int, to: Int) {
  require from < to
    and is_stop(gauges.drawing, stroke, from)
    and is_stop(gauges.drawing, stroke, to)
  claim gauges.plumbed.places.has(on(stroke, from)) and gauges.plumbed.places.has(on(stroke, to))
  decreases to - from

  if is_run(gauges.drawing, stroke, from, to) {
    prove gauges.plumbed.pieces.has(:run(stroke, from, to))
  } else {
    prove every along: Int {
      if from < along < to and is_stop(gauges.drawing, stroke, along) {
        gauges.plumbed.places.has(on(stroke, from)) and gauges.plumbed.places.has(on(stroke, to))
      }
    } by {
      stops_are_chained(gauges, stroke, from, along)
      stops_are_chained(gauges, stroke, along, to)
    }
  }
}

spec fn is_wet_place(gauges: Gauges, place: Place) -> Bool {
  any joint, other in gauges.plumbed.places { other == place and gauges.flow.is_wet[joint] }
}

// The network's routes and the drawing's are the same.
proof fn wet_means_routed(gauges: Gauges) {
  claim every joint, place in gauges.plumbed.places {
    gauges.flow.is_wet[joint] == has_route(gauges.drawing, place)
  }

  wet_joints_have_routes(gauges)
  prove every joint, place in gauges.plumbed.places {
    every steps: Steps {
      if is_within(gauges.drawing, place, steps.count) { gauges.flow.is_wet[joint] }
    }
  } by {
    routes_lead_to_water(gauges, place, steps.count)
    water_reaches_its_joint(gauges, place)
  }
}

// The joints that have a route in the drawing are sealed off from the rest of the network.
proof fn wet_joints_have_routes(gauges: Gauges) {
  claim every joint, place in gauges.plumbed.places {
    if gauges.flow.is_wet[joint] { has_route(gauges.drawing, place) }
  }

  (drawing, plumbed) = (gauges.drawing, gauges.plumbed)
  region = plumbed.places.map(place => has_route(drawing, place))
  prove every number, link in plumbed.network.links {
    if link.is_open { region[link.from] == region[link.to] }
  } by {
    piece = plumbed.pieces[number]
    piece_extends_routes(drawing, piece)
  }

  // By the network's own meaning of a route, every wet joint is in such a region.
  prove is_sealed(gauges.flow.network, region) and region[hydrant]
}

proof fn piece_extends_routes(drawing: Drawing, piece: Piece) {
  require belongs(drawing, piece) and lets_water_by(drawing, piece)
  claim has_route(drawing, piece.ends().0) == has_route(drawing, piece.ends().1)

  // A route goes either way along a piece. The inlet needs no way back, as the main always has one.
  route_goes_on(drawing, piece.ends().0, piece.ends().1)
  if piece != :inlet { route_goes_on(drawing, piece.ends().1, piece.ends().0) }
}

proof fn route_goes_on(drawing: Drawing, from: Place, to: Place) {
  require is_open_way(drawing, from, to)
  claim if has_route(drawing, from) { has_route(drawing, to) }

  prove every steps: Steps {
    if is_within(drawing, from, steps.count) { has_route(drawing, to) }
  } by {
    more = Steps { count: max(steps.count, 0) + 1 }
    prove is_within(drawing, from, more.count - 1)
    prove is_within(drawing, to, more.count)
  }
}

// A route may pause between two joints, so this follows the last wet joint that it passed.
spec fn is_by_water(gauges: Gauges, place: Place) -> Bool {
  any joint, other in gauges.plumbed.places {
    gauges.flow.is_wet[joint] and (other == place or is_along_pipe(gauges.drawing, other, place))
  }
}

proof fn routes_lead_to_water(gauges: Gauges, place: Place, steps: Int) {
  require is_within(gauges.drawing, place, steps)
  claim is_by_water(gauges, place)
  decreases steps

  if place != :main {
    prove every from: Place {
      if is_open_way(gauges.drawing, from, place) and is_within(gauges.drawing, from, steps - 1) {
        is_by_water(gauges, place)
      }
    } by {
      routes_lead_to_water(gauges, from, steps - 1)
      water_takes_open_ways(gauges, from, place)
    }
  }
}

proof fn water_takes_open_ways(gauges: Gauges, from: Place, to: Place) {
  require is_open_way(gauges.drawing, from, to) and is_by_water(gauges, from)
  claim is_by_water(gauges, to)

  if is_along_pipe(gauges.drawing, from, to) { return }

  if to is :pipe(onto) and is_open_join(gauges.drawing, from, onto) {
    water_takes_open_pieces(gauges, :coupling(Join { end: from, onto }))
  } else if from is :pipe(onto) and is_open_join(gauges.drawing, to, onto) {
    water_takes_open_pieces(gauges, :coupling(Join { end: to, onto }))
  } else {
    // The only other open way is through the hydrant.
    water_takes_open_pieces(gauges, :inlet)
  }

  water_reaches_its_joint(gauges, from)
}

proof fn water_takes_open_pieces(gauges: Gauges, piece: Piece) {
  require belongs(gauges.drawing, piece) and lets_water_by(gauges.drawing, piece)
  claim gauges.plumbed.places.has(piece.ends().0) and gauges.plumbed.places.has(piece.ends().1)
  claim is_wet_place(gauges, piece.ends().0) == is_wet_place(gauges, piece.ends().1)
}

proof fn water_reaches_its_joint(gauges: Gauges, place: Place) {
  require gauges.plumbed.places.has(place) and is_by_water(gauges, place)
  claim is_wet_place(gauges, place)

  prove every other in gauges.plumbed.places {
    if is_along_pipe(gauges.drawing, other, place) {
      is_wet_place(gauges, other) == is_wet_place(gauges, place)
    }
  } by {
    if other is :pipe(start) and place is :pipe(finish) and start.along != finish.along {
      water_runs_between_stops(
        gauges,
        start.stroke,
        min(start.along, finish.along),
        max(start.along, finish.along),
      )
    }
  }
}

proof fn water_runs_between_stops(gauges: Gauges, stroke: Size, from: Int, to: Int) {
  require from < to
    and is_stop(gauges.drawing, stroke, from)
    and is_stop(gauges.drawing, stroke, to)
  require is_clear(gauges.drawing, stroke, from, to)
  claim is_wet_place(gauges, on(stroke, from)) == is_wet_place(gauges, on(stroke, to))
  decreases to - from

  if is_run(gauges.drawing, stroke, from, to) {
    water_takes_open_pieces(gauges, :run(stroke, from, to))
  } else {
    prove every along: Int {
      if from < along < to and is_stop(gauges.drawing, stroke, along) {
        is_wet_place(gauges, on(stroke, from)) == is_wet_place(gauges, on(stroke, to))
      }
    } by {
      water_runs_between_stops(gauges, stroke, from, along)
      water_runs_between_stops(gauges, stroke, along, to)
    }
  }
}
