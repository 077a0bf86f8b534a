// Says what the water is doing at the place that's pointed to.
import ./gesture
import ./pipes/drawing { Spot }
import ./pipes/fountain { Fountain, percent }
import ./pipes/gauges { Jet }
import ./pipes/junction { Balance }
import ./pipes/point { Point }
import ./units { Amount, Unit }

// A junction or a bridge is described if the pointer's spot is this close to it.
const near = 16.0

pub fn at(fountain: Fountain, point: Point, reach: F64, unit: Unit) -> Text? {
  match try gesture.target_at(fountain, point, reach) {
    :hydrant => hydrant(fountain, unit)
    :jet(spot) => jet(try fountain.jets.first_where(jet => jet.spot == spot), unit)
    :valve(spot) => valve(fountain, spot, unit)
    :pipe(spot) => junction_by(fountain, spot, unit)
      else bridge_by(fountain, spot)
      else pipe(fountain, spot, unit)
  }
}

fn hydrant(fountain: Fountain, unit: Unit) -> Text {
  if not fountain.drawing.is_hydrant_on { return "The hydrant is off. Tap it to turn it on." }
  supplied = unit.phrase(fountain.supplied)
  "Hydrant: {supplied}, at {percent(fountain.outlet_pressure)}% pressure."
}

fn jet(found: Jet, unit: Unit) -> Text {
  name = found.prick.hole.label
  if not found.is_wet {
    return "{name}: nothing, as it has no open route to the hydrant."
  }

  if found.amount.ml == 0 {
    return "{name}: nothing, as there’s too little pressure left to reach it."
  }

  "{name}: {unit.phrase_or_trickle(found.amount)}, at {percent(found.pressure)}% pressure."
}

fn valve(fountain: Fountain, spot: Spot, unit: Unit) -> Text {
  if fountain.wheels.any(wheel => wheel.spot == spot and not wheel.is_open) {
    return "Shut valve: nothing gets through. Tap it to open it."
  }

  amount = fountain.run_at(spot).amount
  "Open valve: {unit.phrase_or_trickle(amount)}. Tap it to shut it."
}

fn junction_by(fountain: Fountain, spot: Spot, unit: Unit) -> Text? {
  point = fountain.point_of(spot)
  nearby = fountain.joins.filter(join => fountain.point_of(join.onto).distance_to(point) < near)
  nearest = try nearby.min_by(join => fountain.point_of(join.onto).distance_to(point))
  sums(junction.balance(fountain, nearest), unit)
}

fn sums(balance: Balance, unit: Unit) -> Text {
  if balance.entering.is_empty() { return "Junction: nothing in, and nothing out." }
  "Junction: {terms(balance.entering, unit)} in, and {terms(balance.leaving, unit)} out."
}

fn terms(side: [Amount], unit: Unit) -> Text {
  side.map(amount => unit.figure(amount)).sorted().reversed().map(figure => "{figure}").join(" + ")
}

fn bridge_by(fountain: Fountain, spot: Spot) -> Text? {
  point = fountain.point_of(spot)
  is_near =
    fountain.bridges.any(bridge => fountain.point_of(bridge.over).distance_to(point) < 1.5 * near)
  if is_near { "Bridge: these pipes cross without sharing any water." } else { none }
}

fn pipe(fountain: Fountain, spot: Spot, unit: Unit) -> Text {
  name = "{fountain.drawing.strokes[spot.stroke].bore.label} pipe"
  run = fountain.run_at(spot)
  if not run.is_wet {
    return "{name}: dry, as it has no open route to the hydrant."
  }

  if run.amount.ml == 0 {
    "{name}: full, but the water is still."
  } else {
    "{name}: {unit.phrase_or_trickle(run.amount)}."
  }
}
