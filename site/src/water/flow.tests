import ./network { Joint }
import ./networks { JointPlan, LinkPlan, network_of }

fn pipe(from: Size, to: Size, resistance: F64) -> Link { Link { from, to, resistance } }

// The hydrant, a tee, a jet at the tee's far end, and a second jet that has a pipe to itself.
fn garden(more: [Link]) -> Flow {
  Flow(Network {
    joints: [Joint {}, Joint {}, Joint { hole: 2.0 }, Joint { hole: 2.0 }],
    links: [pipe(0, 1, 5.0), pipe(2, 1, 25.0)] + more,
  })
}

test "one jet gets all of the water, and a pipe that points upstream carries it backward" {
  // 40 mL a second loses 30 × 40 of 1600. That leaves 400, and 2 × √400 is 40.
  flow = garden([])
  expect flow.spouts == [0, 0, 40, 0] and flow.carried == [40, -40] and flow.supplied == 40
  expect flow.pressures[2].is_near(400.0, 0.1) and flow.pressures[3] == 0.0
}

test "a second jet steals pressure from the first" {
  // The tee is left with 1102. That gives 2 × √1102 at the new jet, and 2 × √274 at the old one.
  flow = garden([pipe(1, 3, 0.001)])
  expect flow.spouts == [0, 0, 33, 66] and flow.supplied == 99
}

test "a loop revives a starved jet, and the water divides between its two sides" {
  // Two pipes of 25 and 100 act as one of 20, and the first takes four fifths.
  flow = garden([pipe(1, 2, 100.0)])
  expect flow.spouts == [0, 0, 44, 0] and flow.carried == [44, -35, 9]
}

test "nothing passes a shut link" {
  flow = garden([Link { ..pipe(1, 3, 1.0), is_open: false }])
  expect flow.spouts == [0, 0, 40, 0] and flow.carried == [40, -40, 0]
}

test "settling only moves a rate by what rounding lost" (
  joints: [JointPlan; 8],
  links: [LinkPlan],
) {
  network = network_of(joints, links)
  estimate = heads.estimate(network, supply.find(network))
  flow = Flow(network)
  for number, link in network.links {
    if not link.is_open { continue }
    rate = (estimate.heads[link.from] - estimate.heads[link.to]) / link.resistance
    expect F64(flow.carried[number]).is_near(rate, 0.5 * F64(8 + links.size))
  }
}

test "two ways to the same jets share what those give by their resistance, to the nearest mL" (
  jets: u8,
  first: u8,
  second: u8,
) {
  (count, one, other) = (1 + Int(jets) % 60, 0.05 + F64(first) / 20.0, 0.05 + F64(second) / 20.0)
  flow = Flow(Network {
    joints: [Joint {}, Joint {}] + List.filled(count, Joint { hole: 1.0 }),
    links: [pipe(0, 1, one), pipe(0, 1, other)]
      + List.filled_by(count, jet => pipe(1, 2 + jet, 0.01)),
  })

  expect F64(flow.carried[0]).is_near(F64(flow.supplied) * other / (one + other), 0.501)
  expect F64(flow.carried[1]).is_near(F64(flow.supplied) * one / (one + other), 0.501)
}

test "each rate is the exact one for the jets' rates, rounded up or down" (
  joints: [JointPlan; 8],
  links: [LinkPlan],
) {
  network = network_of(joints, links)
  flow = Flow(network)
  levels = heads.for_rates(network, supply.find(network), flow.spouts)
  for number, link in network.links {
    if not link.is_open { continue }
    rate = (levels[link.from] - levels[link.to]) / link.resistance
    expect rate.floor() <= F64(flow.carried[number]) <= rate.ceil()
  }
}

test "a new hole never raises the pressure anywhere" (joints: [JointPlan; 8], links: [LinkPlan]) {
  var network = network_of(joints, links)
  before = Flow(network)
  network.joints[1].hole += 3.0
  after = Flow(network)
  for joint in 0..8 {
    expect after.pressures[joint] <= before.pressures[joint] + 0.5
  }
}
