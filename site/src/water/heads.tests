import ./network { Link, hydrant }
import ./networks { JointPlan, LinkPlan, network_of }
import ./supply

test "one hole at the end of one pipe" {
  // 60 mL a second loses 600 in the pipe and 100 in the climb. That leaves 900, and 2 × √900 is 60.
  network = Network {
    joints: [Joint {}, Joint { height: 100.0, hole: 2.0 }],
    links: [Link { from: 0, to: 1, resistance: 10.0 }],
  }

  found = estimate(network, supply.find(network))
  expect found.rates[1].is_near(60.0, 0.001) and found.heads[1].is_near(1000.0, 0.01)
}

test "a hole that's too high gives nothing, and takes nothing in" {
  network = Network {
    joints: [Joint {}, Joint { height: 100.0, hole: 2.0 }, Joint { height: 1200.0, hole: 5.0 }],
    links: [Link { from: 0, to: 1, resistance: 10.0 }, Link { from: 1, to: 2, resistance: 1.0 }],
  }

  found = estimate(network, supply.find(network))
  expect found.rates[2] == 0.0 and found.rates[1].is_near(60.0, 0.001)
}

test "the answer obeys the laws of pipes and holes" (joints: [JointPlan; 8], links: [LinkPlan]) {
  network = network_of(joints, links)
  wet = supply.find(network)
  Estimate { heads, rates } = estimate(network, wet)
  for number, joint in network.joints {
    if number == hydrant or not wet.is_wet[number] { continue }
    pressure = max(heads[number] - joint.height, 0.0)
    expect rates[number].is_near(joint.hole * pressure.sqrt(), 0.1)

    var arriving = 0.0
    for link in network.links.filter(link => link.is_open) {
      rate = (heads[link.from] - heads[link.to]) / link.resistance
      if link.to == number { arriving += rate }
      if link.from == number { arriving -= rate }
    }

    expect arriving.is_near(rates[number], 0.001)
  }
}
