// The flow through a network, in whole mL a second, so that it can add up exactly.
import ./accounts { arriving, brought_into, is_surplus, one_rate_changes, spouted_from }
import ./heads { Estimate }
import ./network { Link, Network, has_open_route, hydrant, is_sealed }
import ./rounding { whole }
import ./supply { Step, Supply, is_reached, is_tree }

part proofs/regions

// `carried` has a rate for each link, which is negative if the water runs from `to` to `from`. The
// other lists have an item for each joint, and `spouts` is what leaves by its hole.
pub type Flow {
  pub readonly network: Network,
  pub readonly carried: List<Int>,
  pub readonly spouts: List<Int>,
  pub readonly pressures: List<F64>,
  pub readonly is_wet: List<Bool>,
  pub readonly supplied: Int,
}
  claim @carried.size == @network.links.size
  claim @spouts.size == @pressures.size == @is_wet.size == @network.joints.size
  // The water entering every junction equals the water leaving it.
  claim every joint in 0..@spouts.size {
    joint == hydrant or arriving(@network.links, @carried, joint) == @spouts[joint]
  }
  // The jets add up to what the hydrant gives.
  claim @supplied == -arriving(@network.links, @carried, hydrant) == @spouts.sum()
  // Nothing is delivered or carried without an open route to the hydrant.
  claim every joint in 0..@spouts.size { @is_wet[joint] == has_open_route(@network, joint) }
  claim every joint in 0..@spouts.size { @is_wet[joint] or @spouts[joint] == 0 }
  claim is_confined(@network.links, @is_wet, @carried) and is_sealed(@network, @is_wet)
  // Water never comes in by a hole, and never leaks where there isn't one.
  claim every joint, spout in @spouts {
    spout == 0 or (spout > 0 and @network.joints[joint].hole > 0.0)
  }

// Only a link that's open, and wet at both ends, carries anything.
spec fn is_confined(links: [Link], is_wet: [Bool], carried: [Int]) -> Bool {
  carried.size <= links.size and every number, rate in carried {
    link = links[number]
    rate == 0 or (link.is_open and is_wet.get(link.from) == true and is_wet.get(link.to) == true)
  }
}

// The estimate is only a proposal. The claims above would hold whatever numbers it had.
pub fn Flow.new(take network: Network) -> Flow {
  claim identical(result.network, network)

  Supply { is_wet, steps } = supply.find(network)
  estimate = heads.estimate(network, Supply { is_wet, steps })
  spouts = round_spouts(network, is_wet, estimate)
  var carried = round_links(network, Supply { is_wet, steps }, spouts)
  supplied = settle(network, is_wet, steps, spouts, edit carried)
  pressures = List.filled_by(network.joints.size, joint => if is_wet[joint] {
    max(estimate.heads[joint] - network.joints[joint].height, 0.0)
  } else {
    0.0
  })

  Flow { network, carried, spouts, pressures, is_wet, supplied }
}

fn round_spouts(network: Network, is_wet: [Bool], estimate: Estimate) -> List<Int> {
  claim result.size == network.joints.size and result[hydrant] == 0
  claim every joint, spout in result {
    spout == 0 or (spout > 0 and is_wet.get(joint) == true and network.joints[joint].hole > 0.0)
  }

  var spouts = List<Int>()
  for number, joint in network.joints {
    is_spouting = number != hydrant and is_wet[number] and joint.hole > 0.0
    spouts.push(if is_spouting { max(whole(estimate.rates[number]), 0) } else { 0 })
  }

  spouts
}

// The pipes are solved again for the rounded jets, so that each way to them takes its own share of
// what rounding gave or took.
fn round_links(network: Network, wet: Supply, spouts: [Int]) -> List<Int> {
  claim result.size == network.links.size and is_confined(network.links, wet.is_wet, result)

  levels = heads.for_rates(network, wet, spouts)
  exact = network.links.map(link => if link.is_open {
    (levels[link.from] - levels[link.to]) / link.resistance
  } else {
    0.0
  })

  rounded = rounding.balanced(network, exact.map(rounding.around), spouts)
  var carried = List<Int>()
  for number, link in network.links {
    is_running = link.is_open and wet.is_wet[link.from] and wet.is_wet[link.to]
    carried.push(if is_running { rounded[number] } else { 0 })
  }

  carried
}

// The proposed rates should balance without the dry links, but nothing proves that. This passes any
// difference back along the supply's tree, from its tips to the hydrant, and returns what the
// hydrant gives.
fn settle(
  network: Network,
  is_wet: [Bool],
  steps: [Step],
  spouts: [Int],
  edit carried: List<Int>,
) -> Int {
  proved require is_tree(network, is_wet, steps)
  proved require spouts.size == is_wet.size and carried.size == network.links.size
  proved require spouts[hydrant] == 0
  proved require every joint in 0..spouts.size { is_wet[joint] or spouts[joint] == 0 }
  proved require is_confined(network.links, is_wet, carried)
  claim carried.size == network.links.size and is_confined(network.links, is_wet, carried)
  claim every joint in 0..spouts.size {
    joint == hydrant or arriving(network.links, carried, joint) == spouts[joint]
  }

  claim result == -arriving(network.links, carried, hydrant) == spouts.sum()

  var surplus = surpluses(network, is_wet, spouts, carried)
  for at in reverse 0..steps.size {
    invariant is_surplus(network.links, spouts, carried, surplus)
    invariant every joint in 0..surplus.size {
      surplus[joint] == 0 or is_reached(steps[..at], joint)
    }

    step = steps[at]
    extra = surplus[step.to]
    spec before = carried
    carried[step.link] += if network.links[step.link].to == step.to { -extra } else { extra }
    proof one_rate_changes(network.links, before, carried, step.link)
    surplus[step.to] -= extra
    surplus[step.from] += extra
  }

  -surplus[hydrant]
}

// How much more enters each joint than leaves it.
fn surpluses(network: Network, is_wet: [Bool], spouts: [Int], carried: [Int]) -> List<Int> {
  proved require spouts.size == is_wet.size == network.joints.size
    and carried.size == network.links.size
  proved require is_confined(network.links, is_wet, carried)
  claim is_surplus(network.links, spouts, carried, result)
  claim every joint in 0..spouts.size { is_wet[joint] or result[joint] == -spouts[joint] }

  var surplus = List<Int>()
  for at, spout in spouts {
    invariant surplus.sum() == -spouts[..at].sum()

    surplus.push(-spout)
  }

  for number, link in network.links {
    invariant is_surplus(network.links, spouts, carried[..number], surplus)
    invariant every joint in 0..spouts.size { is_wet[joint] or surplus[joint] == -spouts[joint] }

    surplus[link.to] += carried[number]
    surplus[link.from] -= carried[number]
  }

  surplus
}
