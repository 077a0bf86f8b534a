// Estimates the head at each joint, which is its height plus its pressure. Water runs from a high
// head to a low one. This is floating-point work, and flow.stet turns it into exact amounts.
import ./circuit { Circuit, Leak }
import ./network { Joint, Network, hydrant_head }
import ./supply { Supply }

// Newton's method stops when no hole's rate changes by more than this many mL a second.
const tolerance = 0.01
const most_rounds = 40

// `rates` is what leaves by each joint's hole. Both are 0 for a dry joint.
pub data Estimate { heads: List<F64>, rates: List<F64> }

pub fn estimate(network: Network, supply: Supply) -> Estimate {
  wet = supply.steps.map(step => step.to)
  var holes = wet.filter(joint => network.joints[joint].hole > 0.0)
  var pipes = Circuit(network)
  pipes.eliminate(wet.filter(joint => not holes.has(joint)))

  var rates = List.filled(network.joints.size, 0.0)
  for joint in holes {
    rates[joint] = network.joints[joint].hole * hydrant_head.sqrt()
  }

  // A hole that the water can't climb to comes out as sucking water in, so it's plugged and the
  // rest are solved again. That only lowers the heads, so no plugged hole should have been open.
  loop {
    heads = converge(network, pipes, holes, edit rates)
    sucking = holes.filter(joint => rates[joint] < 0.0)
    if sucking.is_empty() { return Estimate { heads, rates } }
    for joint in sucking { rates[joint] = 0.0 }
    holes.retain(joint => not sucking.has(joint))
    pipes.eliminate(sucking)
  }
}

// The heads when each joint lets out exactly its rate, whatever its pressure.
pub fn for_rates(network: Network, supply: Supply, rates: [Int]) -> List<F64> {
  wet = supply.steps.map(step => step.to)
  var pipes = Circuit(network)
  for joint in wet { pipes.add_leak(joint, Leak { offset: F64(rates[joint]) }) }
  pipes.eliminate(wet)
  pipes.heads()
}

// Newton's method. Each round treats every hole's curve as the tangent at its latest rate.
fn converge(network: Network, pipes: Circuit, holes: [Size], edit rates: List<F64>) -> List<F64> {
  var heads = List<F64>()
  for _ in 0..most_rounds {
    leaks = holes.map(joint => (joint, tangent(network.joints[joint], rates[joint])))
    var leaky = copy pipes
    for (joint, leak) in leaks { leaky.add_leak(joint, leak) }
    leaky.eliminate(holes)
    heads = leaky.heads()

    var change = 0.0
    for (joint, leak) in leaks {
      rate = leak.slope * heads[joint] + leak.offset
      change = max(change, (rate - rates[joint]).abs())
      rates[joint] = rate
    }

    if change < tolerance { break }
  }

  heads
}

fn tangent(joint: Joint, rate: F64) -> Leak {
  slope = joint.hole * joint.hole / (2.0 * max(rate.abs(), tolerance))
  Leak { slope, offset: rate / 2.0 - slope * joint.height }
}
