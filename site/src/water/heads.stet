// Estimates the head at each joint, which is its height plus its pressure. Water runs from a high
// head to a low one. This is floating-point work, and flow.stet turns it into exact amounts.
import ./network { Network, hydrant, hydrant_head }
import ./supply { Supply }

// Newton's method stops when no hole's rate changes by more than this many mL a second.
const tolerance = 0.01
const most_rounds = 40

// `rates` is what leaves by each joint's hole. Both are 0 for a dry joint.
pub data Estimate { heads: List<F64>, rates: List<F64> }

pub fn estimate(network: Network, supply: Supply) -> Estimate {
  var holes = List.filled_by(network.joints.size, joint => if supply.is_wet[joint] {
    network.joints[joint].hole
  } else {
    0.0
  })

  // A hole that the water can't climb to comes out as sucking water in, so it's plugged and the
  // rest are solved again. That only lowers the heads, so no plugged hole should have been open.
  var rates = holes.map(hole => hole * hydrant_head.sqrt())
  loop {
    heads = converge(network, supply, holes, edit rates)
    if not rates.any(rate => rate < 0.0) { return Estimate { heads, rates } }
    for joint in 0..rates.size {
      if rates[joint] < 0.0 { (holes[joint], rates[joint]) = (0.0, 0.0) }
    }
  }
}

// Newton's method. Each round treats every hole's curve as the tangent at its latest rate.
fn converge(network: Network, supply: Supply, holes: [F64], edit rates: List<F64>) -> List<F64> {
  var heads = List<F64>()
  for _ in 0..most_rounds {
    leaks = List.filled_by(
      holes.size,
      joint => tangent(holes[joint], network.joints[joint].height, rates[joint]),
    )

    heads = solve_linear(network, supply, leaks)
    var change = 0.0
    for joint, leak in leaks {
      rate = leak.slope * heads[joint] + leak.offset
      change = max(change, (rate - rates[joint]).abs())
      rates[joint] = rate
    }

    if change < tolerance { break }
  }

  heads
}

// A loss of `slope * head + offset` mL a second.
data Leak { slope: F64 = 0.0, offset: F64 = 0.0 }

fn tangent(hole: F64, height: F64, rate: F64) -> Leak {
  slope = hole * hole / (2.0 * max(rate.abs(), tolerance))
  Leak { slope, offset: rate / 2.0 - slope * height }
}

// What a joint's head depends on: its leak, and how easily water passes to each neighbor.
data Equation { leak: Leak, ties: Map<Size, F64> = Map() }

fn Equation.weight(self) -> F64 { @leak.slope + @ties.values().sum() }

// Gaussian elimination. It takes the joints from the tips of the supply's tree inward, so plumbing
// with few loops costs little more than a pass over its links.
fn solve_linear(network: Network, supply: Supply, leaks: [Leak]) -> List<F64> {
  var equations = leaks.map(leak => Equation { leak })
  for link in network.links {
    if link.is_open and link.from != link.to {
      equations[link.from].ties.get_or_insert(link.to, 0.0) += 1.0 / link.resistance
      equations[link.to].ties.get_or_insert(link.from, 0.0) += 1.0 / link.resistance
    }
  }

  for step in reverse supply.steps { eliminate(edit equations, step.to) }

  var heads = List.filled(leaks.size, 0.0)
  heads[hydrant] = hydrant_head
  for step in supply.steps {
    equation = equations[step.to]
    var pull = -equation.leak.offset
    for neighbor, tie in equation.ties { pull += tie * heads[neighbor] }
    heads[step.to] = pull / equation.weight()
  }

  heads
}

// Takes a joint out of its neighbors' equations, by tying them to each other and sharing out its
// leak among them.
fn eliminate(edit equations: List<Equation>, joint: Size) {
  gone = copy equations[joint]
  weight = gone.weight()
  for neighbor, tie in gone.ties {
    share = tie / weight
    edit equation = equations[neighbor]
    _ = equation.ties.swap_remove(joint)
    equation.leak.slope += share * gone.leak.slope
    equation.leak.offset += share * gone.leak.offset
    for other, other_tie in gone.ties {
      if other != neighbor { equation.ties.get_or_insert(other, 0.0) += share * other_tie }
    }
  }
}
