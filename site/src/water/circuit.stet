// A network in which every flow is in proportion to a difference in head, so that it can be solved
// like a circuit of resistors, by Gaussian elimination.
import ./network { Network, hydrant, hydrant_head }

// A loss of `slope * head + offset` mL a second.
pub data Leak { slope: F64 = 0.0, offset: F64 = 0.0 }

// What a joint's head depends on: its leak, and how easily water passes to each neighbor.
data Equation { leak: Leak = Leak {}, ties: Map<Size, F64> = Map() }

fn Equation.weight(self) -> F64 { @leak.slope + @ties.values().sum() }

pub type Circuit { equations: List<Equation>, eliminated: List<Size> = [] }

pub fn Circuit.new(network: Network) -> Circuit {
  var equations = network.joints.map(_ => Equation {})
  for link in network.links {
    if link.is_open and link.from != link.to {
      equations[link.from].ties.get_or_insert(link.to, 0.0) += 1.0 / link.resistance
      equations[link.to].ties.get_or_insert(link.from, 0.0) += 1.0 / link.resistance
    }
  }

  Circuit { equations }
}

pub fn Circuit.add_leak(edit self, joint: Size, leak: Leak) {
  @equations[joint].leak.slope += leak.slope
  @equations[joint].leak.offset += leak.offset
}

// The joint with the fewest neighbors goes first, which keeps the equations short.
pub fn Circuit.eliminate(edit self, joints: [Size]) {
  var left: List<Size> = joints
  while left.min_by(joint => @equations[joint].ties.size) is some(next) {
    joint = copy next
    left.retain(other => other != joint)
    @take_out(joint)
  }
}

// Takes a joint out of its neighbors' equations, by tying them to each other and sharing out its
// leak among them.
fn Circuit.take_out(edit self, joint: Size) {
  gone = copy @equations[joint]
  weight = gone.weight()
  for neighbor, tie in gone.ties {
    share = tie / weight
    @add_leak(neighbor, Leak { slope: share * gone.leak.slope, offset: share * gone.leak.offset })
    edit ties = @equations[neighbor].ties
    _ = ties.swap_remove(joint)
    for other, other_tie in gone.ties {
      if other != neighbor { ties.get_or_insert(other, 0.0) += share * other_tie }
    }
  }

  @eliminated.push(joint)
}

// Every wet joint but the hydrant has to have been eliminated. The dry ones get 0.
pub fn Circuit.heads(self) -> List<F64> {
  var heads = List.filled(@equations.size, 0.0)
  heads[hydrant] = hydrant_head
  for joint in reverse @eliminated {
    equation = @equations[joint]
    var pull = -equation.leak.offset
    for neighbor, tie in equation.ties { pull += tie * heads[neighbor] }
    heads[joint] = pull / equation.weight()
  }

  heads
}
