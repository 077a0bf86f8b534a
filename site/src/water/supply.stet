// Finds the joints that water can reach, and a route to each.
import ./network { Network, has_open_route, hydrant, is_sealed }

// The joint `to` is first reached from the joint `from`, along the link with this number.
pub data Step { link: Size, from: Size, to: Size }

// The steps make a tree that grows from the hydrant.
pub data Supply { is_wet: List<Bool>, steps: List<Step> }

pub spec fn is_reached(steps: [Step], joint: Size) -> Bool {
  joint == hydrant or steps.any(step => step.to == joint)
}

spec fn follows_open_link(network: Network, step: Step) -> Bool {
  network.links.get(step.link) is some(link)
    and link.is_open
    and ((link.from, link.to) == (step.from, step.to)
      or (link.to, link.from) == (step.from, step.to))
}

// Each step goes on from a joint that an earlier one reached, and together they reach the wet ones.
pub spec fn is_tree(network: Network, is_wet: [Bool], steps: [Step]) -> Bool {
  is_wet.size == network.joints.size
    and (every joint in 0..is_wet.size { is_wet[joint] == is_reached(steps, joint) })
    and every at in 0..steps.size {
      follows_open_link(network, steps[at]) and is_reached(steps[..at], steps[at].from)
    }
}

pub fn find(network: Network) -> Supply {
  claim is_tree(network, result.is_wet, result.steps) and is_sealed(network, result.is_wet)
  claim every joint in 0..network.joints.size {
    result.is_wet[joint] == has_open_route(network, joint)
  }

  var is_wet = List.filled(network.joints.size, false), steps = List<Step>()
  is_wet[hydrant] = true
  loop {
    // The steps so far make a tree of the wet joints.
    invariant is_tree(network, is_wet, steps)

    // No joint is wetted without a route, and the loop only ends once the wet ones are sealed in.
    invariant every joint in 0..is_wet.size {
      if is_wet[joint] { has_open_route(network, joint) }
    }

    step = next_step(network, is_wet) else return Supply { is_wet, steps }
    is_wet[step.to] = true
    steps.push(step)
  }
}

// Looks for an open link that's wet at only one end.
fn next_step(network: Network, is_wet: [Bool]) -> Step? {
  require is_wet.size == network.joints.size
  claim (result is none) == is_sealed(network, is_wet)
  claim if result is some(step) {
    follows_open_link(network, step) and is_wet[step.from] and not is_wet[step.to]
  }

  for number, link in network.links {
    if link.is_open and is_wet[link.from] != is_wet[link.to] {
      (from, to) = if is_wet[link.from] { (link.from, link.to) } else { (link.to, link.from) }
      return Step { link: number, from, to }
    }
  }

  none
}
