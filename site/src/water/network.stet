// Plumbing as the water sees it: joints with links between them, and nothing about how it's drawn.

// All of the water comes from the joint with this number.
pub const hydrant = 0

// The height that the hydrant's water would climb to, if none of it were moving.
pub const hydrant_head = 1600.0

// `height` is in the same unit as pressure, since a pressure is the height that water could climb.
// A hole lets out `hole` times the square root of the pressure, so 0 means that there's none.
pub data Joint { height: F64 = 0.0, hole: F64 = 0.0 }

// Water can run either way along a link. It loses `resistance` in pressure for each mL a second.
pub data Link { from: Size, to: Size, resistance: F64, is_open: Bool = true }

pub data Network { joints: List<Joint>, links: List<Link> }
  where joints.size > 0 and links.all(link => link.from < joints.size and link.to < joints.size)

// No open link leads out of the region, which has a flag for each joint.
pub spec fn is_sealed(network: Network, region: [Bool]) -> Bool {
  region.size == network.joints.size and every link in network.links {
    if link.is_open { region[link.from] == region[link.to] }
  }
}

// A joint has an open route to the hydrant if there's no way to seal the hydrant off from it.
pub spec fn has_open_route(network: Network, joint: Size) -> Bool {
  every region: List<Bool> {
    if is_sealed(network, region) and region[hydrant] { region.get(joint) == true }
  }
}
