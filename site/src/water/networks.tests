// Generated networks, for the tests in this folder.
import ./network { Joint, Link, Network }

type Pick = Int where 0 <= it < 8
pub data JointPlan { height: Pick, hole: Pick }
pub data LinkPlan { from: Pick, to: Pick, thinness: Pick, valve: Pick }

// Eight joints, some of them higher than the water can climb. The links range from a coupling to a
// long thin pipe, and may be shut, doubled, or tied to one joint at both ends.
pub fn network_of(joints: [JointPlan; 8], links: [LinkPlan]) -> Network {
  Network {
    joints: joints.map(plan => Joint { height: 250.0 * F64(plan.height), hole: F64(plan.hole) }),
    links: links.map(plan => Link {
      from: plan.from,
      to: plan.to,
      resistance: 0.001 * 5.0.powi(plan.thinness),
      is_open: plan.valve < 7,
    }),
  }
}
