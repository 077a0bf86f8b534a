// Counts a whole wall's water in cups. Rounding each figure by itself could make or lose water, as
// when 72 mL in and 36 + 36 out come to 17 cups in and 9 + 9 out.
import ../units { Amount, cups_around }
import ../water/accounts { brought_into, region_balances }
import ../water/network { Joint, Link, Network, hydrant }
import ../water/rounding { Choice, is_balanced }
import ./drawing { Place, Spot }
import ./gauges { Jet, Run, balances }
import ./joins { Join, coupled_to, splits_no_join }

part proofs/cups

// Nothing but the figures in cups has changed.
spec fn are_same_runs(before: [Run], after: [Run]) -> Bool {
  after.size == before.size and every at, run in after {
    identical(run, Run { ..before[at], amount: run.amount })
      and run.amount.ml == before[at].amount.ml
  }
}

spec fn are_same_jets(before: [Jet], after: [Jet]) -> Bool {
  after.size == before.size and every at, jet in after {
    identical(jet, Jet { ..before[at], amount: jet.amount })
      and jet.amount.ml == before[at].amount.ml
  }
}

// The wall is taken as a network, whose rates are each rounded up or down, but for the hydrant's.
pub fn round_together(
  all_joins: [Join],
  supplied: Amount,
  edit runs: List<Run>,
  edit jets: List<Jet>,
) {
  claim are_same_runs(old runs, runs) and are_same_jets(old jets, jets)
  claim every group: Set<Place> {
    if splits_no_join(all_joins, group) { balances(group, :cups, supplied, runs, jets) }
  }

  claim jets.sum(jet => jet.amount.cups) == supplied.cups

  places = places_of(runs, jets)
  joints = number_junctions(all_joins, places)
  spouts = List.filled(1 + places.size, 0)
  network = Network { joints: spouts.map(_ => Joint {}), links: links_between(joints, runs, jets) }
  cups = rounding.balanced(network, choices_for(supplied, runs, jets), spouts)

  // The figures come back in the links' order, so the hydrant's is followed by the runs' and the
  // jets'.
  (in_runs, in_jets) = (cups[1..][..runs.size], cups[1..][runs.size..])
  for at, edit run in runs { run.amount = Amount(run.amount.ml, in_runs[at]) }
  for at, edit jet in jets { jet.amount = Amount(jet.amount.ml, in_jets[at]) }
  proof all_add_up(supplied, runs, jets, all_joins, places, joints, network.links, cups, spouts)
}

// There's one for each link, in the same order.
fn choices_for(supplied: Amount, runs: [Run], jets: [Jet]) -> List<Choice> {
  var choices: List<Choice> = [Choice { nearest: supplied.cups, other: supplied.cups }]
  choices.append(runs.map(run => cups_around(run.amount.ml)))
  choices.append(jets.map(jet => cups_around(jet.amount.ml)))
  choices
}

fn places_of(runs: [Run], jets: [Jet]) -> List<Place> {
  var places: List<Place> = [:outlet]
  for run in runs {
    places.push(:pipe(Spot { stroke: run.stroke, along: run.from }))
    places.push(:pipe(Spot { stroke: run.stroke, along: run.to }))
  }

  for jet in jets { places.push(:pipe(jet.spot)) }
  places
}

// A place's joint is one more than the index of a place that's in the same junction.
spec fn are_joints_of(all_joins: [Join], places: [Place], joints: Map<Place, Size>) -> Bool {
  (every _, joint in joints { 1 <= joint <= places.size }) and every group: Set<Place> {
    if splits_no_join(all_joins, group) {
      every place, joint in joints { group.has(place) == group.has(places[joint - 1]) }
    }
  }
}

// A junction's sum doesn't show the water in its joins, so all of its places are one joint.
fn number_junctions(all_joins: [Join], places: [Place]) -> Map<Place, Size> {
  claim are_joints_of(all_joins, places, result)

  joined = Set.of(all_joins.flat_map(join => [join.end, :pipe(join.onto)]))
  var joints = Map<Place, Size>()
  for at, place in places {
    invariant are_joints_of(all_joins, places, joints)

    if joints.has(place) { continue }
    for tied in if joined.has(place) { coupled_to(all_joins, place) } else { Set.of([place]) } {
      joints[tied] = at + 1
    }
  }

  joints
}

// There's a link for the hydrant, then one for each run, and then one for each jet. Those lead back
// to where the water came from, so that they add up to it.
spec fn are_links_of(joints: Map<Place, Size>, runs: [Run], jets: [Jet], links: [Link]) -> Bool {
  links.size == 1 + runs.size + jets.size
    and links[0].from == hydrant
    and joints.get(:outlet) == links[0].to
    and (every at, run in runs {
      joints.get(:pipe(Spot { stroke: run.stroke, along: run.from })) == links[1 + at].from
        and joints.get(:pipe(Spot { stroke: run.stroke, along: run.to })) == links[1 + at].to
    })
    and every at, jet in jets {
      joints.get(:pipe(jet.spot)) == links[1 + runs.size + at].from
        and links[1 + runs.size + at].to == hydrant
    }
}

fn links_between(joints: Map<Place, Size>, runs: [Run], jets: [Jet]) -> List<Link> {
  claim are_links_of(joints, runs, jets, result)

  var links: List<Link> = [link(hydrant, joints[:outlet])]
  links.append(
    runs.map(
      run => link(
        joints[:pipe(Spot { stroke: run.stroke, along: run.from })],
        joints[:pipe(Spot { stroke: run.stroke, along: run.to })],
      )
    )
  )
  links.append(jets.map(jet => link(joints[:pipe(jet.spot)], hydrant)))
  links
}

// Rounding only asks where a link leads.
fn link(from: Size, to: Size) -> Link { Link { from, to, resistance: 0.0 } }
