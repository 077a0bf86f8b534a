// Counts a whole wall's water in cups. Rounding each figure by itself could make or lose water, as
// when 72 mL in and 36 + 36 out come to 17 cups in and 9 + 9 out.
import ../units { Amount, cups_around, gap }
import ../water/accounts { brought_into, region_balances }
import ../water/network { Joint, Link, Network, hydrant }
import ../water/rounding { Choice, is_balanced }
import ./drawing { Place, Spot }
import ./gauges { Jet, Run }
import ./joins { Join, coupled_to, splits_no_join }

part proofs/cups

// What the hydrant gives, and an amount for each run and for each jet.
pub data Amounts { supplied: Amount, runs: List<Amount>, jets: List<Amount> }

// They're the amounts of these rates, and the hydrant's is the nearest whole cup.
pub spec fn Amounts.are_of(self, supplied: Int, runs: [Run], jets: [Jet]) -> Bool {
  @supplied.ml == supplied
    and -125 < gap(@supplied.cups, supplied) < 125
    and @runs.size == runs.size
    and (every number, run in runs { @runs[number].ml == run.rate })
    and @jets.size == jets.size
    and every number, jet in jets { @jets[number].ml == jet.rate }
}

// The cups that the first few runs bring to a group of places.
pub spec fn Amounts.piped(self, runs: [Run], group: Set<Place>, count: Int) -> Int {
  range_list(0, count).sum(number => match (runs.get(number), @runs.get(number)) {
    (some(run), some(amount)) => Run { ..run, rate: amount.cups }.brought_to(group)
    else => 0
  })
}

// The cups that the first few jets take from it.
pub spec fn Amounts.spouted(self, jets: [Jet], group: Set<Place>, count: Int) -> Int {
  range_list(0, count).sum(number => match (jets.get(number), @jets.get(number)) {
    (some(jet), some(amount)) => Jet { ..jet, rate: amount.cups }.taken_from(group)
    else => 0
  })
}

pub spec fn Amounts.balance_at(self, runs: [Run], jets: [Jet], group: Set<Place>) -> Bool {
  (if group.has(:outlet) { @supplied.cups } else { 0 }) + @piped(runs, group, runs.size)
    == @spouted(jets, group, jets.size)
}

// The wall is taken as a network, whose rates are each rounded up or down, but for the meter's.
pub fn find(all_joins: [Join], supplied: Int, runs: [Run], jets: [Jet]) -> Amounts {
  claim result.are_of(supplied, runs, jets)
  claim every group: Set<Place> {
    if splits_no_join(all_joins, group) { result.balance_at(runs, jets, group) }
  }

  claim result.jets.sum(amount => amount.cups) == result.supplied.cups

  places = places_of(runs, jets)
  joints = number_junctions(all_joins, places)
  links = links_between(joints, runs, jets)
  meter = cups_around(supplied).nearest
  choices = List.filled_by(links.size, at => if at == 0 {
    Choice { nearest: meter, other: meter }
  } else if at <= runs.size {
    cups_around(runs[at - 1].rate)
  } else {
    cups_around(jets[at - 1 - runs.size].rate)
  })

  spouts = List.filled(1 + places.size, 0)
  network = Network { joints: spouts.map(_ => Joint {}), links }
  cups = rounding.balanced(network, choices, spouts)
  found = Amounts {
    supplied: Amount(supplied, cups[0]),
    runs: List.filled_by(runs.size, at => Amount(runs[at].rate, cups[1 + at])),
    jets: List.filled_by(jets.size, at => Amount(jets[at].rate, cups[1 + runs.size + at])),
  }

  proof all_add_up(found, runs, jets, all_joins, places, joints, network.links, cups, spouts)
  found
}

fn places_of(runs: [Run], jets: [Jet]) -> List<Place> {
  var places: List<Place> = [:outlet]
  for run in runs {
    places.push(:pipe(Spot { stroke: run.stroke, along: run.from }))
    places.push(:pipe(Spot { stroke: run.stroke, along: run.to }))
  }

  for jet in jets { places.push(:pipe(jet.spot)) }
  places
}

// A place's joint is one more than the index of a place that's in the same junction.
spec fn are_joints_of(all_joins: [Join], places: [Place], joints: Map<Place, Size>) -> Bool {
  (every _, joint in joints { 1 <= joint <= places.size }) and every group: Set<Place> {
    if splits_no_join(all_joins, group) {
      every place, joint in joints { group.has(place) == group.has(places[joint - 1]) }
    }
  }
}

// A junction's sum doesn't show the water in its joins, so all of its places are one joint.
fn number_junctions(all_joins: [Join], places: [Place]) -> Map<Place, Size> {
  claim are_joints_of(all_joins, places, result)

  joined = Set.of(all_joins.flat_map(join => [join.end, :pipe(join.onto)]))
  var joints = Map<Place, Size>()
  for at, place in places {
    invariant are_joints_of(all_joins, places, joints)

    if joints.has(place) { continue }
    for tied in if joined.has(place) { coupled_to(all_joins, place) } else { Set.of([place]) } {
      joints[tied] = at + 1
    }
  }

  joints
}

// There's a link for the hydrant, then one for each run, and then one for each jet. Those lead back
// to where the water came from, so that they add up to it.
spec fn are_links_of(joints: Map<Place, Size>, runs: [Run], jets: [Jet], links: [Link]) -> Bool {
  links.size == 1 + runs.size + jets.size
    and links[0].from == hydrant
    and joints.get(:outlet) == links[0].to
    and (every at, run in runs {
      joints.get(:pipe(Spot { stroke: run.stroke, along: run.from })) == links[1 + at].from
        and joints.get(:pipe(Spot { stroke: run.stroke, along: run.to })) == links[1 + at].to
    })
    and every at, jet in jets {
      joints.get(:pipe(jet.spot)) == links[1 + runs.size + at].from
        and links[1 + runs.size + at].to == hydrant
    }
}

fn links_between(joints: Map<Place, Size>, runs: [Run], jets: [Jet]) -> List<Link> {
  claim are_links_of(joints, runs, jets, result)

  var links: List<Link> = [link(hydrant, joints[:outlet])]
  links.append(
    runs.map(
      run => link(
        joints[:pipe(Spot { stroke: run.stroke, along: run.from })],
        joints[:pipe(Spot { stroke: run.stroke, along: run.to })],
      )
    )
  )
  links.append(jets.map(jet => link(joints[:pipe(jet.spot)], hydrant)))
  links
}

// Rounding only asks where a link leads.
fn link(from: Size, to: Size) -> Link { Link { from, to, resistance: 0.0 } }
