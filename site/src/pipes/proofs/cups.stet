// Carries the balance in cups at each joint over to the drawing's junctions, and to the meter.
part of amounts

spec fn has_cups(found: Amounts, runs: [Run], jets: [Jet], cups: [Int]) -> Bool {
  cups.size == 1 + runs.size + jets.size
    and found.runs.size == runs.size
    and found.jets.size == jets.size
    and found.supplied.cups == cups[0]
    and (every at, amount in found.runs { amount.cups == cups[1 + at] })
    and every at, amount in found.jets { amount.cups == cups[1 + runs.size + at] }
}

proof fn all_add_up(
  found: Amounts,
  runs: [Run],
  jets: [Jet],
  all_joins: [Join],
  places: [Place],
  joints: Map<Place, Size>,
  links: [Link],
  cups: [Int],
  spouts: [Int],
) {
  require are_joints_of(all_joins, places, joints) and are_links_of(joints, runs, jets, links)
  require has_cups(found, runs, jets, cups) and is_balanced(links, cups, spouts)
  require spouts.size == 1 + places.size and spouts.all(spout => spout == 0)
  claim every group: Set<Place> {
    if splits_no_join(all_joins, group) { found.balance_at(runs, jets, group) }
  } by {
    region = List.filled_by(spouts.size, joint => joint > 0 and group.has(places[joint - 1]))
    nothing_is_lost(region, links, cups, spouts)
    links_are_amounts(found, runs, jets, joints, links, cups, group, region, links.size)
  }

  claim found.jets.sum(amount => amount.cups) == found.supplied.cups by {
    region = List.filled_by(spouts.size, joint => joint == hydrant)
    nothing_is_lost(region, links, cups, spouts)
    links_are_amounts(found, runs, jets, joints, links, cups, Set<Place>(), region, links.size)
  }
}

proof fn nothing_is_lost(region: [Bool], links: [Link], cups: [Int], spouts: [Int]) {
  require is_balanced(links, cups, spouts) and region.size == spouts.size
  require spouts.all(spout => spout == 0)
  claim range_list(0, links.size).sum(number => brought_into(region, links, cups, number)) == 0

  region_balances(region, links, cups, spouts)
}

// What the first few links bring into a region, which may have the hydrant besides the group.
proof fn links_are_amounts(
  found: Amounts,
  runs: [Run],
  jets: [Jet],
  joints: Map<Place, Size>,
  links: [Link],
  cups: [Int],
  group: Set<Place>,
  region: [Bool],
  count: Int,
) {
  require are_links_of(joints, runs, jets, links) and has_cups(found, runs, jets, cups)
  require region.size > 0 and every place, joint in joints { region.get(joint) == group.has(place) }
  require 1 <= count <= links.size

  spec jet_count = max(count - 1 - runs.size, 0)
  claim range_list(0, count).sum(number => brought_into(region, links, cups, number))
    == (if group.has(:outlet) { cups[0] } else { 0 })
      + found.piped(runs, group, count - 1 - jet_count)
      - found.spouted(jets, group, jet_count)
      + if region[hydrant] {
        found.jets[..jet_count].sum(amount => amount.cups) - cups[0]
      } else {
        0
      }

  decreases count

  if count > 1 {
    links_are_amounts(found, runs, jets, joints, links, cups, group, region, count - 1)
  }
}
