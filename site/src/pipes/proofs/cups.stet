// Carries the balance in cups at each joint over to the drawing's junctions, and to the meter.
part of cups

spec fn has_cups(supplied: Amount, runs: [Run], jets: [Jet], cups: [Int]) -> Bool {
  cups.size == 1 + runs.size + jets.size
    and supplied.cups == cups[0]
    and (every at, run in runs { run.amount.cups == cups[1 + at] })
    and every at, jet in jets { jet.amount.cups == cups[1 + runs.size + at] }
}

proof fn all_add_up(
  supplied: Amount,
  runs: [Run],
  jets: [Jet],
  all_joins: [Join],
  places: [Place],
  joints: Map<Place, Size>,
  links: [Link],
  cups: [Int],
  spouts: [Int],
) {
  require are_joints_of(all_joins, places, joints) and are_links_of(joints, runs, jets, links)
  require has_cups(supplied, runs, jets, cups) and is_balanced(links, cups, spouts)
  require spouts.size == 1 + places.size and spouts.all(spout => spout == 0)
  claim every group: Set<Place> {
    if splits_no_join(all_joins, group) { balances(group, :cups, supplied, runs, jets) }
  } by {
    region = List.filled_by(spouts.size, joint => joint > 0 and group.has(places[joint - 1]))
    nothing_is_lost(region, links, cups, spouts)
    links_are_amounts(supplied, runs, jets, joints, links, cups, group, region, links.size)
  }

  claim jets.sum(jet => jet.amount.cups) == supplied.cups by {
    region = List.filled_by(spouts.size, joint => joint == hydrant)
    nothing_is_lost(region, links, cups, spouts)
    links_are_amounts(supplied, runs, jets, joints, links, cups, Set<Place>(), region, links.size)
  }
}

proof fn nothing_is_lost(region: [Bool], links: [Link], cups: [Int], spouts: [Int]) {
  require is_balanced(links, cups, spouts) and region.size == spouts.size
  require spouts.all(spout => spout == 0)
  claim range_list(0, links.size).sum(number => brought_into(region, links, cups, number)) == 0

  region_balances(region, links, cups, spouts)
}

// What the first few links bring into a region, which may have the hydrant besides the group.
proof fn links_are_amounts(
  supplied: Amount,
  runs: [Run],
  jets: [Jet],
  joints: Map<Place, Size>,
  links: [Link],
  cups: [Int],
  group: Set<Place>,
  region: [Bool],
  count: Int,
) {
  require are_links_of(joints, runs, jets, links) and has_cups(supplied, runs, jets, cups)
  require region.size > 0 and every place, joint in joints { region.get(joint) == group.has(place) }
  require 1 <= count <= links.size

  spec jet_count = max(count - 1 - runs.size, 0)
  claim range_list(0, count).sum(number => brought_into(region, links, cups, number))
    == (if group.has(:outlet) { cups[0] } else { 0 })
      + runs[..count - 1 - jet_count].sum(run => run.brought_to(group, :cups))
      - jets[..jet_count].sum(jet => jet.taken_from(group, :cups))
      + if region[hydrant] { jets[..jet_count].sum(jet => jet.amount.cups) - cups[0] } else { 0 }

  decreases count

  if count > 1 {
    links_are_amounts(supplied, runs, jets, joints, links, cups, group, region, count - 1)
  }
}
