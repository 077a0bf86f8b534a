// Carries the balance at each of the network's joints over to the drawing's junctions.
part of gauges

pub proof fn Gauges.groups_balance(self, all_joins: [Join]) {
  require are_joins_of(@drawing, all_joins)
  claim every group: Set<Place> {
    if splits_no_join(all_joins, group) {
      (if group.has(:outlet) { @supplied() } else { 0 }) + @piped(group, @plumbed.pieces.size)
        == @spouted(group, @plumbed.places.size)
    }
  } by {
    group_balances(self, all_joins, group)
  }
}

proof fn group_balances(gauges: Gauges, all_joins: [Join], group: Set<Place>) {
  require are_joins_of(gauges.drawing, all_joins) and splits_no_join(all_joins, group)
  claim (if group.has(:outlet) { gauges.flow.supplied } else { 0 })
      + gauges.piped(group, gauges.plumbed.pieces.size)
    == gauges.spouted(group, gauges.plumbed.places.size)

  region = gauges.plumbed.places.map(place => place != :main and group.has(place))
  regions_balance(gauges.flow, region)

  // The inlet is the only link at the main.
  only_link_carries_the_supply(gauges.flow)
  links_are_pieces(gauges, all_joins, group, region, gauges.plumbed.pieces.size)
  joints_are_places(gauges, group, region, region.size)
}

spec fn is_region_of(gauges: Gauges, group: Set<Place>, region: [Bool]) -> Bool {
  region.size == gauges.plumbed.places.size and every joint, place in gauges.plumbed.places {
    region[joint] == (place != :main and group.has(place))
  }
}

// A coupling is inside the group or outside it, so only the inlet and the runs bring it anything.
proof fn links_are_pieces(
  gauges: Gauges,
  all_joins: [Join],
  group: Set<Place>,
  region: [Bool],
  count: Int,
) {
  require are_joins_of(gauges.drawing, all_joins) and splits_no_join(all_joins, group)
  require is_region_of(gauges, group, region) and 1 <= count <= gauges.plumbed.pieces.size
  claim range_list(0, count)
      .sum(number => brought_into(region, gauges.flow.network.links, gauges.flow.carried, number))
    == (if group.has(:outlet) { gauges.flow.carried[0] } else { 0 }) + gauges.piped(group, count)
  decreases count

  if count > 1 {
    links_are_pieces(gauges, all_joins, group, region, count - 1)
  }

  piece = gauges.plumbed.pieces[count - 1]
  prove gauges.plumbed.pieces.has(piece) and belongs(gauges.drawing, piece)
  prove stands_for(
    gauges.flow.network.links[count - 1],
    piece,
    gauges.plumbed.places,
    gauges.drawing,
  )
  prove if piece is :coupling(join) {
    all_joins.has(join)
      and brought_into(region, gauges.flow.network.links, gauges.flow.carried, count - 1) == 0
  }
}

proof fn joints_are_places(gauges: Gauges, group: Set<Place>, region: [Bool], count: Int) {
  require is_region_of(gauges, group, region) and 0 <= count <= region.size
  claim range_list(0, count).sum(joint => spouted_from(region, gauges.flow.spouts, joint))
    == gauges.spouted(group, count)
  decreases count

  if count > 0 { joints_are_places(gauges, group, region, count - 1) }
}
