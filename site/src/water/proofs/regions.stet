// What follows from the balance at each joint, for a whole region and for the hydrant.
part of flow

// Since each joint balances, so does any region that leaves out the hydrant.
pub proof fn regions_balance(flow: Flow, region: [Bool]) {
  require region.size == flow.spouts.size and not region[hydrant]
  claim range_list(0, flow.carried.size)
      .sum(number => brought_into(region, flow.network.links, flow.carried, number))
    == range_list(0, region.size).sum(joint => spouted_from(region, flow.spouts, joint))

  accounts.region_balances(region, flow.network.links, flow.carried, flow.spouts)
}

pub proof fn only_link_carries_the_supply(flow: Flow) {
  require flow.network.links.size > 0
  require every number, link in flow.network.links {
    link.to != hydrant and (link.from == hydrant) == (number == 0)
  }

  claim flow.carried[0] == flow.supplied

  prove every done in 1..=flow.carried.size {
    arriving(flow.network.links, flow.carried[..done], hydrant) == -flow.carried[0]
  }
}
