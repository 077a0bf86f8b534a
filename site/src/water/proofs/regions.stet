// What follows from the balance at each joint, for a whole region and for the hydrant.
part of flow

// What a link brings into a region, which has a flag for each joint.
pub spec fn Flow.brought_into(self, region: [Bool], number: Int) -> Int {
  link = @network.links.get(number) else return 0
  (if region.get(link.to) == true { @carried[number] } else { 0 })
    - (if region.get(link.from) == true { @carried[number] } else { 0 })
}

pub spec fn Flow.spouted_from(self, region: [Bool], joint: Int) -> Int {
  if region.get(joint) == true { @spouts.get(joint) else 0 } else { 0 }
}

// Since each joint balances, so does any region that leaves out the hydrant.
pub proof fn regions_balance(flow: Flow, region: [Bool]) {
  require region.size == flow.spouts.size and not region[hydrant]
  claim range_list(0, flow.carried.size).sum(number => flow.brought_into(region, number))
    == range_list(0, region.size).sum(joint => flow.spouted_from(region, joint))

  prove every number in 0..flow.carried.size {
    flow.brought_into(region, number)
      == range_list(0, region.size).sum(joint => share(flow, region, joint, number))
  } by {
    shares_of_link(flow, region, number, region.size)
  }

  sum_by_rows_or_columns(
    range_list(0, region.size),
    range_list(0, flow.carried.size),
    (joint, number) => share(flow, region, joint, number),
    joint => flow.spouted_from(region, joint),
    number => flow.brought_into(region, number),
  )
}

spec fn share(flow: Flow, region: [Bool], joint: Int, number: Int) -> Int {
  link = flow.network.links.get(number) else return 0
  if region.get(joint) == true { brought(link, flow.carried[number], joint) } else { 0 }
}

proof fn shares_of_link(flow: Flow, region: [Bool], number: Int, count: Int) {
  require 0 <= number < flow.carried.size and 0 <= count <= region.size
  claim range_list(0, count).sum(joint => share(flow, region, joint, number))
    == flow.brought_into(region[..count], number)
  decreases count

  if count > 0 { shares_of_link(flow, region, number, count - 1) }
}

pub proof fn only_link_carries_the_supply(flow: Flow) {
  require flow.network.links.size > 0
  require every number, link in flow.network.links {
    link.to != hydrant and (link.from == hydrant) == (number == 0)
  }

  claim flow.carried[0] == flow.supplied

  prove every done in 1..=flow.carried.size {
    arriving(flow.network.links, flow.carried[..done], hydrant) == -flow.carried[0]
  }
}
