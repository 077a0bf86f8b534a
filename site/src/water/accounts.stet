// What a rate for each link brings to the joints of a network. None of this is ever run.
import ./network { Link }

// What the links bring to a joint, less what they take away.
pub spec fn arriving(links: [Link], carried: [Int], joint: Int) -> Int {
  require carried.size <= links.size

  range_list(0, carried.size).sum(number => brought(links[number], carried[number], joint))
}

spec fn brought(link: Link, rate: Int, joint: Int) -> Int {
  (if link.to == joint { rate } else { 0 }) - (if link.from == joint { rate } else { 0 })
}

pub spec fn is_surplus(links: [Link], spouts: [Int], carried: [Int], surplus: [Int]) -> Bool {
  surplus.size == spouts.size
    and carried.size <= links.size
    and surplus.sum() == -spouts.sum()
    and every joint in 0..surplus.size {
      surplus[joint] == arriving(links, carried, joint) - spouts[joint]
    }
}

pub proof fn one_rate_changes(links: [Link], before: [Int], after: [Int], changed: Size) {
  require changed < before.size <= links.size and after.size == before.size
  require every number in 0..before.size { number == changed or before[number] == after[number] }
  claim every joint: Int {
    arriving(links, after, joint) - brought(links[changed], after[changed], joint)
      == arriving(links, before, joint) - brought(links[changed], before[changed], joint)
  }
}

// What a link brings into a region, which has a flag for each joint.
pub spec fn brought_into(region: [Bool], links: [Link], carried: [Int], number: Int) -> Int {
  link = links.get(number) else return 0
  rate = carried.get(number) else return 0
  (if region.get(link.to) == true { rate } else { 0 })
    - (if region.get(link.from) == true { rate } else { 0 })
}

pub spec fn spouted_from(region: [Bool], spouts: [Int], joint: Int) -> Int {
  if region.get(joint) == true { spouts.get(joint) else 0 } else { 0 }
}

// If each joint of a region balances, then so does the region.
pub proof fn region_balances(region: [Bool], links: [Link], carried: [Int], spouts: [Int]) {
  require carried.size == links.size and region.size == spouts.size
  require every joint in 0..region.size {
    if region[joint] { arriving(links, carried, joint) == spouts[joint] }
  }

  claim range_list(0, links.size).sum(number => brought_into(region, links, carried, number))
    == range_list(0, region.size).sum(joint => spouted_from(region, spouts, joint))

  prove every number in 0..links.size {
    brought_into(region, links, carried, number)
      == range_list(0, region.size).sum(joint => share(region, links, carried, number, joint))
  } by {
    shares_of_link(region, links, carried, number, region.size)
  }

  sum_by_rows_or_columns(
    range_list(0, region.size),
    range_list(0, links.size),
    (joint, number) => share(region, links, carried, number, joint),
    joint => spouted_from(region, spouts, joint),
    number => brought_into(region, links, carried, number),
  )
}

spec fn share(region: [Bool], links: [Link], carried: [Int], number: Int, joint: Int) -> Int {
  link = links.get(number) else return 0
  rate = carried.get(number) else return 0
  if region.get(joint) == true { brought(link, rate, joint) } else { 0 }
}

proof fn shares_of_link(region: [Bool], links: [Link], carried: [Int], number: Int, count: Int) {
  require 0 <= number < links.size and carried.size == links.size and 0 <= count <= region.size
  claim range_list(0, count).sum(joint => share(region, links, carried, number, joint))
    == brought_into(region[..count], links, carried, number)
  decreases count

  if count > 0 { shares_of_link(region, links, carried, number, count - 1) }
}
