// Rounds the rate in each link up or down, in such a way that every joint still balances. To round
// each by itself would leave some joints over and others short.
import ./network { Link, Network, hydrant }

// A rate that's this close to a whole number is taken to be one.
const noise = 1e-6

// One more mL a second along the link with this number, or with a `change` of -1, against it.
data Nudge { link: Size, change: Int, from: Size, to: Size }

// `exact` has a rate for each link, and has to balance with `spouts`, which has one for each joint.
pub fn balanced(network: Network, exact: [F64], spouts: [Int]) -> List<Int> {
  var rates = exact.map(whole), surplus = spouts.map(spout => -spout)
  var links_at = network.joints.map(_ => List<Size>())
  surplus[hydrant] += spouts.sum()
  for number, link in network.links {
    surplus[link.to] += rates[number]
    surplus[link.from] -= rates[number]
    links_at[link.to].push(number)
    links_at[link.from].push(number)
  }

  while surplus.find_where(extra => extra > 0) is some(start) {
    for nudge in way_to_shortfall(network.links, links_at, exact, rates, surplus, start) {
      rates[nudge.link] += nudge.change
      surplus[nudge.from] -= 1
      surplus[nudge.to] += 1
    }
  }

  rates
}

pub fn whole(rate: F64) -> Int { rate.round().to_int() else panic("a rate isn't finite") }

// The shortest way to a joint that's short, along links that were each rounded the other way.
fn way_to_shortfall(
  links: [Link],
  links_at: [List<Size>],
  exact: [F64],
  rates: [Int],
  surplus: [Int],
  start: Size,
) -> List<Nudge> {
  var arrivals = Map<Size, Nudge>(), pending = Deque<Size>(), joint = start
  while surplus[joint] >= 0 {
    for number in links_at[joint] {
      link = links[number]
      (to, change) = if link.from == joint { (link.to, 1) } else { (link.from, -1) }
      has_room = F64(change) * (exact[number] - F64(rates[number])) > noise
      if has_room and to != start and not arrivals.has(to) {
        arrivals[to] = Nudge { link: number, change, from: joint, to }
        pending.push_back(to)
      }
    }

    joint = pending.pop_front() else panic("the exact rates balance")
  }

  var way = List<Nudge>()
  while arrivals.get(joint) is some(nudge) {
    way.push(nudge)
    joint = nudge.from
  }

  way
}
