// Rounds the rate in each link up or down, in such a way that every joint still balances. To round
// each by itself would leave some joints over and others short.
import ./accounts { arriving, is_surplus, one_rate_changes }
import ./network { Link, Network, hydrant }

// A rate that's this close to a whole number is taken to be one.
const noise = 1e-6

// The whole numbers on each side of a rate, which are the same if it's whole already.
pub data Choice { nearest: Int, other: Int }

pub fn around(rate: F64) -> Choice {
  nearest = whole(rate)
  rest = rate - F64(nearest)
  Choice { nearest, other: nearest + if rest > noise { 1 } else if rest < -noise { -1 } else { 0 } }
}

// Each joint lets out what the links bring it, and the hydrant makes up for them all.
pub spec fn is_balanced(links: [Link], rates: [Int], spouts: [Int]) -> Bool {
  rates.size == links.size and every joint in 0..spouts.size {
    arriving(links, rates, joint) == spouts[joint] - if joint == hydrant { spouts.sum() } else { 0 }
  }
}

// There's a choice for each link and a spout for each joint, and some way to balance them.
pub fn balanced(network: Network, choices: [Choice], spouts: [Int]) -> List<Int> {
  require choices.size == network.links.size and spouts.size == network.joints.size
  claim is_balanced(network.links, result, spouts)
  claim every number, choice in choices {
    result[number] == choice.nearest or result[number] == choice.other
  }

  spec nearest = choices.map(choice => choice.nearest)
  claim if is_balanced(network.links, nearest, spouts) { result == nearest }

  var demands: List<Int> = spouts
  demands[hydrant] -= spouts.sum()
  var rates = choices.map(choice => choice.nearest), surplus = demands.map(demand => -demand)
  var links_at = network.joints.map(_ => List<Size>())
  for number, link in network.links {
    invariant is_surplus(network.links, demands, rates[..number], surplus)

    surplus[link.to] += rates[number]
    surplus[link.from] -= rates[number]
    links_at[link.to].push(number)
    links_at[link.from].push(number)
  }

  while surplus.find_where(extra => extra > 0) is some(start) {
    invariant rates.size == choices.size and is_surplus(network.links, demands, rates, surplus)
    invariant if is_balanced(network.links, nearest, spouts) { rates == nearest }

    prove not is_balanced(network.links, nearest, spouts)
    for number in way_to_shortfall(network.links, links_at, choices, rates, surplus, start) {
      invariant rates.size == choices.size and is_surplus(network.links, demands, rates, surplus)

      change = choices[number].change_from(rates[number])
      spec before = rates
      rates[number] += change
      proof one_rate_changes(network.links, before, rates, number)
      surplus[network.links[number].to] += change
      surplus[network.links[number].from] -= change
    }
  }

  prove surplus.sum() == 0 and surplus.all(extra => extra == 0)
  rates
}

// What it takes to get from one of the two numbers to the other.
fn Choice.change_from(self, rate: Int) -> Int {
  (if rate == @nearest { @other } else { @nearest }) - rate
}

pub fn whole(rate: F64) -> Int { rate.round().to_int() else panic("a rate isn't finite") }

// The links on the shortest way to a joint that's short, of those that can carry one more that way.
fn way_to_shortfall(
  links: [Link],
  links_at: [List<Size>],
  choices: [Choice],
  rates: [Int],
  surplus: [Int],
  start: Size,
) -> List<Size> {
  var arrivals = Map<Size, (Size, Size)>(), pending = Deque<Size>(), joint = start
  while surplus[joint] >= 0 {
    for number in links_at[joint] {
      link = links[number]
      (to, change) = if link.from == joint { (link.to, 1) } else { (link.from, -1) }
      has_room = choices[number].change_from(rates[number]) == change
      if has_room and to != start and not arrivals.has(to) {
        arrivals[to] = (number, joint)
        pending.push_back(to)
      }
    }

    joint = pending.pop_front() else panic("the exact rates balance")
  }

  var way = List<Size>()
  while arrivals.get(joint) is some((number, from)) {
    way.push(number)
    joint = from
  }

  way
}
