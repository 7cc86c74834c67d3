// Which reaches have a gauge, once the new ones are built.
import ./network { Cost, Stream }

// `gauged` has an item for each reach, and `cost` is that of the new gauges.
pub data Placement { gauged: List<Bool>, cost: Cost }

// What the new gauges on the first `count` reaches cost, in hundredths.
spec fn spending(stream: Stream, gauged: [Bool], count: Int) -> Int {
  range_list(0, count).sum(at => match stream.reaches.get(at)?.site {
    some(:possible(cost)) if gauged.get(at) == true => cost.units
    else => 0
  })
}

// What it costs to choose a reach, in hundredths. Only a possible site costs anything.
pub spec fn site_price(stream: Stream, reach: Int) -> Int {
  claim result >= 0

  if stream.reaches.get(reach)?.site is some(:possible(cost)) { cost.units } else { 0 }
}

// What it costs to choose those of the first `count` reaches that are in `chosen`.
spec fn price_up_to(stream: Stream, chosen: Set<Size>, count: Size) -> Int {
  range_list(0, count).sum(at => if chosen.has(at) { site_price(stream, at) } else { 0 })
}

pub spec fn is_affordable(stream: Stream, chosen: Set<Size>, budget: Cost) -> Bool {
  price_up_to(stream, chosen, stream.reaches.size) <= budget.units
}

pub spec fn is_allowed(stream: Stream, budget: Cost, placement: Placement) -> Bool {
  placement.gauged.size == stream.reaches.size
    and every at, reach in stream.reaches {
      if reach.site is :existing { placement.gauged[at] }
    }
    and every at, reach in stream.reaches {
      if reach.site is :unsuitable { not placement.gauged[at] }
    }
    and placement.cost.units == spending(stream, placement.gauged, stream.reaches.size)
    and placement.cost <= budget
}

// Keeps the existing gauges, and adds one at each possible site in `chosen`. Returns none if those
// cost more than the budget.
pub fn build(stream: Stream, chosen: Set<Size>, budget: Cost) -> Placement? {
  claim (result is not none) == is_affordable(stream, chosen, budget)
  claim if result is some(placement) { is_allowed(stream, budget, placement) }
  claim if result is some(placement) {
    every at, reach in stream.reaches {
      if reach.site is :possible(_) { placement.gauged[at] == chosen.has(at) }
    }
  }

  var gauged = List<Bool>(), spent: Cost = 0
  for at, reach in stream.reaches {
    invariant spent.units == price_up_to(stream, chosen, at)
    invariant gauged.size == at
    invariant every done, is_gauged in gauged {
      is_gauged
        == (stream.reaches[done].site is :existing
          or (stream.reaches[done].site is :possible(_) and chosen.has(done)))
    }

    match reach.site {
      :existing => gauged.push(true)
      :possible(cost) if chosen.has(at) => {
        if cost > budget - spent { return none }
        spent += cost
        gauged.push(true)
      }
      :possible(_) | :unsuitable => gauged.push(false)
    }
  }

  Placement { gauged, cost: spent }
}

// A set of reaches costs no more than a list of them, which may have some twice.
pub proof fn a_set_costs_no_more(stream: Stream, listed: [Size], chosen: Set<Size>, budget: Cost) {
  require every reach in chosen { listed.has(reach) }
  require listed.sum(reach => site_price(stream, reach)) <= budget.units
  claim is_affordable(stream, chosen, budget)

  costs_no_more_up_to(stream, listed, chosen, stream.reaches.size)
}

proof fn costs_no_more_up_to(stream: Stream, listed: [Size], chosen: Set<Size>, count: Size) {
  require every reach in chosen { listed.has(reach) }
  claim price_up_to(stream, chosen, count)
    <= listed.sum(reach => if reach < count { site_price(stream, reach) } else { 0 })
  decreases count

  if count > 0 {
    last = count - 1
    costs_no_more_up_to(stream, listed, chosen, last)
    prove if chosen.has(last) {
      site_price(stream, last)
        <= listed.sum(reach => if reach == last { site_price(stream, reach) } else { 0 })
    }
  }
}
