// Which reaches have a gauge, once the new ones are built.
import ./network { Cost, Stream }

// `gauged` has an item for each reach, and `cost` is that of the new gauges.
pub data Placement { gauged: List<Bool>, cost: Cost }

// What the new gauges on the first `count` reaches cost, in hundredths.
spec fn spending(stream: Stream, gauged: [Bool], count: Int) -> Int {
  range_list(0, count).sum(at => match stream.reaches.get(at)?.site {
    some(:possible(cost)) if gauged.get(at) == true => cost.units
    else => 0
  })
}

pub spec fn is_allowed(stream: Stream, budget: Cost, placement: Placement) -> Bool {
  placement.gauged.size == stream.reaches.size
    and every at, reach in stream.reaches {
      if reach.site is :existing { placement.gauged[at] }
    }
    and every at, reach in stream.reaches {
      if reach.site is :unsuitable { not placement.gauged[at] }
    }
    and placement.cost.units == spending(stream, placement.gauged, stream.reaches.size)
    and placement.cost <= budget
}

// Keeps the existing gauges, and adds one at each possible site in `chosen`. Returns none if those
// cost more than the budget.
pub fn build(stream: Stream, chosen: Set<Size>, budget: Cost) -> Placement? {
  claim if result is some(placement) { is_allowed(stream, budget, placement) }
  claim if result is some(placement) {
    every at, reach in stream.reaches {
      if reach.site is :possible(_) { placement.gauged[at] == chosen.has(at) }
    }
  }

  var gauged = List<Bool>(), spent: Cost = 0
  for at, reach in stream.reaches {
    match reach.site {
      :existing => gauged.push(true)
      :possible(cost) if chosen.has(at) => {
        if cost > budget - spent { return none }
        spent += cost
        gauged.push(true)
      }
      :possible(_) | :unsuitable => gauged.push(false)
    }
  }

  Placement { gauged, cost: spent }
}
