// Large forests whose best plan is known, though they have far too many sets of sites to try.
//
// Each is made of small catchments that can't affect one another. An existing gauge cuts each off
// from the one that it flows into, each has its own treatments, and each has patches 1,000 times as
// large as the last one's, so no control is shared. So the model can try every set of sites in each
// catchment, and then every way to split the budget between them.
//
// An error grows with all the land uphill, so where gauges err, each catchment has its own outlet.
import random
import ./criteria { Criteria }
import ./model { Rank }
import ./network { Amount, Area, Forest, Patch, Reach, Stream }

const catchments = 5
const reaches_each = 12
const sites_each = 8

pub data Solved { forest: Forest, best: Rank }

// The forest has 40 possible sites, and five times `treatments_each` treatments.
pub fn solved(seed: Int, treatments_each: Size, budget: Amount, criteria: Criteria) -> Solved {
  // A catchment is at most 192 times its smallest patch, and 192 times this is still under 1,000.
  require criteria.area_ratio <= 5

  var rng = random.new(seed)
  parts = List.filled_by(catchments, _ => catchment(treatments_each, edit rng))
  Solved { forest: join(parts, criteria, edit rng), best: best_split(parts, budget, criteria) }
}

// A random forest that has `sites_each` possible sites, and an existing gauge on its first reach.
fn catchment(treatments_each: Size, edit rng: random.Rng) -> Forest {
  loop {
    spread = rng.between(1, reaches_each)
    forest = model.random_forest(rng.below(1 << 40), reaches_each, treatments_each, spread)
    var reaches = forest.stream.reaches
    reaches[0].site = :existing
    if reaches.count(reach => reach.site is :possible(_)) == sites_each {
      return Forest { ..forest, stream: Stream { reaches, has_costs: true } }
    }
  }
}

fn join(parts: [Forest], criteria: Criteria, edit rng: random.Rng) -> Forest {
  var reaches = List<Reach>(), patches = List<Patch>(), treatments = List<Text>()
  for number, part in parts {
    first = reaches.size
    for reach in part.stream.reaches {
      var downstream: Size? = reach.downstream.map(below => first + below)
      if reaches.size == first and first > 0 and criteria.tolerance is none {
        downstream = rng.below(first)
      }

      reaches.push(Reach { ..reach, name: "r{reaches.size}", downstream })
    }

    for patch in part.patches {
      patches.push(Patch {
        name: "p{patches.size}",
        reach: first + patch.reach,
        area: Area.units(patch.area.units / 1_000_000 * 1000.pow(number)),
        treatment: patch.treatment.map(at => treatments.size + at),
      })
    }

    for _ in part.treatments { treatments.push("t{treatments.size}") }
  }

  Forest { stream: Stream { reaches, has_costs: true }, patches, treatments }
}

fn best_split(parts: [Forest], budget: Amount, criteria: Criteria) -> Rank {
  var totals: List<Rank> = [(0, 0, 0, 0)]
  for part in parts {
    ranks = best_at_each_cost(model.all_ranks(part, budget, criteria))
    sums = totals.flat_map(a => ranks.map(b => (a.0 + b.0, a.1 + b.1, a.2 + b.2, a.3 + b.3)))
    totals = best_at_each_cost(sums.filter(total => -total.2 <= budget))
  }

  totals.max() else panic("building nothing is free")
}

fn best_at_each_cost(ranks: [Rank]) -> List<Rank> {
  ranks.group_by(rank => rank.2).filter_map((_, same_cost) => same_cost.max())
}

test "the best split is what trying every set of the joined forest finds" (seed: Int, dollars: u8) {
  set_time_limit(120s)
  tolerance = model.tolerance_if(each(false, true), seed)
  criteria = Criteria { share: 80, area_ratio: 5, tolerance }
  budget = Amount.units(100 * (Int(dollars) % 3))
  var rng = random.new(seed)
  parts = [catchment(4, edit rng), catchment(4, edit rng)]
  expect best_split(parts, budget, criteria)
    == model.best_rank(join(parts, criteria, edit rng), budget, criteria)
}
