// Random forests, and a slow model of the rules that calls none of the program's functions.
import random
import ./criteria { Criteria, ErrorLimit, Tolerance }
import ./network { Amount, Area, Forest, GaugeError, Patch, Reach, Site, Stream }

// Its numbers are small and whole, so that ties and exact thresholds are common. It may have
// several outlets, reaches with no land, free sites, and treatments that are scattered. Each reach
// flows into one of the `spread` before it, so a small spread makes long channels.
pub fn random_forest(seed: Int, size: Size, treatment_count: Size, spread: Size = 1000) -> Forest {
  var rng = random.new(seed), reaches = List<Reach>(), patches = List<Patch>()
  for at in 0..size {
    site: Site = match rng.below(8) {
      0 => :existing
      1 => :unsuitable
      2 | 3 => :possible(Amount.units(100 * rng.below(4)))
      else => :possible(1)
    }

    first = max(at - spread, 0)
    downstream: Size? = if at == 0 or rng.chance(0.05) {
      none
    } else {
      first + rng.below(at - first)
    }

    reaches.push(Reach { name: "r{at}", downstream, site })

    for _ in 0..rng.below(3) {
      treatment: Size? = if rng.chance(0.5) { rng.below(treatment_count) } else { none }
      area = Area.units(1_000_000 * rng.between(1, 8))
      patches.push(Patch { name: "p{patches.size}", reach: at, area, treatment })
    }
  }

  // Some gauges have their own figure, which may be perfect, ordinary or poor.
  figures: List<GaugeError> = [0, 0.5, 2, 5, 12.5, 30, 100]
  for edit reach in reaches {
    if reach.site is not :unsuitable and rng.chance(0.4) { reach.error = rng.choice(figures) }
  }

  names = List.filled_by(treatment_count, at => "t{at}")
  Forest { stream: Stream { reaches, has_costs: true }, patches, treatments: names }
}

// In a random forest, these leave some own areas within the limit, some on it and some over it.
pub fn random_tolerance(seed: Int) -> Tolerance {
  var rng = random.new(seed)
  errors: List<GaugeError> = [0, 2, 5, 7.5]
  limits: List<ErrorLimit> = [5, 12.5, 25, 50]
  Tolerance { gauge_error: errors[rng.below(4)], max_error: limits[rng.below(4)] }
}

pub fn tolerance_if(has_error: Bool, seed: Int) -> Tolerance? {
  if has_error { random_tolerance(seed) } else { none }
}

pub fn gauge_for(forest: Forest, gauged: [Bool], reach: Size) -> Size? {
  if gauged[reach] { return reach }
  gauge_for(forest, gauged, try forest.stream.reaches[reach].downstream)
}

// Whether the water from `reach` is in the reading of a gauge at `gauge`.
pub fn passes(forest: Forest, reach: Size, gauge: Size) -> Bool {
  reach == gauge
    or (forest.stream.reaches[reach].downstream is some(below) and passes(forest, below, gauge))
}

// The patches that belong to each reach's gauge. A reach with no gauge has none.
pub fn own_land(forest: Forest, gauged: [Bool]) -> List<List<Patch>> {
  var land = List.filled(gauged.size, List<Patch>())
  for patch in forest.patches {
    if gauge_for(forest, gauged, patch.reach) is some(gauge) { land[gauge].push(patch) }
  }

  land
}

// For each gauge in this one's subtraction, the first included, its figure in tenths of a percent
// times all the area uphill of it.
pub fn worst_case(forest: Forest, gauged: [Bool], gauge: Size, tolerance: Tolerance) -> Int {
  var total = 0
  for at, reach in forest.stream.reaches {
    if not gauged[at] { continue }
    is_subtracted = reach.downstream is some(below) and gauge_for(forest, gauged, below) == gauge
    if at != gauge and not is_subtracted { continue }
    for patch in forest.patches {
      if passes(forest, patch.reach, at) {
        total += (reach.error else tolerance.gauge_error).units * patch.area.units
      }
    }
  }

  total
}

pub fn is_over_limit(forest: Forest, gauged: [Bool], gauge: Size, criteria: Criteria) -> Bool {
  tolerance = criteria.tolerance else return false
  area = size_of(forest.patches.filter(patch => gauge_for(forest, gauged, patch.reach) == gauge))
  area > 0 and worst_case(forest, gauged, gauge, tolerance) > i128(area) * tolerance.max_error.units
}

// The control for a gauge that isolates a treatment. Of those that qualify, it's the closest
// reference in size, or the closest gauge if none is a reference, and the first of a tie.
pub fn control_for(
  forest: Forest,
  gauged: [Bool],
  gauge: Size,
  criteria: Criteria,
  references: Set<Size>,
) -> Size? {
  land = own_land(forest, gauged)
  whole = size_of(land[gauge])
  var qualified = List<(Size, F64)>()
  for at, own in land {
    if own.is_empty() or own.any(patch => patch.treatment is not none) { continue }
    larger = max(whole, size_of(own))
    smaller = min(whole, size_of(own))
    if larger * 100 > i128(smaller) * criteria.area_ratio.units { continue }
    if is_over_limit(forest, gauged, at, criteria) { continue }
    qualified.push((at, F64(larger) / F64(smaller)))
  }

  named = qualified.filter(((at, _)) => references.has(at))
  choices = if named.is_empty() { qualified } else { named }
  (try choices.sorted_by(((at, ratio)) => (ratio, at)).first()).0
}

// Everything that's wrong with `other` as the control for `gauge`, in the report's order.
pub fn faults_as_control(
  forest: Forest,
  gauged: [Bool],
  gauge: Size,
  other: Size,
  criteria: Criteria,
) -> List<Text> {
  land = own_land(forest, gauged)
  sizes = [size_of(land[gauge]), size_of(land[other])].sorted()
  var faults = List<Text>()
  if land[other].is_empty() { faults.push("no own area") }
  if land[other].any(patch => patch.treatment is not none) { faults.push("treated ground") }
  if is_over_limit(forest, gauged, other, criteria) { faults.push("error over the limit") }
  if sizes[1] * 100 > i128(sizes[0]) * criteria.area_ratio.units {
    faults.push("not similar in size")
  }

  faults
}

// Sets of treatments, each of which is a part of the next.
pub data Treatments { paired: Set<Int>, isolated: Set<Int>, measured: Set<Int> }

pub fn treatments(forest: Forest, gauged: [Bool], criteria: Criteria) -> Treatments {
  var found = Treatments { paired: Set(), isolated: Set(), measured: Set() }
  var usable = List<List<Patch>>()
  for gauge, own in own_land(forest, gauged) {
    for patch in own {
      if patch.treatment is some(treatment) { found.measured.add(treatment) }
    }

    if not own.is_empty() and not is_over_limit(forest, gauged, gauge, criteria) {
      usable.push(own)
    }
  }

  controls =
    usable.filter(own => own.all(patch => patch.treatment is none)).map(own => size_of(own))
  for own in usable {
    whole = size_of(own)
    ratio = i128(criteria.area_ratio.units)
    for treatment in 0..forest.treatments.size {
      part = size_of(own.filter(patch => patch.treatment == treatment))
      if part * 100 < whole * criteria.share { continue }
      found.isolated.add(treatment)
      if controls.any(area => area * 100 <= whole * ratio and whole * 100 <= area * ratio) {
        found.paired.add(treatment)
      }
    }
  }

  found
}

// How many treatments are paired and isolated, and then the cost and the number of the new gauges,
// both negated so that higher is better.
pub type Rank = (Int, Int, Amount, Int)

pub fn rank(forest: Forest, gauged: [Bool], criteria: Criteria) -> Rank {
  var cost: Amount = 0, count = 0
  for at, reach in forest.stream.reaches {
    if gauged[at] and reach.site is :possible(price) {
      cost += price
      count += 1
    }
  }

  found = treatments(forest, gauged, criteria)
  (found.paired.size, found.isolated.size, -cost, -count)
}

pub fn size_of(patches: [Patch]) -> Int { patches.sum(patch => patch.area.units) }

// The rank of every set of possible sites that's within the budget.
pub fn all_ranks(forest: Forest, budget: Amount, criteria: Criteria) -> List<Rank> {
  reaches = forest.stream.reaches
  var options: List<(List<Bool>, Amount)> = [
    (reaches.map(reach => reach.site is :existing), budget),
  ]
  for at, reach in reaches {
    :possible(price) = reach.site else continue
    for (gauged, left) in copy options {
      if price > left { continue }
      var with_site = gauged
      with_site[at] = true
      options.push((with_site, left - price))
    }
  }

  options.map(((gauged, _)) => rank(forest, gauged, criteria))
}

pub fn best_rank(forest: Forest, budget: Amount, criteria: Criteria) -> Rank {
  all_ranks(forest, budget, criteria).max() else panic("building nothing is free")
}
