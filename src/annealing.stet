// Finds a good set of gauges quickly, where there are too many sets to try them all. It changes a
// set at random, keeps the changes that help, and early in a round also some that don't.
import random
import ./carving { Goal }
import ./criteria { Criteria }
import ./effort { Limits, Meter }
import ./network { Amount, Cost }
import ./pruning
import ./scoring { Candidate, Score, Scorer }
import ./stations { Station, price }

// Several short rounds get out of a dead end more often than one long one.
const rounds = 8
const first_temperature = 0.4
const last_temperature = 0.005
const usual_branch_size = 16

// What the parts of a score are worth, next to 1 for a treatment's having a control. They're rules
// of thumb that follow the order of the rank. Isolating a treatment pays for about six average
// gauges, and a free gauge still costs a little, so that idle ones are shed. One treatment's blur
// never outweighs an average gauge, and only draws the search to higher shares and closer controls.
const isolated_weight = 0.3
const cost_weight = 0.04  // This is for the cost of an average site.
const gauge_weight = 0.01
const blur_weight = 0.02

// Replaces `best` with any better set that it finds. The same input always gives the same result.
pub fn search(edit scorer: Scorer, budget: Cost, limits: Limits, edit best: Candidate) {
  proved require price(scorer.stations, best.gauges) <= budget.units
  claim identical(scorer.stations, old scorer.stations)
  claim price(scorer.stations, best.gauges) <= budget.units

  var mover = Mover.new(scorer.stations, budget, scorer.criteria, limits.one_carving()) else return
  round_steps = limits.annealing / rounds
  for _ in 0..rounds {
    invariant price(scorer.stations, best.gauges) <= budget.units

    var current = copy best, gauges = List<Size>()
    start = scorer.meter.steps
    while scorer.meter.since(start) < round_steps {
      // Every set that's visited is affordable, so whichever becomes `best` is too.
      invariant price(scorer.stations, current.gauges) <= budget.units

      gauges.clear()
      gauges.extend(current.gauges)
      mover.change(edit gauges, edit scorer.meter)
      score = pruning.score_if_prunable(edit scorer, gauges, limits.pruning()) else continue
      if score.beats(best.score) { best = Candidate { gauges, score } }

      progress = F64(scorer.meter.since(start)) / F64(round_steps)
      temperature = first_temperature * (last_temperature / first_temperature).pow(progress)
      gain = mover.worth(score) - mover.worth(current.score)
      if gain >= 0.0 or mover.rng.chance((gain / temperature).exp()) {
        swap(edit current.gauges, edit gauges)
        current.score = score
      }
    }
  }
}

// `sites` has the stations where a new gauge is affordable, and is never empty.
// `with_treatment` has those with treated ground of their own.
type Mover {
  stations: [Station],
  budget: Cost,
  criteria: Criteria,
  sites: List<Size>,
  with_treatment: List<Size>,
  mean_cost: F64,
  rng: random.Rng,
  max_carving_steps: Int,
}

// Returns none if no site is affordable.
fn Mover.new(all: [Station], budget: Cost, criteria: Criteria, max_carving_steps: Int) -> Mover? {
  var sites = List<Size>(), with_treatment = List<Size>(), total = 0.0
  for at, station in all {
    if not station.local_treatments.is_empty() { with_treatment.push(at) }
    if station.cost is some(cost) and cost <= budget {
      sites.push(at)
      total += F64(cost.units)
    }
  }

  if sites.is_empty() { return none }
  mean_cost = total / F64(sites.size)
  rng = random.new(1)
  Mover {
    stations: all,
    budget,
    criteria,
    sites,
    with_treatment,
    mean_cost,
    rng,
    max_carving_steps,
  }
}

// A smooth stand-in for a score's rank. It only steers the search, and never picks the winner.
fn Mover.worth(self, score: Score) -> F64 {
  spent = if @mean_cost > 0.0 { F64(score.cost.units) / @mean_cost } else { 0.0 }
  benefit = F64(score.paired) + isolated_weight * F64(score.isolated)
  benefit - cost_weight * spent - gauge_weight * F64(score.new_gauges) - blur_weight * score.blur
}

// Makes one random change, which leaves the existing gauges alone and keeps within the budget.
fn Mover.change(edit self, edit gauges: List<Size>, edit meter: Meter) {
  proved require price(@stations, gauges) <= @budget.units
  claim identical(@stations, old @stations) and @budget == old @budget
  claim price(@stations, gauges) <= @budget.units

  match @rng.below(8) {
    0 | 1 => _ = @remove_any(edit gauges)
    2 => @add(edit gauges, [@any_site()])
    3 => @carve_treatment(edit gauges, edit meter)
    4 => @carve(edit gauges, @rng.below(@stations.size), treatment: none, share: 100, edit meter)
    5 => {
      _ = @remove_any(edit gauges)
      @add(edit gauges, [@any_site()])
    }
    else => if @remove_any(edit gauges) is some(gauge) { @add(edit gauges, [@neighbor(gauge)]) }
  }
}

// Tries to isolate a treatment just below its ground, or a little further downstream.
fn Mover.carve_treatment(edit self, edit gauges: List<Size>, edit meter: Meter) {
  var station = @rng.choice(@with_treatment) else return
  treatment = @rng.choice(@stations[station].local_treatments) else panic("it has treated ground")
  while @stations[station].below is some(below) and @rng.chance(0.5) { station = below }
  @carve(edit gauges, station, treatment, @criteria.share, edit meter)
}

fn Mover.carve(
  edit self,
  edit gauges: List<Size>,
  station: Size,
  treatment: Size?,
  share: Int,
  edit meter: Meter,
) {
  // Carving takes time in proportion to the branch, so a large one is tried less often.
  if @rng.below(@stations[station].end - station) >= usual_branch_size { return }
  goal = Goal { treatment, share, tolerance: @criteria.tolerance }
  wanted = carving.carve(@stations, gauges, station, goal, @budget, @max_carving_steps, edit meter)
    else return
  @add(edit gauges, wanted)
}

fn Mover.any_site(edit self) -> Size { @sites[@rng.below(@sites.size)] }

// The next station downstream, or one that's just upstream of this one or of that one.
fn Mover.neighbor(edit self, station: Size) -> Size {
  start = if @rng.chance(0.6) { @stations[station].below else station } else { station }
  if start != station and @rng.chance(0.5) { return start }

  @rng.choice(@stations[start].above) else start
}

// Removes a new gauge at random and returns it, or returns none if there isn't one.
fn Mover.remove_any(edit self, edit gauges: List<Size>) -> Size? {
  removable = gauges.filter(gauge => @stations[gauge].cost is not none)
  gauge = try @rng.choice(removable)
  gauges.remove(gauges.partition_point(other => other < gauge))
}

// Puts gauges at these stations, and removes others at random to pay for them.
fn Mover.add(edit self, edit gauges: List<Size>, wanted: [Size]) {
  claim identical(@stations, old @stations) and @budget == old @budget
  claim gauges == old gauges or price(@stations, gauges) <= @budget.units

  var left: Amount = @budget
  for station in wanted {
    cost = @stations[station].cost else continue
    if cost > left { return }
    left -= cost
  }

  gauges.retain(gauge => not wanted.has(gauge))
  while gauges.sum(gauge => @stations[gauge].cost else 0) > left { _ = @remove_any(edit gauges) }
  for at, station in wanted {
    invariant price(@stations, gauges) <= left.units + price(@stations, wanted[..at])

    gauges.insert(gauges.partition_point(gauge => gauge < station), station)
  }
}
