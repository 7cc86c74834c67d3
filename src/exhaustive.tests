import ./annealing
import ./criteria { Criteria, Ratio }
import ./effort { Limits }
import ./fixtures { usual, with_any_share }
import ./joined
import ./model
import ./network { Forest, Stream }
import ./stations

fn expect_the_best(seed: Int, budget: Cost, criteria: Criteria) {
  forest = model.random_forest(seed, 10, 4)
  all = stations.list(forest)
  var scorer = Scorer.new(all, 4, criteria), best = scorer.existing_only()
  expect search(edit scorer, budget, 1_000_000, edit best)
  expect best.score.rank() == model.best_rank(forest, budget, criteria)
  expect best.score == scorer.score(best.gauges)
}

test "the bound never hides the best set" {
  set_time_limit(120s)
  has_error = each(false, true)
  for seed in 0..1500 {
    criteria = with_any_share(seed, model.tolerance_if(has_error, seed))
    expect_the_best(seed, Amount.units(100 * (seed % 7)), criteria)
  }
}

test "with any budget and criteria, the bound never hides the best set" (
  seed: Int,
  budget: Cost,
  criteria: Criteria,
) {
  set_time_limit(120s)
  expect_the_best(seed, budget, criteria)
}

test "a search that runs out of steps says so" {
  all = stations.list(model.random_forest(1, 40, 8))
  var scorer = Scorer.new(all, 8, usual)
  var best = scorer.existing_only()
  expect not search(edit scorer, 6, 100, edit best)
}

// Annealing hasn't gone first, so it can't make up for a set that this search skips.
test "among 40 sites, the exhaustive search finds the set that's known to be best" {
  set_time_limit(120s)
  (treatments_each, dollars) = each((4, 2), (4, 3), (2, 4), (1, 5))
  seed = each(0..6)
  criteria = with_any_share(seed, model.tolerance_if(each(false, true), seed))
  budget = Amount.units(100 * dollars)
  known = joined.solved(seed, treatments_each, budget, criteria)
  all = stations.list(known.forest)
  expect all.count(station => station.cost is not none) == 40

  var scorer = Scorer.new(all, known.forest.treatments.size, criteria)
  var best = scorer.existing_only()
  expect search(edit scorer, budget, 1_000_000_000, edit best)
  expect best.score.rank() == known.best
}

// Unlike the joined forests', these treatments are scattered and share controls.
test "among about 40 sites, the search finds what trying every set of up to three does" {
  set_time_limit(120s)
  seed = each(0..12)
  criteria = with_any_share(seed, model.tolerance_if(each(false, true), seed))
  drawn = model.random_forest(seed, 54, 10, [2, 6, 54, 54][seed % 4])
  var reaches = drawn.stream.reaches
  for edit reach in reaches {
    if reach.site is :possible(_) { reach.site = :possible(1) }
  }

  forest = Forest { ..drawn, stream: Stream { reaches, has_costs: true } }
  all = stations.list(forest)
  var scorer = Scorer.new(all, 10, criteria), best = scorer.existing_only()
  expect search(edit scorer, 3, 1_000_000_000, edit best)
  expect best.score.rank() == model.best_rank(forest, 3, criteria)
}

// Follows the search's path to `target`, and expects the bound to leave each step open. The budget
// has nothing to spare, and the plan to beat is only worse by one gauge that costs nothing.
fn expect_a_way_to(target: Candidate, edit scorer: Scorer) {
  bound = Bound.new(scorer, target.score.cost)
  to_beat = Score { ..target.score, new_gauges: target.score.new_gauges + 1 }
  new_gauges = target.gauges.filter(gauge => scorer.stations[gauge].cost is not none)
  for at in 1..new_gauges.size {
    next = new_gauges[at]
    gauges = target.gauges.filter(gauge => gauge >= next or not new_gauges.has(gauge))
    score = scorer.score(gauges)
    expect bound.could_outrank(scorer, gauges, score, next, to_beat)
  }
}

// This needs no brute force, so it can try any size and budget. The sets come from annealing, since
// a bound that's too low shows first on a set that wastes nothing.
test "among up to 90 sites, the bound never cuts off the way to a good set" {
  set_time_limit(120s)
  ratios: List<Ratio> = [1.2, 2, 5, 50]
  has_error = each(false, true)
  for seed in 0..600 {
    tolerance = model.tolerance_if(has_error, seed)
    criteria = Criteria { ..with_any_share(seed, tolerance), area_ratio: ratios[seed % 4] }
    treatments = 1 + seed % 29
    forest = model.random_forest(seed, 20 + seed % 101, treatments, [1, 2, 4, 12, 120][seed % 5])
    all = stations.list(forest)
    var scorer = Scorer.new(all, treatments, criteria), good = scorer.existing_only()
    limits = Limits { annealing: 100_000, exhaustive: 0 }
    annealing.search(edit scorer, Amount.units(100 * (seed % 31)), limits, edit good)
    expect_a_way_to(good, edit scorer)

    // The bound and the search go by the scorer, so that has to be right at this size too.
    var gauged = List.filled(forest.stream.reaches.size, false)
    for gauge in good.gauges { gauged[all[gauge].reach] = true }
    expect (seed, good.score.rank()) == (seed, model.rank(forest, gauged, criteria))
  }
}

test "the bound leaves the way open to a set whose new gauges each isolate two treatments" {
  var reaches = "", patches = ""
  for at in 0..40 {
    reaches.add("low{at},,existing\nhigh{at},low{at},possible\n")
    patches.add("a{at},low{at},1,burn{at}\nb{at},high{at},1,thin{at}\n")
  }

  // With no control, the mere hope of one would keep every step open.
  reaches.add("spring,,existing\n")
  patches.add("grove,spring,1,\n")

  all = stations.list(fixtures.forest(reaches, patches))
  var scorer = Scorer.new(all, 80, usual)
  gauges = List<Size>.filled_by(all.size, at => at)
  everywhere = Candidate { gauges, score: scorer.score(gauges) }
  expect everywhere.score.rank() == (80, 80, -40, -40)
  expect_a_way_to(everywhere, edit scorer)
}
