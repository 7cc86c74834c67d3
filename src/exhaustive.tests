import ./criteria { Criteria }
import ./joined
import ./model
import ./stations

fn existing_only(edit scorer: Scorer) -> Candidate {
  gauges = scorer.existing_gauges()
  Candidate { gauges, score: scorer.score(gauges) }
}

fn expect_the_best(seed: Int, budget: Cost, criteria: Criteria) {
  forest = model.random_forest(seed, 10, 4)
  all = stations.list(forest)
  var scorer = Scorer.new(all, 4, criteria), best = existing_only(edit scorer)
  expect search(edit scorer, budget, 1_000_000, edit best)
  expect best.score.rank() == model.best_rank(forest, budget, criteria)
  expect best.score == scorer.score(best.gauges)
}

test "the bound never hides the best set" {
  set_time_limit(120s)
  for seed in 0..1500 {
    criteria = Criteria { share: [51, 80, 100][seed % 3], area_ratio: 2 }
    expect_the_best(seed, Amount.units(100 * (seed % 7)), criteria)
  }
}

test "nor does it with any budget and criteria" (seed: Int, budget: Cost, criteria: Criteria) {
  set_time_limit(120s)
  expect_the_best(seed, budget, criteria)
}

test "a search that runs out of work says so" {
  all = stations.list(model.random_forest(1, 40, 8))
  var scorer = Scorer.new(all, 8, Criteria { share: 80, area_ratio: 2 })
  var best = existing_only(edit scorer)
  expect not search(edit scorer, 6, 100, edit best)
}

// Annealing hasn't gone first, so it can't make up for a set that this search skips.
test "among 40 sites, it finds the set that's known to be best" {
  set_time_limit(120s)
  (treatments_each, dollars) = each((4, 2), (4, 3), (2, 4), (1, 5))
  seed = each(0..6)
  criteria = Criteria { share: [51, 80, 100][seed % 3], area_ratio: 2 }
  budget = Amount.units(100 * dollars)
  known = joined.solved(seed, treatments_each, budget, criteria)
  all = stations.list(known.forest)
  expect all.count(station => station.cost is not none) == 40

  var scorer = Scorer.new(all, known.forest.treatments.size, criteria)
  var best = existing_only(edit scorer)
  expect search(edit scorer, budget, 1_000_000_000, edit best)
  expect best.score.rank() == known.best
}
