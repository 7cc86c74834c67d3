import ./exhaustive
import ./fixtures { usual, usual_with }
import ./model
import ./stations

fn annealed(edit scorer: Scorer, budget: Cost, steps: Int) -> Candidate {
  var best = scorer.existing_only()
  search(edit scorer, budget, Limits { annealing: steps, exhaustive: 0 }, edit best)
  best
}

test "every change that annealing makes keeps the existing gauges and the budget" (
  seed: Int,
  cents: u16,
) {
  all = stations.list(model.random_forest(seed, 20, 4))
  budget = Amount.units(Int(cents))
  existing = Scorer.new(all, 4, usual).existing_gauges()
  criteria = usual_with(model.tolerance_if(each(false, true), seed))
  var mover = Mover.new(all, budget, criteria, 1_000_000) else return
  var gauges = copy existing, meter = Meter.new()
  for _ in 0..100 {
    mover.change(edit gauges, edit meter)
    expect gauges.filter(gauge => all[gauge].cost is none) == existing
    expect gauges.sum(gauge => all[gauge].cost else 0) <= budget
    expect gauges.is_sorted() and Set.of(gauges).size == gauges.size
  }
}

test "annealing on its own finds the best set among 30 reaches" {
  set_time_limit(120s)
  has_error = each(false, true)
  for seed in 0..20 {
    all = stations.list(model.random_forest(seed, 30, 8))
    criteria = usual_with(model.tolerance_if(has_error, seed))
    var scorer = Scorer.new(all, 8, criteria), best = annealed(edit scorer, 5, 1_000_000)
    found = best.score.rank()
    expect exhaustive.search(edit scorer, 5, 100_000_000, edit best)
    expect (seed, found) == (seed, best.score.rank())
  }
}
