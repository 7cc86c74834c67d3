import ./model
import ./network { Amount }

test "a plan is as good as the best that the model can find" (
  seed: Int,
  dollars: u8,
  criteria: Criteria,
) {
  set_time_limit(120s)
  forest = model.random_forest(seed, 9, 3)
  budget = Amount.units(100 * Int(dollars))
  chosen = plan(forest, budget, criteria, 20_000)
  expect chosen.is_best
  expect model.rank(forest, chosen.placement.gauged, criteria)
    == model.best_rank(forest, budget, criteria)
}
