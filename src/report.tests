import ./criteria { Criteria }
import ./model

test "every treatment is counted once, and named in the right section" (seed: Int, dollars: u8) {
  set_time_limit(120s)
  forest = model.random_forest(seed, 20, 5)
  criteria = Criteria { share: 80, area_ratio: 2 }
  budget = Amount.units(100 * (Int(dollars) % 6))
  plan = planner.plan(forest, budget, criteria, 2000)
  (paired, isolated, _, _) = model.rank(forest, plan.placement.gauged, criteria)
  outcomes = treatment_outcomes(forest, plan.findings)
  expect outcomes.count(outcome => outcome is :paired) == paired
  expect outcomes.count(outcome => outcome is :unpaired) == isolated - paired

  sections = describe(forest, budget, plan).split_text("\n\n").map(part => "{part}")
  for at, name in forest.treatments {
    // A treatment comes from a patch in a real file, but a random forest's may have none.
    if not forest.patches.any(patch => patch.treatment == at) { continue }
    title = match outcomes[at] {
      :paired | :unpaired => "Isolated treatments\n"
      :mixed => "Treatments still mixed\n"
      :unmeasured => "Treated ground that no gauge measures\n"
    }

    expect sections.any(part => part.starts_with(title) and part.contains(" {name} "))
  }
}
