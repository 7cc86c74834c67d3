// Chooses the new gauges. The search only proposes sites, and proved code does the rest.
import ./annealing
import ./criteria { Criteria }
import ./effort
import ./exhaustive
import ./findings { Findings }
import ./network { Cost, Forest }
import ./placement { Placement }
import ./pruning
import ./scoring { Scorer }
import ./stations
import ./verdicts
import ./zones

// `is_best` is false if the search stopped before it had ruled out every other plan.
pub data Plan { placement: Placement, findings: Findings, is_best: Bool }

// `total_steps` is for the whole search. `references` has the reaches whose gauges are preferred as
// controls. The search never sees them, so they can't change where the new gauges go.
pub fn plan(
  forest: Forest,
  budget: Cost,
  criteria: Criteria,
  total_steps: Int,
  references: Set<Size> = Set(),
) -> Plan {
  claim placement.is_allowed(forest.stream, budget, result.placement)
  claim findings.are_right(result.findings, forest, result.placement.gauged, criteria)
  claim zones.has_just_these_references(verdicts.zones_of(result.findings.assessments), references)

  (sites, is_best) = propose(forest, budget, criteria, total_steps)
  built = placement.build(forest.stream, sites, budget)
  prove built is not none  // This is what rules out the panic below.
  placed = built else panic("the search keeps within the budget")
  found = findings.assess(forest, placed.gauged, criteria, references)
  Plan { placement: placed, findings: found, is_best }
}

// Returns the reaches to gauge, and whether they're known to be the best.
fn propose(
  forest: Forest,
  budget: Cost,
  criteria: Criteria,
  total_steps: Int,
) -> (Set<Size>, Bool) {
  claim placement.is_affordable(forest.stream, result.0, budget)

  all = stations.list(forest)
  var scorer = Scorer.new(all, forest.treatments.size, criteria)
  var best = scorer.existing_only()

  // Annealing goes first, since the better the plan to beat, the more the bound rules out.
  limits = effort.divide(total_steps, all.size)
  annealing.search(edit scorer, budget, limits, edit best)
  is_best = exhaustive.search(edit scorer, budget, limits.exhaustive, edit best)
  pruning.drop_idle_gauges(edit scorer, edit best)
  reaches = best.gauges.map(gauge => all[gauge].reach)
  sites = Set.of(reaches)
  proof placement.a_set_costs_no_more(forest.stream, reaches, sites, budget)
  (sites, is_best)
}

// The harm: a gauge that's built, or left out, because of a reference.
pub proof fn references_never_move_a_gauge(
  forest: Forest,
  budget: Cost,
  criteria: Criteria,
  total_steps: Int,
  references: Set<Size>,
) {
  claim if plan(forest, budget, criteria, total_steps, references) returns named
      and plan(forest, budget, criteria, total_steps) returns usual {
    named.placement == usual.placement
  }
}
