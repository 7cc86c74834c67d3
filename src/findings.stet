// What a placement lets the researchers tell apart. All that's reported comes from here, and none
// of it from the search's own arithmetic.
import ./caveats { Caveats }
import ./controls
import ./criteria { Criteria, Tolerance }
import ./network { Forest }
import ./outcomes { Outcome }
import ./subtractions
import ./uncertainty
import ./verdicts { Assessment, zones_of }
import ./zones { Zone }

// `nearest` and `subtracted` have an item for each reach, `assessments` one for each gauge, and
// `outcomes` one for each treatment.
pub data Findings {
  nearest: List<Size?>,
  subtracted: List<List<Size>>,
  assessments: List<Assessment>,
  outcomes: List<Outcome>,
  caveats: Caveats,
}

// Land belongs to the first gauge downstream, and each gauge's areas are those of its land.
spec fn is_measured_rightly(found: Findings, forest: Forest, gauged: [Bool]) -> Bool {
  found.nearest.size == gauged.size
    and every at, gauge in found.nearest { gauge == zones.first_gauge(forest.stream, gauged, at) }
    and every zone in zones_of(found.assessments) { zones.is_accurate(zone, forest, found.nearest) }
    and zones.is_one_for_each_gauge(zones_of(found.assessments), gauged)
}

spec fn has_right_errors(found: Findings, forest: Forest, criteria: Criteria) -> Bool {
  every zone in zones_of(found.assessments) {
    match criteria.tolerance {
      some(tolerance) => uncertainty.has_right_error(zone, forest, found.subtracted, tolerance)
      none => zone.error is none
    }
  }
}

spec fn has_measured_patch(forest: Forest, gauged: [Bool], treatment: Size) -> Bool {
  any patch in forest.patches {
    patch.treatment == treatment
      and zones.first_gauge(forest.stream, gauged, patch.reach) is not none
  }
}

// Every treatment has an outcome. One that isn't isolated is too uncertain if it has the required
// share somewhere, or else mixed if the water from any of its patches meets a gauge, and otherwise
// unmeasured.
spec fn is_accounted_for(found: Findings, forest: Forest, gauged: [Bool]) -> Bool {
  found.outcomes.size == forest.treatments.size and every treatment, outcome in found.outcomes {
    outcome == outcomes.expected(
      treatment,
      has_measured_patch(forest, gauged, treatment),
      found.assessments,
    )
  }
}

pub spec fn are_right(found: Findings, forest: Forest, gauged: [Bool], criteria: Criteria) -> Bool {
  is_measured_rightly(found, forest, gauged)
    and subtractions.are_exact(forest.stream, gauged, found.subtracted)
    and has_right_errors(found, forest, criteria)
    and verdicts.are_right(found.assessments, forest, found.nearest, criteria)
    and is_accounted_for(found, forest, gauged)
}

// `references` has the reaches whose gauges are preferred as controls.
pub fn assess(
  forest: Forest,
  gauged: [Bool],
  criteria: Criteria,
  references: Set<Size> = Set(),
) -> Findings {
  require gauged.size == forest.stream.reaches.size
  claim are_right(result, forest, gauged, criteria)
  claim zones.has_just_these_references(zones_of(result.assessments), references)

  nearest = zones.nearest_gauges(forest.stream, gauged)
  subtracted = subtractions.list(forest.stream, gauged)
  var measured = zones.measure_each(forest, gauged, nearest, references)
  if criteria.tolerance is some(tolerance) {
    proof uncertainty.zones_add_up(measured, forest, gauged, nearest, subtracted)
    uncertainty.set_errors(edit measured, forest, subtracted, tolerance)
  }

  assessments = verdicts.assess_each(measured, criteria)
  by_treatment = outcomes.list(forest.treatments.size, assessments)
  found = Findings {
    nearest,
    subtracted,
    assessments,
    outcomes: by_treatment,
    caveats: caveats.list(forest, nearest, assessments, by_treatment, criteria),
  }

  prove every treatment in 0..forest.treatments.size {
    outcomes.is_in_a_zone(found.assessments, treatment)
      == has_measured_patch(forest, gauged, treatment)
  } by {
    zones_have_the_measured_treatments(found, forest, gauged, treatment)
  }

  found
}

// The harm: a treatment or a control that's measured by a subtraction which can't be trusted.
pub proof fn nothing_rests_on_an_error_over_the_limit(
  found: Findings,
  forest: Forest,
  gauged: [Bool],
  criteria: Criteria,
  tolerance: Tolerance,
  at: Size,
) {
  require are_right(found, forest, gauged, criteria), criteria.tolerance == tolerance
  require at < found.assessments.size
  require found.assessments[at].isolation() is not none
    or any other in found.assessments { other.isolation()?.control == at }

  spec gauge = found.assessments[at].zone.gauge
  claim uncertainty.worst_case(forest, gauge, found.subtracted[gauge], tolerance)
    <= tolerance.max_error.units * zones.own_area(forest, found.nearest, gauge)
}

// The harm: a reference that's passed over for no reason, or for one that isn't true of its land.
pub proof fn a_reference_is_passed_over_for_a_true_reason(
  found: Findings,
  forest: Forest,
  gauged: [Bool],
  criteria: Criteria,
  at: Size,
  reference: Zone,
) {
  require are_right(found, forest, gauged, criteria)
  require zones_of(found.assessments).has(reference), reference.is_reference
  require at < found.assessments.size, found.assessments[at].isolation() is not none
  require if found.assessments[at].isolation()?.control is some(other) {
    not found.assessments[other].zone.is_reference
  }

  spec gauge = reference.gauge
  spec area = zones.own_area(forest, found.nearest, gauge)
  spec wanted = zones.own_area(forest, found.nearest, found.assessments[at].zone.gauge)
  claim match controls.first_control_fault(found.assessments[at].zone, reference, criteria) {
    some(:empty) => every patch in forest.patches {
      not zones.belongs(found.nearest, patch.reach, gauge)
    }
    some(:treated) => any patch in forest.patches {
      zones.belongs(found.nearest, patch.reach, gauge) and patch.treatment is not none
    }
    some(:too_uncertain) => criteria.tolerance is some(tolerance)
      and uncertainty.worst_case(forest, gauge, found.subtracted[gauge], tolerance)
        > tolerance.max_error.units * area
    some(:dissimilar) => max(area, wanted) * 100 > min(area, wanted) * criteria.area_ratio.units
    none => false
  }
}

proof fn zones_have_the_measured_treatments(
  found: Findings,
  forest: Forest,
  gauged: [Bool],
  treatment: Size,
) {
  require gauged.size == forest.stream.reaches.size, is_measured_rightly(found, forest, gauged)
  claim outcomes.is_in_a_zone(found.assessments, treatment)
    == has_measured_patch(forest, gauged, treatment)
}
