// What a placement lets the researchers tell apart. All that's reported comes from here, and none
// of it from the search's own arithmetic.
import ./controls
import ./criteria { Criteria, Tolerance }
import ./network { Forest }
import ./outcomes { Outcome }
import ./subtractions
import ./uncertainty { is_within_limit }
import ./zones { Zone }

// `control` is a position in the list of zones.
pub data Isolation { treatment: Size, control: Size? }

// `nearest` and `subtracted` have an item for each reach, `zones`, `dominant` and `isolations` one
// for each gauge, and `outcomes` one for each treatment. A zone's dominant treatment is the one
// with the required share, whatever the error.
pub data Findings {
  nearest: List<Size?>,
  subtracted: List<List<Size>>,
  zones: List<Zone>,
  dominant: List<Size?>,
  isolations: List<Isolation?>,
  outcomes: List<Outcome>,
}

spec fn has_share(
  forest: Forest,
  nearest: [Size?],
  gauge: Size,
  treatment: Size,
  share: Int,
) -> Bool {
  part = zones.area_under(forest, nearest, gauge, treatment)
  whole = zones.own_area(forest, nearest, gauge)
  whole > 0 and part * 100 >= whole * share
}

// Land belongs to the first gauge downstream, and each gauge's areas are those of its land.
spec fn is_measured_rightly(found: Findings, forest: Forest, gauged: [Bool]) -> Bool {
  found.nearest.size == gauged.size
    and every at, gauge in found.nearest { gauge == zones.first_gauge(forest.stream, gauged, at) }
    and every zone in found.zones { zones.is_accurate(zone, forest, found.nearest) }
    and zones.is_one_for_each_gauge(found.zones, gauged)
}

spec fn has_right_errors(found: Findings, forest: Forest, criteria: Criteria) -> Bool {
  every zone in found.zones {
    match criteria.tolerance {
      some(tolerance) => uncertainty.has_right_error(zone, forest, found.subtracted, tolerance)
      none => zone.error is none
    }
  }
}

spec fn is_dominated_rightly(found: Findings, forest: Forest, share: Int) -> Bool {
  found.dominant.size == found.zones.size and every at, zone in found.zones {
    match found.dominant[at] {
      some(treatment) => has_share(forest, found.nearest, zone.gauge, treatment, share)
      none => every treatment: Size {
        not has_share(forest, found.nearest, zone.gauge, treatment, share)
      }
    }
  }
}

// A gauge isolates a treatment if one has the required share and the error is within the limit, and
// only then.
spec fn is_isolated_rightly(found: Findings, forest: Forest, criteria: Criteria) -> Bool {
  found.isolations.size == found.zones.size and every at, zone in found.zones {
    match found.isolations[at] {
      some(isolated) => is_within_limit(zone, criteria)
        and has_share(forest, found.nearest, zone.gauge, isolated.treatment, criteria.share)
      none => not is_within_limit(zone, criteria) or every treatment: Size {
        not has_share(forest, found.nearest, zone.gauge, treatment, criteria.share)
      }
    }
  }
}

spec fn has_measured_patch(forest: Forest, gauged: [Bool], treatment: Size) -> Bool {
  any patch in forest.patches {
    patch.treatment == treatment
      and zones.first_gauge(forest.stream, gauged, patch.reach) is not none
  }
}

// Every treatment has an outcome. One that isn't isolated is too uncertain if it has the required
// share somewhere, or else mixed if the water from any of its patches meets a gauge, and otherwise
// unmeasured.
spec fn is_accounted_for(found: Findings, forest: Forest, gauged: [Bool]) -> Bool {
  found.outcomes.size == forest.treatments.size and every treatment, outcome in found.outcomes {
    outcome == outcomes.expected(
      treatment,
      has_measured_patch(forest, gauged, treatment),
      found.dominant,
      found.isolations,
    )
  }
}

pub spec fn are_right(found: Findings, forest: Forest, gauged: [Bool], criteria: Criteria) -> Bool {
  is_measured_rightly(found, forest, gauged)
    and subtractions.are_exact(forest.stream, gauged, found.subtracted)
    and has_right_errors(found, forest, criteria)
    and is_dominated_rightly(found, forest, criteria.share)
    and is_isolated_rightly(found, forest, criteria)
    and is_accounted_for(found, forest, gauged)
    and every at, zone in found.zones {
      if found.isolations[at] is some(isolated) {
        controls.is_paired_rightly(zone, isolated.control, found.zones, criteria)
      }
    }
}

// `references` has the reaches whose gauges are preferred as controls.
pub fn assess(
  forest: Forest,
  gauged: [Bool],
  criteria: Criteria,
  references: Set<Size> = Set(),
) -> Findings {
  require gauged.size == forest.stream.reaches.size
  claim are_right(result, forest, gauged, criteria)
  claim zones.has_just_these_references(result.zones, references)

  nearest = zones.nearest_gauges(forest.stream, gauged)
  subtracted = subtractions.list(forest.stream, gauged)
  var measured = zones.measure_each(forest, gauged, nearest, references)
  if criteria.tolerance is some(tolerance) {
    proof uncertainty.zones_add_up(measured, forest, gauged, nearest, subtracted)
    uncertainty.set_errors(edit measured, forest, subtracted, tolerance)
  }

  dominant = measured.map(zone => dominant_treatment(zone, criteria))
  isolations = measured.map(zone => isolation(zone, measured, criteria))
  found = Findings {
    nearest,
    subtracted,
    zones: measured,
    dominant,
    isolations,
    outcomes: outcomes.list(forest.treatments.size, measured, dominant, isolations),
  }

  prove every treatment in 0..forest.treatments.size {
    outcomes.is_in_a_zone(found.zones, treatment) == has_measured_patch(forest, gauged, treatment)
  } by {
    zones_have_the_measured_treatments(found, forest, gauged, treatment)
  }

  found
}

fn dominant_treatment(zone: Zone, criteria: Criteria) -> Size? {
  for treatment, area in zone.treated {
    if criteria.is_required_share(area, zone.area) { return treatment }
  }

  none
}

fn isolation(zone: Zone, all: [Zone], criteria: Criteria) -> Isolation? {
  if criteria.is_too_uncertain(zone.error) { return none }
  treatment = try dominant_treatment(zone, criteria)
  Isolation { treatment, control: controls.best_control(zone, all, criteria) }
}

// The harms that the rules above are there to prevent.
pub proof fn no_gauge_isolates_two(
  forest: Forest,
  nearest: [Size?],
  gauge: Size,
  a: Size,
  b: Size,
  criteria: Criteria,
) {
  require has_share(forest, nearest, gauge, a, criteria.share)
  require has_share(forest, nearest, gauge, b, criteria.share)
  claim a == b

  if a != b { treatments_do_not_overlap(forest, nearest, gauge, a, b) }
}

pub proof fn nothing_rests_on_an_error_over_the_limit(
  found: Findings,
  forest: Forest,
  gauged: [Bool],
  criteria: Criteria,
  tolerance: Tolerance,
  at: Size,
) {
  require are_right(found, forest, gauged, criteria), criteria.tolerance == tolerance
  require at < found.zones.size
  require found.isolations[at] is not none
    or any isolation in found.isolations { isolation?.control == at }

  spec gauge = found.zones[at].gauge
  claim uncertainty.worst_case(forest, gauge, found.subtracted[gauge], tolerance)
    <= tolerance.max_error.units * zones.own_area(forest, found.nearest, gauge)
}

// The harm: a reference that's passed over for no reason, or for one that isn't true of its land.
pub proof fn a_reference_is_passed_over_for_a_true_reason(
  found: Findings,
  forest: Forest,
  gauged: [Bool],
  criteria: Criteria,
  at: Size,
  reference: Zone,
) {
  require are_right(found, forest, gauged, criteria)
  require found.zones.has(reference), reference.is_reference
  require at < found.zones.size, found.isolations[at] is not none
  require if found.isolations[at]?.control is some(other) { not found.zones[other].is_reference }

  spec gauge = reference.gauge
  spec area = zones.own_area(forest, found.nearest, gauge)
  spec wanted = zones.own_area(forest, found.nearest, found.zones[at].gauge)
  claim match controls.first_control_fault(found.zones[at], reference, criteria) {
    some(:empty) => every patch in forest.patches {
      not zones.belongs(found.nearest, patch.reach, gauge)
    }
    some(:treated) => any patch in forest.patches {
      zones.belongs(found.nearest, patch.reach, gauge) and patch.treatment is not none
    }
    some(:too_uncertain) => criteria.tolerance is some(tolerance)
      and uncertainty.worst_case(forest, gauge, found.subtracted[gauge], tolerance)
        > tolerance.max_error.units * area
    some(:dissimilar) => max(area, wanted) * 100 > min(area, wanted) * criteria.area_ratio.units
    none => false
  }
}

proof fn treatments_do_not_overlap(
  forest: Forest,
  nearest: [Size?],
  gauge: Size,
  a: Size,
  b: Size,
) {
  require a != b
  claim zones.area_under(forest, nearest, gauge, a) + zones.area_under(forest, nearest, gauge, b)
    <= zones.own_area(forest, nearest, gauge)
}

proof fn zones_have_the_measured_treatments(
  found: Findings,
  forest: Forest,
  gauged: [Bool],
  treatment: Size,
) {
  require gauged.size == forest.stream.reaches.size, is_measured_rightly(found, forest, gauged)
  claim outcomes.is_in_a_zone(found.zones, treatment)
    == has_measured_patch(forest, gauged, treatment)
}
