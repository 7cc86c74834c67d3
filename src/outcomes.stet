// Sums up what the gauges do for each treatment.
import ./findings { Isolation }
import ./zones { Zone }

// The best that any gauge does for a treatment.
pub table Outcome | label: Str {
  paired          | "isolated with a control"
  unpaired        | "isolated without one"
  too_uncertain   | "too uncertain"
  mixed           | "mixed"
  unmeasured      | "unmeasured"
}

spec fn is_isolated(isolations: [Isolation?], treatment: Int) -> Bool {
  any isolation in isolations {
    isolation is some(isolated) and isolated.treatment == treatment
  }
}

spec fn is_paired(isolations: [Isolation?], treatment: Int) -> Bool {
  any isolation in isolations {
    isolation is some(isolated) and isolated.treatment == treatment and isolated.control is not none
  }
}

pub spec fn is_in_a_zone(all: [Zone], treatment: Size) -> Bool {
  any zone in all { zone.treated.has(treatment) }
}

spec fn is_dominant(dominant: [Size?], treatment: Int) -> Bool {
  any found in dominant { found == treatment }
}

pub spec fn expected(
  treatment: Size,
  is_measured: Bool,
  dominant: [Size?],
  isolations: [Isolation?],
) -> Outcome {
  if is_paired(isolations, treatment) { return :paired }
  if is_isolated(isolations, treatment) { return :unpaired }
  if is_dominant(dominant, treatment) { return :too_uncertain }
  if is_measured { :mixed } else { :unmeasured }
}

// Returns an outcome for each of `count` treatments.
pub fn list(
  count: Size,
  all: [Zone],
  dominant: [Size?],
  isolations: [Isolation?],
) -> List<Outcome> {
  claim result.size == count
  claim every treatment, outcome in result {
    outcome == expected(treatment, is_in_a_zone(all, treatment), dominant, isolations)
  }

  var outcomes = List.filled(count, Outcome.unmeasured)
  for at, zone in all {
    invariant outcomes.size == count
    invariant every treatment, outcome in outcomes {
      outcome == if is_in_a_zone(all[..at], treatment) { :mixed } else { :unmeasured }
    }

    for treatment, _ in zone.treated { outcomes[treatment] = :mixed }
  }

  // A treatment with the required share stays too uncertain, unless it's isolated below.
  for at, found in dominant {
    invariant every treatment, outcome in outcomes {
      outcome == expected(treatment, is_in_a_zone(all, treatment), dominant[..at], [])
    }

    if found is some(treatment) { outcomes[treatment] = :too_uncertain }
  }

  for at, isolation in isolations {
    invariant every treatment, outcome in outcomes {
      outcome == expected(treatment, is_in_a_zone(all, treatment), dominant, isolations[..at])
    }

    isolated = isolation else continue
    edit outcome = outcomes[isolated.treatment]
    outcome = if isolated.control is not none or outcome is :paired { :paired } else { :unpaired }
  }

  outcomes
}
