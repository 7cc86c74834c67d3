// Sums up what the gauges do for each treatment.
import ./verdicts { Assessment }

// The best that any gauge does for a treatment. These are in order, from the best to the worst.
pub table Outcome | label: Str {
  paired          | "isolated with a control"
  unpaired        | "isolated without one"
  too_uncertain   | "too uncertain"
  mixed           | "mixed"
  unmeasured      | "unmeasured"
}

pub fn Outcome.is_isolated(self) -> Bool { self is :paired | :unpaired }

spec fn is_paired(all: [Assessment], treatment: Int) -> Bool {
  any assessed in all {
    assessed.verdict is :isolated(found)
      and found.treatment == treatment
      and found.control is not none
  }
}

spec fn is_isolated(all: [Assessment], treatment: Int) -> Bool {
  any assessed in all {
    assessed.verdict is :isolated(found) and found.treatment == treatment
  }
}

spec fn is_too_uncertain(all: [Assessment], treatment: Int) -> Bool {
  any assessed in all {
    assessed.verdict is :too_uncertain(found) and found == treatment
  }
}

pub spec fn is_in_a_zone(all: [Assessment], treatment: Size) -> Bool {
  any assessed in all { assessed.zone.treated.has(treatment) }
}

pub spec fn expected(treatment: Size, is_measured: Bool, all: [Assessment]) -> Outcome {
  if is_paired(all, treatment) { return :paired }
  if is_isolated(all, treatment) { return :unpaired }
  if is_too_uncertain(all, treatment) { return :too_uncertain }
  if is_measured { :mixed } else { :unmeasured }
}

// Returns an outcome for each of `count` treatments.
pub fn list(count: Size, all: [Assessment]) -> List<Outcome> {
  claim result.size == count
  claim every treatment, outcome in result {
    outcome == expected(treatment, is_in_a_zone(all, treatment), all)
  }

  var outcomes = List.filled(count, Outcome.unmeasured)
  for at, assessed in all {
    invariant outcomes.size == count
    invariant every treatment, outcome in outcomes {
      outcome == if is_in_a_zone(all[..at], treatment) { :mixed } else { :unmeasured }
    }

    for treatment, _ in assessed.zone.treated { outcomes[treatment] = :mixed }
  }

  for at, assessed in all {
    invariant every treatment, outcome in outcomes {
      outcome == expected(treatment, is_in_a_zone(all, treatment), all[..at])
    }

    match assessed.verdict {
      :no_share => {}
      :too_uncertain(treatment) => improve(edit outcomes[treatment], :too_uncertain)
      :isolated(found) => {
        improve(
          edit outcomes[found.treatment],
          if found.control is none { :unpaired } else { :paired },
        )
      }
    }
  }

  outcomes
}

fn improve(edit outcome: Outcome, other: Outcome) {
  if Int(other) < Int(outcome) { outcome = other }
}
