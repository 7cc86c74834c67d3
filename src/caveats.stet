// Decides what the report warns of: the gauges and the ground that a plan leaves of little use.
import ./controls { ControlFault }
import ./criteria { Criteria, is_untreated }
import ./network { Area, Forest }
import ./outcomes { Outcome }
import ./verdicts { Assessment }

// `gauge` and `reference` are reaches.
pub data PassedOver { treatment: Size, gauge: Size, reference: Size, fault: ControlFault }

// `at` is a position in the list of assessments. With no `treatment`, the zone is untreated.
pub data TooUncertain { at: Size, treatment: Size? }

pub data Unmeasured { treatment: Size, area: Area }

// `still_mixed` has positions in the list of assessments.
pub data Caveats {
  passed_over: List<PassedOver>,
  too_uncertain: List<TooUncertain>,
  still_mixed: List<Size>,
  unmeasured: List<Unmeasured>,
}

// `nearest` has each reach's gauge, and `outcomes` an item for each treatment.
pub fn list(
  forest: Forest,
  nearest: [Size?],
  all: [Assessment],
  outcomes: [Outcome],
  criteria: Criteria,
) -> Caveats {
  Caveats {
    passed_over: passed_over(all, criteria),
    too_uncertain: too_uncertain(all, criteria),
    still_mixed: List<Size>.filled_by(all.size, at => at).filter(at => is_mixed(all[at], outcomes)),
    unmeasured: unmeasured(forest, nearest),
  }
}

// Why each reference won't do, wherever a treatment is isolated without one as its control.
fn passed_over(all: [Assessment], criteria: Criteria) -> List<PassedOver> {
  references = all.filter(assessed => assessed.zone.is_reference)
  var found = List<PassedOver>()
  for assessed in all {
    isolation = assessed.isolation() else continue
    if isolation.control is some(control) and all[control].zone.is_reference { continue }
    for reference in references {
      fault = controls.first_control_fault(assessed.zone, reference.zone, criteria)
        else panic("a reference that qualifies is preferred")
      found.push(PassedOver {
        treatment: isolation.treatment,
        gauge: assessed.zone.gauge,
        reference: reference.zone.gauge,
        fault,
      })
    }
  }

  found
}

// Each gauge that would isolate a treatment, or has only untreated ground, but is over the limit.
fn too_uncertain(all: [Assessment], criteria: Criteria) -> List<TooUncertain> {
  var found = List<TooUncertain>()
  for at, assessed in all {
    zone = assessed.zone
    if assessed.verdict is :too_uncertain(treatment) {
      found.push(TooUncertain { at, treatment })
    } else if is_untreated(zone.untreated, zone.area) and criteria.is_too_uncertain(zone.error) {
      found.push(TooUncertain { at, treatment: none })
    }
  }

  found
}

// A gauge is still mixed if it has a treatment that no gauge isolates, or if it has several and
// isolates none of them itself. But one whose only treatment has the required share never is.
fn is_mixed(assessed: Assessment, outcomes: [Outcome]) -> Bool {
  has_several = assessed.zone.treated.size >= 2
  has_unisolated =
    assessed.zone.treated.any((treatment, _) => not outcomes[treatment].is_isolated())
  match assessed.verdict {
    :no_share => has_several or has_unisolated
    :too_uncertain(_) => has_several
    :isolated(_) => has_unisolated
  }
}

// Each treatment that has ground whose water meets no gauge.
fn unmeasured(forest: Forest, nearest: [Size?]) -> List<Unmeasured> {
  var found = List<Unmeasured>()
  for treatment, area in forest.area_by_treatment(reach => nearest[reach] is none) {
    if area > 0 { found.push(Unmeasured { treatment, area }) }
  }

  found
}
