// Pairs a zone that isolates a treatment with an untreated one of a similar size.
import ./criteria { Criteria, is_closer, is_untreated }
import ./network { Forest }
import ./uncertainty { is_within_limit }
import ./zones { Zone }

// What can keep a gauge from being a treatment's control.
pub table ControlFault | label: Str {
  empty                | "no own area"
  treated              | "treated ground"
  too_uncertain        | "error over the limit"
  dissimilar           | "not similar in size"
}

spec fn can_be_paired(zone: Zone, control: Zone, criteria: Criteria) -> Bool {
  control.area > 0
    and is_within_limit(control, criteria)
    and control.untreated == control.area
    and control.area.units * 100 <= zone.area.units * criteria.area_ratio.units
    and zone.area.units * 100 <= control.area.units * criteria.area_ratio.units
}

// Whether `a` is off from the zone's size by a smaller factor than `b` is.
spec fn is_better_match(zone: Zone, a: Zone, b: Zone) -> Bool {
  size = zone.area.units
  max(a.area.units, size) * min(b.area.units, size)
    < max(b.area.units, size) * min(a.area.units, size)
}

// A reference outranks any other gauge. Between two of a kind, the closer in size does.
spec fn outranks(zone: Zone, a: Zone, b: Zone) -> Bool {
  (a.is_reference and not b.is_reference)
    or (a.is_reference == b.is_reference and is_better_match(zone, a, b))
}

// A zone has a control if any is untreated, similar and within the limit on error. Its control is
// the one of those that ranks highest, and the first if several rank as high.
pub spec fn is_paired_rightly(zone: Zone, control: Size?, all: [Zone], criteria: Criteria) -> Bool {
  match control {
    some(at) => at < all.size
      and can_be_paired(zone, all[at], criteria)
      and every rival, other in all {
        if can_be_paired(zone, other, criteria) {
          if rival < at {
            outranks(zone, all[at], other)
          } else {
            not outranks(zone, other, all[at])
          }
        }
      }
    none => every other in all { not can_be_paired(zone, other, criteria) }
  }
}

// Returns a position in `all`, or none if no gauge qualifies.
pub fn best_control(zone: Zone, all: [Zone], criteria: Criteria) -> Size? {
  claim is_paired_rightly(zone, result, all, criteria)

  var best: Size? = none
  for at, other in all {
    invariant is_paired_rightly(zone, best, all[..at], criteria)

    if first_control_fault(zone, other, criteria) is not none { continue }
    if best is some(held) and not is_preferred(zone, other, all[held]) { continue }

    best = at
  }

  best
}

// Returns why `other` can't be the zone's control, or none if it qualifies.
pub fn first_control_fault(zone: Zone, other: Zone, criteria: Criteria) -> ControlFault? {
  claim (result is none) == can_be_paired(zone, other, criteria)

  if other.area <= 0 { return :empty }
  if not is_untreated(other.untreated, other.area) { return :treated }
  if criteria.is_too_uncertain(other.error) { return :too_uncertain }
  if not criteria.are_similar(zone.area, other.area) { return :dissimilar }
  none
}

// Whether `a` makes a better control for the zone than `b` does, if both qualify.
fn is_preferred(zone: Zone, a: Zone, b: Zone) -> Bool {
  if a.is_reference != b.is_reference { return a.is_reference }
  is_closer(zone.area, a.area, b.area)
}

// The harm: a treatment that's compared with treated ground.
pub proof fn a_control_has_no_treated_patch(
  forest: Forest,
  nearest: [Size?],
  zone: Zone,
  control: Zone,
  criteria: Criteria,
) {
  require zones.is_accurate(control, forest, nearest) and can_be_paired(zone, control, criteria)
  claim every patch in forest.patches {
    if zones.belongs(nearest, patch.reach, control.gauge) { patch.treatment is none }
  }
}
