// What a placement lets the researchers tell apart. All that's reported comes from here, and none
// of it from the search's own arithmetic.
import ./criteria { Criteria, is_closer, is_control }
import ./network { Forest }
import ./zones { Zone }

// `control` is a position in the list of zones.
pub data Isolation { treatment: Size, control: Size? }

// `nearest` has an item for each reach. `zones` and `isolations` have one for each gauge.
pub data Findings { nearest: List<Size?>, zones: List<Zone>, isolations: List<Isolation?> }

spec fn has_share(
  forest: Forest,
  nearest: [Size?],
  gauge: Size,
  treatment: Size,
  share: Int,
) -> Bool {
  part = zones.area_under(forest, nearest, gauge, treatment)
  whole = zones.own_area(forest, nearest, gauge)
  whole > 0 and part * 100 >= whole * share
}

spec fn can_be_paired(zone: Zone, control: Zone, criteria: Criteria) -> Bool {
  control.area > 0
    and control.untreated == control.area
    and control.area.units * 100 <= zone.area.units * criteria.area_ratio.units
    and zone.area.units * 100 <= control.area.units * criteria.area_ratio.units
}

pub fn assess(forest: Forest, gauged: [Bool], criteria: Criteria) -> Findings {
  require gauged.size == forest.stream.reaches.size

  // Land belongs to the first gauge downstream, and each gauge's areas are those of its land.
  claim result.nearest.size == gauged.size
  claim every at, gauge in result.nearest { gauge == zones.first_gauge(forest.stream, gauged, at) }
  claim every zone in result.zones { zones.is_accurate(zone, forest, result.nearest) }
  claim every at, is_gauged in gauged {
    is_gauged == any zone in result.zones { zone.gauge == at }
  }

  // A gauge isolates a treatment if one has the required share, and only then.
  claim result.isolations.size == result.zones.size
  claim every at, zone in result.zones {
    match result.isolations[at] {
      some(found) => has_share(forest, result.nearest, zone.gauge, found.treatment, criteria.share)
      none => every treatment: Size {
        not has_share(forest, result.nearest, zone.gauge, treatment, criteria.share)
      }
    }
  }

  // It has a control if any zone is untreated and similar, and the control is such a zone.
  claim every at, zone in result.zones {
    if result.isolations[at] is some(found) {
      is_paired_rightly(zone, found.control, result.zones, criteria)
    }
  }

  nearest = zones.nearest_gauges(forest.stream, gauged)
  var measured = List<Zone>()
  for at, is_gauged in gauged {
    if is_gauged { measured.push(zones.measure(forest, nearest, at)) }
  }

  isolations = measured.map(zone => isolation(zone, measured, criteria))
  Findings { nearest, zones: measured, isolations }
}

spec fn is_paired_rightly(zone: Zone, control: Size?, all: [Zone], criteria: Criteria) -> Bool {
  match control {
    some(at) => at < all.size and can_be_paired(zone, all[at], criteria)
    none => every other in all { not can_be_paired(zone, other, criteria) }
  }
}

fn isolation(zone: Zone, all: [Zone], criteria: Criteria) -> Isolation? {
  for treatment, area in zone.treated {
    if criteria.is_required_share(area, zone.area) {
      return Isolation { treatment, control: closest_control(zone, all, criteria) }
    }
  }

  none
}

fn closest_control(zone: Zone, all: [Zone], criteria: Criteria) -> Size? {
  claim is_paired_rightly(zone, result, all, criteria)

  var closest: Size? = none
  for at, other in all {
    if not is_control(other.untreated, other.area) { continue }
    if not criteria.are_similar(zone.area, other.area) { continue }
    if closest is some(best) and not is_closer(zone.area, other.area, all[best].area) { continue }

    closest = at
  }

  closest
}

// The harms that the rules above are there to prevent.
pub proof fn no_gauge_isolates_two(
  forest: Forest,
  nearest: [Size?],
  gauge: Size,
  a: Size,
  b: Size,
  criteria: Criteria,
) {
  require has_share(forest, nearest, gauge, a, criteria.share)
  require has_share(forest, nearest, gauge, b, criteria.share)
  claim a == b

  if a != b { treatments_do_not_overlap(forest, nearest, gauge, a, b) }
}

pub proof fn a_control_has_no_treated_patch(
  forest: Forest,
  nearest: [Size?],
  zone: Zone,
  control: Zone,
  criteria: Criteria,
) {
  require zones.is_accurate(control, forest, nearest) and can_be_paired(zone, control, criteria)
  claim every patch in forest.patches {
    if zones.belongs(nearest, patch.reach, control.gauge) { patch.treatment is none }
  }
}

proof fn treatments_do_not_overlap(
  forest: Forest,
  nearest: [Size?],
  gauge: Size,
  a: Size,
  b: Size,
) {
  require a != b
  claim zones.area_under(forest, nearest, gauge, a) + zones.area_under(forest, nearest, gauge, b)
    <= zones.own_area(forest, nearest, gauge)
}
