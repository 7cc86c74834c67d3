// No gauge reads exactly, and a subtraction carries the error of every reading in it. This works
// out the worst case for each own area, taking flow to be proportional to area.
import ./criteria { Criteria, Tolerance }
import ./network { Area, Forest }
import ./subtractions
import ./zones { Zone }

// In millionths.
pub spec fn area_uphill(forest: Forest, gauge: Size) -> Int {
  subtractions.reading(forest, patch => patch.area.units, gauge)
}

// How far a gauge's reading may be off, in tenths of a percent.
pub spec fn figure(forest: Forest, gauge: Size, tolerance: Tolerance) -> Int {
  (forest.stream.reaches.get(gauge)?.error else tolerance.gauge_error).units
}

// Dividing this by the own area, in millionths, gives its error in tenths of a percent.
pub spec fn worst_case(
  forest: Forest,
  gauge: Size,
  subtracted: [Size],
  tolerance: Tolerance,
) -> Int {
  figure(forest, gauge, tolerance) * area_uphill(forest, gauge)
    + subtracted.sum(other => figure(forest, other, tolerance) * area_uphill(forest, other))
}

// The zone's error is its worst case, rounded up to the next tenth. Only an empty zone has none.
pub spec fn has_right_error(
  zone: Zone,
  forest: Forest,
  subtracted: [List<Size>],
  tolerance: Tolerance,
) -> Bool {
  zone.gauge < subtracted.size and match zone.error {
    some(tenths) => zone.area > 0
      and (tenths - 1) * zone.area.units
        < worst_case(forest, zone.gauge, subtracted[zone.gauge], tolerance)
        <= tenths * zone.area.units
    none => zone.area <= 0
  }
}

pub spec fn is_within_limit(zone: Zone, criteria: Criteria) -> Bool {
  if criteria.tolerance is some(tolerance) and zone.error is some(tenths) {
    tenths <= tolerance.max_error.units
  }
}

// The zones are in the order of the reaches. The area uphill of each is its own, and that of the
// gauges that are subtracted from it, which have later zones.
pub spec fn add_up(all: [Zone], forest: Forest, subtracted: [List<Size>]) -> Bool {
  subtracted.size == forest.stream.reaches.size and every at, zone in all {
    zone.gauge < subtracted.size
      and every earlier in 0..at { all[earlier].gauge < zone.gauge }
      and every other in subtracted[zone.gauge] {
        any later in at + 1..all.size { all[later].gauge == other }
      }
      and area_uphill(forest, zone.gauge)
        == zone.area.units + subtracted[zone.gauge].sum(other => area_uphill(forest, other))
  }
}

// Zones that are rightly measured meet what `set_errors` requires.
pub proof fn zones_add_up(
  all: [Zone],
  forest: Forest,
  gauged: [Bool],
  nearest: [Size?],
  subtracted: [List<Size>],
) {
  require gauged.size == forest.stream.reaches.size, nearest.size == gauged.size
  require every at, gauge in nearest { gauge == zones.first_gauge(forest.stream, gauged, at) }
  require zones.is_one_for_each_gauge(all, gauged)
  require every zone in all { zones.is_accurate(zone, forest, nearest) }
  require subtractions.are_exact(forest.stream, gauged, subtracted)
  require subtractions.are_upstream(subtracted)
  claim add_up(all, forest, subtracted)

  prove every zone in all {
    area_uphill(forest, zone.gauge)
      == zone.area.units + subtracted[zone.gauge].sum(other => area_uphill(forest, other))
  } by {
    subtractions.leaves_the_own_area(
      forest,
      gauged,
      zone.gauge,
      subtracted[zone.gauge],
      patch => patch.area.units,
    )
  }
}

// `all` has each gauge's zone in the order of the reaches, and `subtracted` an item for each reach.
pub fn set_errors(
  edit all: List<Zone>,
  forest: Forest,
  subtracted: [List<Size>],
  tolerance: Tolerance,
) {
  proved require add_up(all, forest, subtracted)
  proved require every zone in all { zone.error is none }
  claim all.size == (old all).size
  claim every at, zone in all { identical(zone, Zone { ..(old all)[at], error: zone.error }) }
  claim every zone in all { has_right_error(zone, forest, subtracted, tolerance) }

  reaches = forest.stream.reaches
  uphill = areas_uphill(all, forest, subtracted)
  for edit zone in all {
    if zone.area <= 0 { continue }
    terms = [zone.gauge] + subtracted[zone.gauge]
    margin = terms.sum(gauge => tolerance.margin(reaches[gauge].error, uphill[gauge]))
    zone.error = (margin + zone.area.units - 1) / zone.area.units
  }
}

// Returns, for each reach that has a gauge, all the area uphill of it. That's its own area, and
// what's subtracted from it.
fn areas_uphill(all: [Zone], forest: Forest, subtracted: [List<Size>]) -> List<Area> {
  proved require add_up(all, forest, subtracted)
  claim result.size == subtracted.size
  claim every zone in all { result[zone.gauge].units == area_uphill(forest, zone.gauge) }

  var uphill = List<Area>.filled(forest.stream.reaches.size, 0)
  for at, zone in reverse all {
    invariant uphill.size == subtracted.size
    invariant every done in at..all.size {
      uphill[all[done].gauge].units == area_uphill(forest, all[done].gauge)
    }

    uphill[zone.gauge] = zone.area + subtracted[zone.gauge].sum(other => uphill[other])
  }

  uphill
}

// The harm: a subtraction that's further off than its error says. If each reading is off by no more
// than its gauge's figure, in either direction, what's left is off by no more than the error.
// `misread` gives how far off a gauge is, as the flow from so many billionths of area.
pub proof fn no_misreading_exceeds_the_error(
  zone: Zone,
  forest: Forest,
  subtracted: [List<Size>],
  tolerance: Tolerance,
  misread: fn(Size) -> Int,
) {
  require has_right_error(zone, forest, subtracted, tolerance)
  require every gauge: Size {
    misread(gauge).abs() <= figure(forest, gauge, tolerance) * area_uphill(forest, gauge)
  }

  claim if zone.error is some(tenths) {
    (misread(zone.gauge) - subtracted[zone.gauge].sum(other => misread(other))).abs()
      <= tenths * zone.area.units
  }
}
