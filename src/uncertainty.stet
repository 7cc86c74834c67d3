// No gauge reads exactly, and a subtraction carries the error of every reading in it. This works
// out the worst case for each own area, taking flow to be proportional to area.
import ./criteria { Tolerance }
import ./network { Area, Forest }
import ./subtractions
import ./zones { Zone }

// In millionths.
spec fn area_uphill(forest: Forest, gauge: Size) -> Int {
  subtractions.reading(forest, patch => patch.area.units, gauge)
}

// How far a gauge's reading may be off, in tenths of a percent.
spec fn figure(forest: Forest, gauge: Size, tolerance: Tolerance) -> Int {
  (forest.stream.reaches.get(gauge)?.error else tolerance.gauge_error).units
}

// Dividing this by the own area, in millionths, gives its error in tenths of a percent.
pub spec fn worst_case(
  forest: Forest,
  gauge: Size,
  subtracted: [Size],
  tolerance: Tolerance,
) -> Int {
  figure(forest, gauge, tolerance) * area_uphill(forest, gauge)
    + subtracted.sum(other => figure(forest, other, tolerance) * area_uphill(forest, other))
}

// The zone's error is its worst case, rounded up to the next tenth. Only an empty zone has none.
pub spec fn has_right_error(
  zone: Zone,
  forest: Forest,
  subtracted: [List<Size>],
  tolerance: Tolerance,
) -> Bool {
  zone.gauge < subtracted.size and match zone.error {
    some(tenths) => zone.area > 0
      and (tenths - 1) * zone.area.units
        < worst_case(forest, zone.gauge, subtracted[zone.gauge], tolerance)
        <= tenths * zone.area.units
    none => zone.area <= 0
  }
}

// `all` has each gauge's zone in the order of the reaches, and `subtracted` an item for each reach.
pub fn set_errors(
  edit all: List<Zone>,
  forest: Forest,
  subtracted: [List<Size>],
  tolerance: Tolerance,
) {
  reaches = forest.stream.reaches
  uphill = areas_uphill(all, subtracted)
  for edit zone in all {
    if zone.area <= 0 { continue }
    terms = [zone.gauge] + subtracted[zone.gauge]
    margin = terms.sum(gauge => tolerance.margin(reaches[gauge].error, uphill[gauge]))
    zone.error = (margin + zone.area.units - 1) / zone.area.units
  }
}

// Returns, for each reach that has a gauge, all the area uphill of it. That's its own area, and
// what's subtracted from it.
fn areas_uphill(all: [Zone], subtracted: [List<Size>]) -> List<Area> {
  var uphill = List<Area>.filled(subtracted.size, 0)
  for zone in reverse all {
    uphill[zone.gauge] = zone.area + subtracted[zone.gauge].sum(other => uphill[other])
  }

  uphill
}
