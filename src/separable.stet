// Finds where each treatment could be isolated if the budget had no limit. Some can't be anywhere,
// and the exhaustive search finishes much sooner when it knows that.
import ./criteria { Criteria }
import ./network { Area, GaugeError }
import ./stations { Station }

// Returns, for each treatment, a station before which none can isolate it, or the number of
// stations if none can at all.
pub fn first_stations(all: [Station], treatments: Size, criteria: Criteria) -> List<Size> {
  share = criteria.share
  least_error = least_errors_upstream(all, criteria)
  var first = List<Size>.filled(treatments, all.size)

  // A zone's surplus is 100 times the treatment's area, less `share` times the whole. It's largest
  // with the station's own land, and just those branches that add to it. These two lists take what
  // a branch doesn't add back out of the totals of the station below it.
  var local_area = all.map(station => station.area)
  var corrections = List.filled(all.size, Map<Size, i128>())
  for at, station in reverse all {
    correction = replace(edit corrections[at], Map())
    if station.below is some(below) { local_area[below] -= station.area }
    for (treatment, part) in station.treated {
      treated = i128(part.units) * 100
      surplus = treated + (correction.get(treatment) else 0) - i128(local_area[at].units) * share
      if surplus >= 0 and not is_always_too_uncertain(station, part, least_error[at], criteria) {
        first[treatment] = at
      }

      below = station.below else continue
      added = if station.cost is none { 0 } else { max(surplus, 0) }
      corrections[below].get_or_insert(treatment, 0) += added - treated
    }
  }

  first
}

// Returns, for each station, a figure that no gauge upstream of it can better.
fn least_errors_upstream(all: [Station], criteria: Criteria) -> List<GaugeError> {
  var least = List<GaugeError>.filled(all.size, 100)
  tolerance = criteria.tolerance else return least
  for at, station in reverse all {
    below = station.below else continue
    least[below] = min(least[below], min(least[at], station.error else tolerance.gauge_error))
  }

  least
}

// Whether every zone of this station in which `part` has the required share is over the limit. The
// error is least if the zone is as large as the share allows, and the best gauges cut the rest off.
fn is_always_too_uncertain(
  station: Station,
  part: Area,
  least_error: GaugeError,
  criteria: Criteria,
) -> Bool {
  tolerance = criteria.tolerance else return false
  largest = Area.units(Int(min(i128(part.units) * 100 / criteria.share, station.area.units)))
  margin = tolerance.margin(station.error, station.area)
    + tolerance.margin(least_error, station.area - largest)
  tolerance.is_exceeded(margin, largest)
}
