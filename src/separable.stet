// Finds where each treatment could be isolated if the budget had no limit. Some can't be anywhere,
// and the exhaustive search finishes much sooner when it knows that.
import ./criteria { Share }
import ./stations { Station }

// Returns, for each treatment, a station before which none can isolate it, or the number of
// stations if none can at all.
pub fn first_stations(all: [Station], treatments: Size, share: Share) -> List<Size> {
  var first = List<Size>.filled(treatments, all.size)

  // A zone's surplus is 100 times the treatment's area, less `share` times the whole. It's largest
  // with the station's own land, and just those branches that add to it. These two lists take what
  // a branch doesn't add back out of the totals of the station below it.
  var local_area = all.map(station => station.area)
  var corrections = List.filled(all.size, Map<Size, i128>())
  for at, station in reverse all {
    correction = replace(edit corrections[at], Map())
    if station.below is some(below) { local_area[below] -= station.area }
    for (treatment, part) in station.treated {
      treated = i128(part.units) * 100
      surplus = treated + (correction.get(treatment) else 0) - i128(local_area[at].units) * share
      if surplus >= 0 { first[treatment] = at }

      below = station.below else continue
      added = if station.cost is none { 0 } else { max(surplus, 0) }
      corrections[below].get_or_insert(treatment, 0) += added - treated
    }
  }

  first
}
