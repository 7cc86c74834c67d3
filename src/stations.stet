// The stream as the search sees it: just the places that have a gauge or could have one.
import ./network { Area, Cost, Forest, GaugeError, Stream }
import ./placement
import ./zones

// Its areas are those of all the land uphill, which is what a gauge there reads.
pub data Station {
  reach: Size,
  cost: Cost?,             // An existing gauge has none.
  error: GaugeError?,      // This is the gauge's own figure, if it has one.
  below: Size?,            // This is the next station downstream.
  end: Size,               // The stations upstream are those after this one, and before `end`.
  above: List<Size> = [],  // These are the next stations upstream.
  // These are on land that drains here before any other station.
  local_treatments: List<Size> = [],
  area: Area = 0,
  untreated: Area = 0,
  treated: List<(Size, Area)> = [],
}

// What the new gauges among these stations cost, in hundredths.
pub spec fn price(all: [Station], gauges: [Size]) -> Int {
  gauges.sum(gauge => (all.get(gauge)?.cost else 0).units)
}

// Each station costs what a new gauge on its reach does.
pub spec fn are_priced_rightly(all: [Station], stream: Stream) -> Bool {
  every station in all {
    (station.cost else 0).units == placement.site_price(stream, station.reach)
  }
}

pub fn list(forest: Forest) -> List<Station> {
  claim are_priced_rightly(result, forest.stream)

  reaches = forest.stream.reaches
  nearest = zones.nearest_gauges(forest.stream, reaches.map(reach => reach.site is not :unsuitable))
  next_below = reaches.map(reach => nearest[try reach.downstream])

  var stations = List<Station>(), station_on = List<Size?>.filled(reaches.size, none)
  for reach in network.outlets_first(reaches.map(reach => reach.downstream)) {
    invariant are_priced_rightly(stations, forest.stream)

    cost: Cost? = match reaches[reach].site {
      :unsuitable => continue
      :existing => none
      :possible(amount) => amount
    }

    station_on[reach] = stations.size
    below = if next_below[reach] is some(next) { station_on[next] } else { none }
    if below is some(next) { stations[next].above.push(stations.size) }
    error = reaches[reach].error
    stations.push(Station { reach, cost, error, below, end: stations.size + 1 })
  }

  var treated = List.filled(stations.size, Map<Size, Area>())
  for patch in forest.patches {
    reach = nearest[patch.reach] else continue
    at = station_on[reach] else panic("every site is a station")
    stations[at].area += patch.area
    if patch.treatment is some(treatment) {
      treated[at].get_or_insert(treatment, 0) += patch.area
    } else {
      stations[at].untreated += patch.area
    }
  }

  for at, own in treated { stations[at].local_treatments = own.keys() }

  // Each station passes its totals on to the next one downstream.
  for at in reverse 0..stations.size {
    stations[at].treated =
      replace(edit treated[at], Map()).map((treatment, area) => (treatment, area))
    below = stations[at].below else continue
    stations[below].end = max(stations[below].end, stations[at].end)
    stations[below].area += stations[at].area
    stations[below].untreated += stations[at].untreated
    for (treatment, area) in stations[at].treated {
      treated[below].get_or_insert(treatment, 0) += area
    }
  }

  stations
}
