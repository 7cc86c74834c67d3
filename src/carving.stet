// Works out which gauges upstream would make one gauge useful. A treatment on a main stem may need
// several at once, and a search that adds them one at a time sees no gain until the last.
import ./criteria { Tolerance }
import ./effort { Meter }
import ./network { Amount, Area }
import ./stations { Station }

// What a gauge's zone should hold: this percentage of a treatment, or of untreated ground. With
// a `tolerance`, its error should be within the limit too.
pub data Goal { treatment: Size?, share: Int, tolerance: Tolerance? = none }

// Returns `gauge` and the new gauges that cut enough other land out of its zone to meet the goal,
// or none if it finds no such set within the budget. `gauges` are those that are there already.
// It's greedy, so it may miss a set that exists. Each gauge takes a pass over the whole branch, so
// it also gives up once those have added more than `max_steps` to `meter`.
pub fn carve(
  all: [Station],
  gauges: [Size],
  gauge: Size,
  goal: Goal,
  budget: Amount,
  max_steps: Int,
  edit meter: Meter,
) -> List<Size>? {
  // These lists, and positions from here on, only cover the gauge and the stations upstream of it.
  branch = all[gauge..all[gauge].end]
  surpluses = branch.map(station => surplus(station, goal))
  meter.add(branch.sum(station => 1 + station.treated.size / 8))
  var is_gauged = List.filled(branch.size, false)
  for other in gauges {
    if gauge < other < all[gauge].end { is_gauged[other - gauge] = true }
  }

  var wanted: List<Size> = [gauge], left = budget - (all[gauge].cost else 0)
  start = meter.steps
  while left >= 0 and meter.since(start) <= max_steps {
    meter.add(branch.size)
    var own = own_surpluses(branch, gauge, surpluses, is_gauged)

    // Once the share is met, further gauges can keep poor ones out of the subtraction.
    if own[0] >= 0 and goal.tolerance is some(tolerance) {
      meter.add(branch.size)
      own = own_surpluses(branch, gauge, error_surpluses(branch, tolerance), is_gauged)
    }

    if own[0] >= 0 { return wanted }

    // Cut off the part of the zone that holds the goal back the most.
    var worst = 0, most: i128 = 0, at = 1
    while at < branch.size {
      if is_gauged[at] {
        at = branch[at].end - gauge
        continue
      }

      is_affordable = branch[at].cost is some(cost) and cost <= left
      if is_affordable and own[at] < 0 {
        gain = -own[at] * accuracy(branch[at], goal)
        if gain > most {
          worst = at
          most = gain
        }
      }

      at += 1
    }

    if worst == 0 { return none }
    is_gauged[worst] = true
    wanted.push(gauge + worst)
    left -= branch[worst].cost else panic("only a possible site is affordable")
  }

  none
}

// By how much the land uphill of a station exceeds the goal's share. These add up as areas do.
fn surplus(station: Station, goal: Goal) -> i128 {
  part: Area = match goal.treatment {
    some(treatment) => station.treated.first_where(entry => entry.0 == treatment)?.1 else 0
    none => station.untreated
  }

  i128(part.units) * 100 - i128(station.area.units) * goal.share
}

// The error that the limit allows for the land uphill of each station, less the first one's margin
// and plus each other's. So subtracting these as areas leaves how far a zone is within the limit.
fn error_surpluses(branch: [Station], tolerance: Tolerance) -> List<i128> {
  List.filled_by(branch.size, at => {
    allowed = i128(branch[at].area.units) * tolerance.max_error.units
    margin = tolerance.margin(branch[at].error, branch[at].area)
    if at == 0 { allowed - margin } else { allowed + margin }
  })
}

// A weight that favors the more accurate of two sites which cut off much the same land.
fn accuracy(station: Station, goal: Goal) -> Int {
  tolerance = goal.tolerance else return 1
  2000 - (station.error else tolerance.gauge_error).units
}

// The surplus of each station's zone, if it had a gauge. `first` is where `branch` starts.
fn own_surpluses(
  branch: [Station],
  first: Size,
  surpluses: [i128],
  is_gauged: [Bool],
) -> List<i128> {
  var own = copy surpluses
  for at in reverse 1..branch.size {
    below = branch[at].below else panic("it's upstream of the first")
    own[below - first] -= if is_gauged[at] { surpluses[at] } else { surpluses[at] - own[at] }
  }

  own
}
