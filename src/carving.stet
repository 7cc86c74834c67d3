// Works out which gauges upstream would make one gauge useful. A treatment on a main stem may need
// several at once, and a search that adds them one at a time sees no gain until the last.
import ./criteria { Tolerance }
import ./effort { Meter }
import ./network { Amount, Area }
import ./stations { Station }

// Finding the goal's treatment at a station scans a list, and an entry there takes only a
// comparison. So about this many of them count as one step.
const treatments_per_step = 8

// This is twice the largest error, in tenths of a percent. So the worst gauge still weighs half as
// much as a perfect one, and the land that a site cuts off counts for more than its accuracy.
const perfect_gauge_weight = 2000

// What a gauge's zone should hold: this percentage of a treatment, or of untreated ground. With
// a `tolerance`, its error should be within the limit too.
pub data Goal { treatment: Size?, share: Int, tolerance: Tolerance? = none }

// Returns `gauge` and the new gauges that cut enough other land out of its zone to meet the goal,
// or none if it finds no such set within the budget. `gauges` are those that are there already.
// It's greedy, so it may miss a set that exists. Each gauge takes a pass over the whole branch, so
// it also gives up once those have added more than `max_steps` to `meter`.
pub fn carve(
  all: [Station],
  gauges: [Size],
  gauge: Size,
  goal: Goal,
  budget: Amount,
  max_steps: Int,
  edit meter: Meter,
) -> List<Size>? {
  // These lists, and positions from here on, only cover the gauge and the stations upstream of it.
  branch = all[gauge..all[gauge].end]
  share_surpluses = branch.map(station => share_surplus(station, goal))
  meter.add(branch.sum(station => 1 + station.treated.size / treatments_per_step))
  var is_gauged = List.filled(branch.size, false)
  for other in gauges {
    if gauge < other < all[gauge].end { is_gauged[other - gauge] = true }
  }

  var wanted: List<Size> = [gauge], left = budget - (all[gauge].cost else 0)
  start = meter.steps
  while left >= 0 and meter.since(start) <= max_steps {
    unmet =
      first_unmet(branch, gauge, share_surpluses, is_gauged, goal, edit meter) else return wanted

    // Cut off the part of the zone that holds the goal back the most.
    var worst = 0, most: i128 = 0, at = 1
    while at < branch.size {
      if is_gauged[at] {
        at = branch[at].end - gauge
        continue
      }

      is_affordable = branch[at].cost is some(cost) and cost <= left
      if is_affordable and unmet[at] < 0 {
        gain = -unmet[at] * accuracy(branch[at], goal)
        if gain > most {
          worst = at
          most = gain
        }
      }

      at += 1
    }

    if worst == 0 { return none }
    is_gauged[worst] = true
    wanted.push(gauge + worst)
    left -= branch[worst].cost else panic("only a possible site is affordable")
  }

  none
}

// The goal asks for the share, and then for an error within the limit. This returns each station's
// own surplus for the first of those that the gauge's zone doesn't meet, or none if it meets both.
fn first_unmet(
  branch: [Station],
  gauge: Size,
  share_surpluses: [i128],
  is_gauged: [Bool],
  goal: Goal,
  edit meter: Meter,
) -> List<i128>? {
  meter.add(branch.size)
  shares = own_surpluses(branch, gauge, share_surpluses, is_gauged)
  if shares[0] < 0 { return shares }

  // Once the share is met, further gauges can keep poor ones out of the subtraction.
  tolerance = try goal.tolerance
  meter.add(branch.size)
  errors = own_surpluses(branch, gauge, error_surpluses(branch, tolerance), is_gauged)
  if errors[0] < 0 { errors } else { none }
}

// By how much the land uphill of a station exceeds the goal's share. These add up as areas do.
fn share_surplus(station: Station, goal: Goal) -> i128 {
  part: Area = match goal.treatment {
    some(treatment) => station.treated.first_where(entry => entry.0 == treatment)?.1 else 0
    none => station.untreated
  }

  i128(part.units) * 100 - i128(station.area.units) * goal.share
}

// The error that the limit allows for the land uphill of each station, less the first one's margin
// and plus each other's. So subtracting these as areas leaves how far a zone is within the limit.
fn error_surpluses(branch: [Station], tolerance: Tolerance) -> List<i128> {
  List.filled_by(branch.size, at => {
    allowed = i128(branch[at].area.units) * tolerance.max_error.units
    margin = tolerance.margin(branch[at].error, branch[at].area)
    if at == 0 { allowed - margin } else { allowed + margin }
  })
}

// A weight that favors the more accurate of two sites which cut off much the same land.
fn accuracy(station: Station, goal: Goal) -> Int {
  tolerance = goal.tolerance else return 1
  perfect_gauge_weight - (station.error else tolerance.gauge_error).units
}

// The surplus of each station's zone, if it had a gauge. `first` is where `branch` starts.
fn own_surpluses(
  branch: [Station],
  first: Size,
  surpluses: [i128],
  is_gauged: [Bool],
) -> List<i128> {
  var own = copy surpluses
  for at in reverse 1..branch.size {
    below = branch[at].below else panic("it's upstream of the first")
    own[below - first] -= if is_gauged[at] { surpluses[at] } else { surpluses[at] - own[at] }
  }

  own
}
