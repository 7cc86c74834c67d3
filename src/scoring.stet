// Scores a set of gauges. The search does this millions of times, so it works by subtracting the
// stations' totals, and never looks at a patch.
import ./criteria { Criteria, is_untreated }
import ./effort { Meter }
import ./network { Amount, Area }
import ./stations { Station, price }

// `paired` and `isolated` count treatments, and `cost` and `new_gauges` are what's spent on them.
pub data Score { paired: Int, isolated: Int, cost: Amount, new_gauges: Int, blur: F64 = 0.0 }

// The higher rank is the better plan.
pub fn Score.rank(self) -> (Int, Int, Amount, Int) { (@paired, @isolated, -@cost, -@new_gauges) }

// Blur only settles ties. It's lower if the shares are higher and the controls closer in size.
pub fn Score.beats(self, other: Score) -> Bool {
  @rank() > other.rank() or (@rank() == other.rank() and @blur < other.blur)
}

// `gauges` has stations in rising order, and includes the existing ones.
pub data Candidate { gauges: List<Size>, score: Score }

// A gauge that isolates a treatment. `part` is the treatment's area, out of the gauge's own `area`.
pub data Isolating { station: Size, treatment: Size, part: Area, area: Area }
pub data Control { station: Size, area: Area }

// `isolating`, which is sorted by treatment, and `controls` describe the last set that was scored.
// Every part of the search uses this scorer, so it holds their `meter`.
pub type Scorer {
  pub readonly stations: [Station],
  pub readonly criteria: Criteria,
  pub meter: Meter = Meter.new(),
  pub readonly isolating: List<Isolating> = [],
  pub readonly controls: List<Control> = [],
  uphill: List<Size> = [],
  own_treated: List<Area>,
}

pub fn Scorer.new(all: [Station], treatments: Size, criteria: Criteria) -> Scorer {
  Scorer { stations: all, criteria, own_treated: List<Area>.filled(treatments, 0) }
}

pub fn Scorer.treatment_count(self) -> Size { @own_treated.size }

pub fn Scorer.existing_gauges(self) -> List<Size> {
  claim result.is_sorted() and price(@stations, result) == 0

  var gauges = List<Size>()
  for at, station in @stations {
    invariant every gauge in gauges { gauge < at }

    if station.cost is none { gauges.push(at) }
  }

  gauges
}

// The set with no new gauges, which every search starts from.
pub fn Scorer.existing_only(edit self) -> Candidate {
  gauges = @existing_gauges()
  Candidate { gauges, score: @score(gauges) }
}

// `gauges` has stations in rising order, and includes the existing ones.
pub fn Scorer.score(edit self, gauges: [Size]) -> Score {
  claim identical(@stations, old @stations)

  @isolating.clear()
  @controls.clear()
  @uphill.clear()
  @meter.add(1 + gauges.size)

  var score = Score { paired: 0, isolated: 0, cost: 0, new_gauges: 0 }
  for gauge in reverse gauges {
    if @stations[gauge].cost is some(cost) {
      score.cost += cost
      score.new_gauges += 1
    }

    // `uphill` has the gauges that no other has subtracted yet, and this one's are on top.
    var first = @uphill.size
    while first > 0 and @uphill[first - 1] < @stations[gauge].end { first -= 1 }
    @classify(gauge, first)
    @uphill.truncate(first)
    @uphill.push(gauge)
  }

  @count_treatments(edit score)
  score
}

// Records whether a gauge isolates a treatment or is a control, once `uphill[first..]` are
// subtracted from it.
fn Scorer.classify(edit self, gauge: Size, first: Size) {
  var area = @stations[gauge].area, untreated = @stations[gauge].untreated
  for other in @uphill[first..] {
    area -= @stations[other].area
    untreated -= @stations[other].untreated
  }

  if @is_too_uncertain(gauge, first, area) { return }
  if is_untreated(untreated, area) { @controls.push(Control { station: gauge, area }) }
  if not @criteria.is_required_share(area - untreated, area) { return }

  @meter.add(@stations[gauge].treated.size)
  for (treatment, part) in @stations[gauge].treated { @own_treated[treatment] = part }
  for other in @uphill[first..] {
    for (treatment, part) in @stations[other].treated { @own_treated[treatment] -= part }
  }

  for (treatment, _) in @stations[gauge].treated {
    part = @own_treated[treatment]
    if @criteria.is_required_share(part, area) {
      @isolating.push(Isolating { station: gauge, treatment, part, area })
    }
  }
}

// Whether subtracting `uphill[first..]` from a gauge leaves its own `area` with too large an error.
fn Scorer.is_too_uncertain(self, gauge: Size, first: Size, area: Area) -> Bool {
  tolerance = @criteria.tolerance else return false
  var margin = tolerance.margin(@stations[gauge].error, @stations[gauge].area)
  for other in @uphill[first..] {
    margin += tolerance.margin(@stations[other].error, @stations[other].area)
  }

  tolerance.is_exceeded(margin, area)
}

// A treatment counts once, by its best gauge, however many isolate it.
fn Scorer.count_treatments(edit self, edit score: Score) {
  @meter.add(@isolating.size * (1 + @controls.size))
  @isolating.sort_by(found => found.treatment)
  for same in @isolating.chunks_by(found => found.treatment) {
    var is_paired = false, least_blur = F64.infinity()
    for found in same {
      mismatch = @mismatch(found.area)
      is_paired = is_paired or mismatch is not none
      least_blur = min(least_blur, shortfall(found.part, found.area) + (mismatch else 1.0))
    }

    score.isolated += 1
    if is_paired { score.paired += 1 }
    score.blur += least_blur
  }
}

// How far the closest similar control is from this size, from 0 to 1. It's none if there isn't one.
fn Scorer.mismatch(self, area: Area) -> F64? {
  var least: F64? = none
  for control in @controls {
    if not @criteria.are_similar(area, control.area) { continue }
    gap = shortfall(min(area, control.area), max(area, control.area))
    least = min(least else gap, gap)
  }

  least
}

fn shortfall(part: Area, whole: Area) -> F64 { 1.0 - F64(part.units) / F64(whole.units) }
