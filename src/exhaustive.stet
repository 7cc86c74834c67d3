// Tries every affordable set of new gauges, apart from those that a bound rules out.
//
// Gauges are added from the last station to the first. A gauge's zone and its error only depend on
// the stations after it, so what the later gauges isolate is settled, and that's what makes the
// bound tight.
import ./network { Amount, Cost }
import ./scoring { Candidate, Score, Scorer }
import ./separable
import ./stations { price }

// Replaces `best` with any better set that it finds. Returns true if it got to the end, which
// means that no set ranks higher, and false if it ran out of steps first.
pub fn search(edit scorer: Scorer, budget: Cost, max_steps: Int, edit best: Candidate) -> Bool {
  proved require price(scorer.stations, best.gauges) <= budget.units
  claim identical(scorer.stations, old scorer.stations)
  claim price(scorer.stations, best.gauges) <= budget.units

  all = scorer.stations
  bound = Bound.new(scorer, budget)
  var gauges = scorer.existing_gauges(), added = List<Size>(), left: Amount = budget
  var next = all.size
  last_step = scorer.meter.steps + max_steps

  while scorer.meter.steps <= last_step {
    invariant price(all, best.gauges) <= budget.units
    invariant left >= 0 and price(all, gauges) + left.units == budget.units
    invariant every gauge in added { gauge >= next and gauges.has(gauge) }
    invariant every later, gauge in added {
      every earlier in 0..later { added[earlier] > gauge }
    }

    scorer.meter.add(1)
    if next > 0 {
      next -= 1
      cost = all[next].cost else continue
      if cost > left { continue }
      insert(edit gauges, next)
      added.push(next)
      left -= cost

      score = scorer.score(gauges)
      if score.beats(best.score) { best = Candidate { gauges, score } }
      if bound.could_outrank(scorer, gauges, score, next, best.score) { continue }
    }

    // Take back the latest gauge, and go on with the stations before it.
    next = added.pop() else return true
    remove(edit gauges, next)
    left += all[next].cost else panic("only new gauges are added")
  }

  false
}

fn insert(edit gauges: List<Size>, station: Size) {
  proved require gauges.is_sorted()
  claim gauges.is_sorted() and is_permutation(gauges, old gauges + [station])

  gauges.insert(gauges.partition_point(gauge => gauge < station), station)
}

fn remove(edit gauges: List<Size>, station: Size) {
  proved require gauges.is_sorted() and gauges.has(station)
  claim gauges.is_sorted() and is_permutation(gauges + [station], old gauges)

  _ = gauges.remove(gauges.partition_point(gauge => gauge < station))
}

data Bound {
  budget: Cost,
  prices: List<Cost>,          // This has every possible site's cost, cheapest first.
  first_stations: List<Size>,  // No station before these can isolate each treatment.
  sorted_first_stations: List<Size>,
}

fn Bound.new(scorer: Scorer, budget: Cost) -> Bound {
  all = scorer.stations
  first_stations = separable.first_stations(all, scorer.treatment_count(), scorer.criteria)
  prices = all.filter_map(station => station.cost).sorted()
  Bound { budget, prices, first_stations, sorted_first_stations: first_stations.sorted() }
}

// Whether adding gauges before station `next` might outrank `best`. The scorer has to have just
// given `score` to `gauges`.
fn Bound.could_outrank(
  self,
  scorer: Scorer,
  gauges: [Size],
  score: Score,
  next: Size,
  best: Score,
) -> Bool {
  // `attainable` counts the treatments that are settled, or that an earlier station could isolate.
  var settled = 0, attainable = @sorted_first_stations.partition_point(first => first < next)
  for same in scorer.isolating.chunks_by(found => found.treatment) {
    if not same.any(found => found.station >= next) { continue }
    settled += 1
    if @first_stations[same[0].treatment] >= next { attainable += 1 }
  }

  // The gauges before `next` are existing ones, whose zones can still change.
  unsettled = gauges.partition_point(gauge => gauge < next)
  has_control = scorer.controls.any(control => control.station >= next)

  var cost = score.cost
  for at, cheapest in @prices.first_items(next) {
    if cheapest > @budget - cost { return false }
    cost += cheapest
    more = at + 1

    // Each gauge isolates at most one treatment, and a control isolates none. A new gauge changes
    // only its own zone and the next one downstream, and only their errors.
    by_gauges = settled + unsettled + more
    isolated = min(min(by_gauges, score.isolated + 2 * more), attainable)
    paired = min(isolated, if has_control { by_gauges } else { by_gauges - 1 })
    hope = Score { paired, isolated, cost, new_gauges: score.new_gauges + more }
    if hope.rank() > best.rank() { return true }
    if paired == attainable { return false }
  }

  false
}
