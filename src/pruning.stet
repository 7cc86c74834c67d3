// A search that's cut short can leave new gauges that add nothing, and nobody should pay for those.
import ./scoring { Candidate, Score, Scorer }
import ./stations { price }

pub fn drop_idle_gauges(edit scorer: Scorer, edit best: Candidate) {
  claim identical(scorer.stations, old scorer.stations)
  claim price(scorer.stations, best.gauges) <= price(scorer.stations, old best.gauges)

  loop {
    count = best.gauges.size
    for at in reverse 0..count {
      if scorer.stations[best.gauges[at]].cost is none { continue }
      var gauges = best.gauges
      _ = gauges.remove(at)
      score = scorer.score(gauges)
      if score.beats(best.score) { best = Candidate { gauges, score } }
    }

    if best.gauges.size == count { return }
  }
}

// Scores a set, or returns none if dropping its idle gauges would take more than about `max_steps`.
// That scores it again without each new gauge, and can't be stopped partway, so the only way to
// limit it is to pass over such a set.
pub fn score_if_prunable(edit scorer: Scorer, gauges: [Size], max_steps: Int) -> Score? {
  claim identical(scorer.stations, old scorer.stations)

  start = scorer.meter.steps
  score = scorer.score(gauges)
  if score.new_gauges * scorer.meter.since(start) <= max_steps { score } else { none }
}
