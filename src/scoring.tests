import random
import ./criteria { Ratio }
import ./findings
import ./fixtures { usual }
import ./model

test "the scorer, the findings and the model agree" (
  seed: Int,
  wanted: [Bool; 14],
  criteria: Criteria,
) {
  forest = model.random_forest(seed, 14, 4)
  all = stations.list(forest)
  var gauges = List<Size>(), gauged = List.filled(14, false)
  for at, station in all {
    if station.cost is none or wanted[at] {
      gauges.push(at)
      gauged[station.reach] = true
    }
  }

  // What's left from scoring another set mustn't matter.
  var scorer = Scorer.new(all, 4, criteria)
  _ = scorer.score(List<Size>.filled_by(all.size, at => at))
  expected = model.rank(forest, gauged, criteria)
  expect scorer.score(gauges).rank() == expected

  isolations = findings.assess(forest, gauged, criteria).assessments
    .filter_map(assessed => assessed.isolation())
  paired = isolations.filter(found => found.control is not none)
  expect Set.of(paired.map(found => found.treatment)).size == expected.0
  expect Set.of(isolations.map(found => found.treatment)).size == expected.1
}

test "the scorer agrees with the model on 80 reaches, with few gauges or many" (seed: Int) {
  set_time_limit(120s)
  var rng = random.new(seed)
  forest = model.random_forest(seed, 80, 25, rng.between(1, 20))
  criteria = Criteria {
    share: rng.between(51, 100),
    area_ratio: Ratio.units(rng.between(100, 200)),
    tolerance: model.tolerance_if(each(false, true), seed),
  }

  all = stations.list(forest)
  density = rng.float()
  var gauges = List<Size>(), gauged = List.filled(80, false)
  for at, station in all {
    if station.cost is none or rng.chance(density) {
      gauges.push(at)
      gauged[station.reach] = true
    }
  }

  var scorer = Scorer.new(all, 25, criteria)
  expect scorer.score(gauges).rank() == model.rank(forest, gauged, criteria)
}

fn score_of(patches: Str) -> Score {
  forest = fixtures.forest("a,,existing\nb,,existing\n", patches)
  all = stations.list(forest)
  var scorer = Scorer.new(all, forest.treatments.size, usual)
  scorer.score([0, 1])
}

test "a higher share or a closer control settles a tie" {
  clean = score_of("1,a,10,burn\n2,b,10,")
  expect clean.beats(score_of("1,a,9,burn\n2,a,1,\n3,b,10,"))
  expect clean.beats(score_of("1,a,10,burn\n2,b,12,"))
  expect not clean.beats(clean)
}

test "one paired treatment beats two with no control" {
  expect score_of("1,a,10,burn\n2,b,20,").beats(score_of("1,a,10,burn\n2,b,10,thin"))
}
