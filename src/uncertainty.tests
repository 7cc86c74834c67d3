import random
import ./findings
import ./fixtures { five_percent, usual_with }
import ./model

// The errors of a gauge and of the one above it, in tenths of a percent. Each is off by 5%, unless
// it has a figure of its own.
fn errors(patches: Str, low: Str = "", high: Str = "") -> List<i128?> {
  reaches = "low,,existing,{low}\nhigh,low,existing,{high}\n"
  forest = fixtures.forest(reaches, patches, extra: "error")
  findings.assess(forest, [true; 2], usual_with(five_percent)).assessments
    .map(assessed => assessed.zone.error)
}

test "200 subtracted from 210 can be off by 205%" {
  expect errors("1,low,10,burn\n2,high,200,") == [2050, 50]
}

test "a gauge's own figure takes the place of the usual one" {
  expect errors("1,low,10,\n2,high,200,", high: "0") == [1050, 0]
  expect errors("1,low,10,\n2,high,200,", low: "0.1") == [1021, 50]
}

test "an error is rounded up, but only if it's over a tenth" {
  expect errors("1,low,10,\n2,high,20,")[0] == 250
  expect errors("1,low,10,\n2,high,20.000001,")[0] == 251
}

test "an empty own area has no error" {
  expect errors("1,high,20,") == [none, 50] and errors("1,low,20,") == [50, none]
}

test "the least area below the largest has an error too large for an Int" {
  expect errors("1,low,0.000001,\n2,high,9000000000000,", low: "100", high: "100")
    == [18_000_000_000_000_000_001_000, 1000]
}

test "each zone's error is the model's" (seed: Int) {
  var rng = random.new(seed)
  forest = model.random_forest(seed, 30, 3, rng.between(1, 20))
  gauged = forest.stream.reaches.map(_ => rng.chance(0.5))
  tolerance = model.random_tolerance(seed)
  land = model.own_land(forest, gauged)
  found = findings.assess(forest, gauged, usual_with(tolerance))
  for assessed in found.assessments {
    zone = assessed.zone
    area = model.size_of(land[zone.gauge])
    worst = model.worst_case(forest, gauged, zone.gauge, tolerance)
    expect zone.error == if area > 0 { i128(worst.ceil_div(area)) } else { none }
  }
}
