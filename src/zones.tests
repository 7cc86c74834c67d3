import ./patches_file
import ./reaches_file

// The reaches are numbered mouth 0, fork 1, east 2 and west 3.
fn sample() -> Forest {
  stream =
    reaches_file.parse("reach,flows_into,gauge\nmouth,,\nfork,mouth,\neast,fork,\nwest,fork,\n")
  patches = """
    patch,reach,area,treatment
    a,mouth,1,
    b,fork,2,burn
    c,east,4,thin
    d,west,8,
    e,west,16,burn
    """
  patches_file.parse(patches, stream)
}

test "land belongs to the first gauge that its water meets, and below the last is unmeasured" {
  expect nearest_gauges(sample().stream, [false, true, true, false]) == [none, 1, 2, 1]
}

test "a zone leaves out what a gauge upstream measures" {
  forest = sample()
  nearest = nearest_gauges(forest.stream, [false, true, true, false])
  expect measure(forest, nearest, 1)
    == Zone { gauge: 1, area: 26, untreated: 8, treated: Map.of_pairs([(0, 18)]) }
}

test "no land is lost or counted twice" (gauged: [Bool; 4]) {
  forest = sample()
  nearest = nearest_gauges(forest.stream, gauged)
  var total = forest.patches.filter(patch => nearest[patch.reach] is none).sum(patch => patch.area)
  for at in 0..4 {
    if gauged[at] { total += measure(forest, nearest, at).area }
  }

  expect total == 31
}
