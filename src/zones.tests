import ./fixtures

// The reaches are numbered mouth 0, fork 1, east 2 and west 3.
fn sample() -> Forest {
  patches = """
    a,mouth,1,
    b,fork,2,burn
    c,east,4,thin
    d,west,8,
    e,west,16,burn
    """
  fixtures.forest("mouth,,\nfork,mouth,\neast,fork,\nwest,fork,\n", patches)
}

test "land belongs to the first gauge that its water meets, and below the last is unmeasured" {
  expect nearest_gauges(sample().stream, [false, true, true, false]) == [none, 1, 2, 1]
}

test "a zone leaves out what a gauge upstream measures" {
  forest = sample()
  nearest = nearest_gauges(forest.stream, [false, true, true, false])
  expect measure(forest, nearest, 1)
    == Zone { gauge: 1, area: 26, untreated: 8, treated: Map.of_pairs([(0, 18)]) }
}

test "no land is lost or counted twice" (gauged: [Bool; 4]) {
  forest = sample()
  nearest = nearest_gauges(forest.stream, gauged)
  var total = forest.patches.filter(patch => nearest[patch.reach] is none).sum(patch => patch.area)
  for at in 0..4 {
    if gauged[at] { total += measure(forest, nearest, at).area }
  }

  expect total == 31
}
