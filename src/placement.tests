import ./fixtures

fn sample() -> Stream {
  fixtures.stream("a,,existing,\nb,a,possible,2.5\nc,b,,\nd,c,possible,4\n", extra: "cost")
}

test "an existing gauge stays, even with no budget" {
  expect build(sample(), Set(), 0) == Placement { gauged: [true, false, false, false], cost: 0 }
}

test "the budget can be spent to the last cent, and no further" {
  chosen = Set<Size>.of([1, 3])
  expect build(sample(), chosen, 6.5) == Placement { gauged: [true, true, false, true], cost: 6.5 }
  expect build(sample(), chosen, 6.49) is none
}
