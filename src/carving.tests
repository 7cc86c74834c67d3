import ./fixtures

// The stations are numbered main 0, a 1, b 2, spring 3 and c 4. The treatments are burn 0 and
// thin 1.
fn carved(
  gauges: [Size],
  gauge: Size,
  goal: Goal,
  budget: Amount,
  max_steps: Int = 1000,
) -> List<Size>? {
  reaches = """
    main,,possible
    a,main,possible
    b,main,possible
    spring,b,possible
    c,main,possible
    """
  patches = """
    1,main,10,burn
    2,a,30,
    3,b,15,
    4,spring,5,thin
    5,c,1,
    """
  all = stations.list(fixtures.forest(reaches, patches))
  var meter = Meter.new()
  carve(all, gauges, gauge, goal, budget, max_steps, edit meter)
}

const burn = Goal { treatment: 0, share: 80 }

test "carving cuts off the large tributaries, and leaves the small one" {
  expect carved([], 0, burn, 3) == [0, 1, 2]
  expect carved([], 0, burn, 2) is none
}

test "carving gives up when it has used its steps, whatever is left of the budget" {
  expect carved([], 0, burn, 1000, max_steps: 10) == [0, 1, 2]
  expect carved([], 0, burn, 1000, max_steps: 9) is none
}

test "carving makes use of the gauges that are there" { expect carved([1], 0, burn, 2) == [0, 2] }

test "carving makes a control, unless the treated ground can't be cut off" {
  untreated = Goal { treatment: none, share: 100 }
  expect carved([], 2, untreated, 9) == [2, 3]
  expect carved([], 0, untreated, 9) is none
}
