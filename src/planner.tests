import ./criteria { Tolerance }
import ./fixtures { five_percent, usual, usual_with, with_any_share }
import ./joined
import ./model
import ./network { Amount }

test "a plan is as good as the best that the model can find" (
  seed: Int,
  dollars: u8,
  criteria: Criteria,
) {
  set_time_limit(120s)
  forest = model.random_forest(seed, 9, 3)
  budget = Amount.units(100 * Int(dollars))
  chosen = plan(forest, budget, criteria, 20_000)
  expect chosen.is_best
  expect model.rank(forest, chosen.placement.gauged, criteria)
    == model.best_rank(forest, budget, criteria)
}

test "among 40 sites, a plan is only called the best if it is, wherever the search is stopped" {
  set_time_limit(120s)
  has_error = each(false, true)
  var finished = 0, fell_short = 0
  for seed in 0..120 {
    criteria = with_any_share(seed, model.tolerance_if(has_error, seed))
    budget = Amount.units(100 * (seed % 11))
    known = joined.solved(seed, 1 + seed % 4, budget, criteria)
    chosen = plan(known.forest, budget, criteria, 10.pow(2 + seed % 5))
    rank = model.rank(known.forest, chosen.placement.gauged, criteria)
    if chosen.is_best {
      expect (seed, rank) == (seed, known.best)
      finished += 1
    } else if rank != known.best {
      expect (seed, rank) < (seed, known.best)
      fell_short += 1
    }
  }

  expect finished >= 10 and fell_short >= 10
}

test "a treatment on the main stem gets all of the gauges that it needs, among 300 sites" {
  var reaches = "main,,existing\n"
  var patches = "hill,main,100,burn\n"
  for at in 0..300 {
    reaches.add("r{at},main,possible\n")
    patches.add("p{at},r{at},{if at % 30 == 0 { "60" } else { "0.01" }},\n")
  }

  forest = fixtures.forest(reaches, patches)
  chosen = plan(forest, 10, usual, 2_000_000)
  expect model.rank(forest, chosen.placement.gauged, usual) == (1, 1, -10, -10)
}

// On each of the ten large tributaries, an accurate site is next to a poor site or a poor gauge.
test "if gauges err, a treatment on the main stem gets all ten of the accurate ones" {
  set_time_limit(120s)
  (low, high) = each(("possible,30", "possible,1"), ("possible,1", "existing,30"))
  var reaches = "main,,existing,1\nspring,,existing,\n"
  var patches = "hill,main,100,burn\ngrove,spring,100,\n"
  for at in 0..300 {
    reaches.add("r{at},main,{if at % 30 == 0 { low } else { "possible," }}\n")
    patches.add("p{at},r{at},0.01,\n")
    if at % 30 != 0 { continue }
    reaches.add("top{at},r{at},{high}\n")
    patches.add("head{at},top{at},60,\n")
  }

  forest = fixtures.forest(reaches, patches, extra: "error")
  criteria = usual_with(five_percent)
  chosen = plan(forest, 10, criteria, 2_000_000)
  expect model.rank(forest, chosen.placement.gauged, criteria) == (1, 1, -10, -10)
}

test "every new gauge is needed, even if the search is cut short" (seed: Int, steps: u16) {
  set_time_limit(120s)
  forest = model.random_forest(seed, 40, 8)
  criteria = usual_with(model.tolerance_if(each(false, true), seed))
  gauged = plan(forest, 30, criteria, Int(steps) % 5000).placement.gauged
  with_all = model.rank(forest, gauged, criteria)
  for at, reach in forest.stream.reaches {
    if not gauged[at] or reach.site is :existing { continue }
    var without = copy gauged
    without[at] = false
    expect model.rank(forest, without, criteria) < with_all
  }
}

test "the search can weigh the largest areas against the largest limit" {
  reaches = "low,,possible,100\nmid,low,possible,0\ntop,mid,existing,100\n"
  patches = "a,low,0.000001,burn\nb,mid,1,\nc,top,9223372036853,\n"
  forest = fixtures.forest(reaches, patches, extra: "error")
  tolerance = Tolerance { gauge_error: 100, max_error: 922_337_203_685_477_580.7 }
  chosen = plan(forest, 2, usual_with(tolerance), 100_000)

  // Even this limit is less than the burn's error, which is about 10 to the 21st percent.
  expect chosen.is_best and chosen.placement.gauged == [false, false, true]
}
