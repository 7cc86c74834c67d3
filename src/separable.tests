import random
import ./criteria { Tolerance }
import ./fixtures { five_percent, usual_with }
import ./model

// The stations are numbered low 0 and high 1.
fn first_for(high: Str, patches: Str, tolerance: Tolerance? = none) -> List<Size> {
  forest = fixtures.forest("low,,possible\nhigh,low,{high}\n", patches)
  first_stations(stations.list(forest), forest.treatments.size, usual_with(tolerance))
}

test "two treatments on one reach can't be separated" {
  expect first_for("possible", "1,high,5,burn\n2,high,5,thin\n3,low,1,") == [2, 2]
}

test "a site upstream can be used or not, but an existing gauge always cuts its land off" {
  patches = "1,high,8,burn\n2,low,2,"
  expect first_for("possible", patches) == [0] and first_for("existing", patches) == [1]
  expect first_for("possible", "1,high,80,\n2,low,2,burn") == [0]
}

test "a treatment can't be separated if even its largest zone would be over the limit" {
  expect first_for("possible", "1,low,8,burn\n2,low,2,\n3,high,20,", five_percent) == [0]
  expect first_for("possible", "1,low,8,burn\n2,low,2,\n3,high,20.000001,", five_percent) == [2]
}

// If it ruled out too much, the search would call a plan the best too soon.
test "among 80 reaches, no gauge isolates a treatment before its first station" (seed: Int) {
  set_time_limit(120s)
  var rng = random.new(seed)
  forest = model.random_forest(seed, 80, 25, rng.between(1, 20))
  share = rng.between(51, 100)
  tolerance = model.tolerance_if(each(false, true), seed)
  criteria = Criteria { share, area_ratio: 2, tolerance }
  all = stations.list(forest)
  first = first_stations(all, 25, criteria)
  for _ in 0..10 {
    var gauged = List.filled(80, false)
    for station in all {
      gauged[station.reach] = station.cost is none or rng.chance(0.5)
    }

    land = model.own_land(forest, gauged)
    for at, station in all {
      own = land[station.reach]
      for treatment in own.filter_map(patch => patch.treatment) {
        part = model.size_of(own.filter(patch => patch.treatment == treatment))
        if part * 100 < model.size_of(own) * share { continue }
        expect first[treatment] <= at
          or model.is_over_limit(forest, gauged, station.reach, criteria)
      }
    }
  }
}
