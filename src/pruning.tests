import ./annealing
import ./effort { Limits }
import ./fixtures { usual }
import ./network { Forest }

// The burn at the outlet is only isolated if nearly every side stream is gauged. Half of those have
// a trace of it, which draws the search to it. `gauged` other treatments have a gauge each.
fn outlet_that_needs_every_site(sites: Int, gauged: Int) -> Forest {
  var reaches = "main,,existing\n"
  var patches = "hill,main,10,burn\n"
  for at in 0..sites {
    reaches.add("r{at},main,possible\n")
    patches.add("p{at},r{at},10,\n")
    if at % 2 == 0 { patches.add("trace{at},r{at},0.01,burn\n") }
  }

  for at in 0..gauged {
    reaches.add("g{at},,existing\n")
    patches.add("plot{at},g{at},10,t{at}\n")
  }

  fixtures.forest(reaches, patches)
}

test "however many gauges the budget allows, dropping the idle ones is in proportion to the effort" {
  set_time_limit(120s)
  forest = outlet_that_needs_every_site(sites: each(100, 500, 600, 700), gauged: each(0, 200))
  steps = each(20_000, 500_000)
  all = stations.list(forest)
  var scorer = Scorer.new(all, forest.treatments.size, usual)
  var best = scorer.existing_only()
  annealing.search(edit scorer, 1000, Limits { annealing: steps, exhaustive: 0 }, edit best)
  searched = scorer.meter.steps
  drop_idle_gauges(edit scorer, edit best)
  expect scorer.meter.since(searched) <= 20 * steps
}
