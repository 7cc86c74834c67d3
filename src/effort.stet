// How long the search may take. It's counted in steps and not by a clock, so that the plan is the
// same on any computer. A step is about what it takes to visit one gauge or station.

pub const steps_per_second = 50_000_000

// The tally of the steps that a search has taken. All its parts add to the same one.
pub type Meter { pub readonly steps: Int = 0 }

pub fn Meter.new() -> Meter { Meter {} }

pub fn Meter.add(edit self, steps: Int) { @steps += steps }

// `start` is an earlier reading of `steps`.
pub fn Meter.since(self, start: Int) -> Int { @steps - start }

// How many steps each of the two searches may take.
pub data Limits { annealing: Int, exhaustive: Int }

// A small network has few sets of gauges, so annealing soon stops finding better ones. It gets no
// more than this for each pair of stations, since the moves to try and the steps that each takes
// both grow with their number. The figure is a rule of thumb. At the default effort it only matters
// below about 120 stations, and the steps that it saves go to the exhaustive search.
const annealing_steps_per_pair = 5000

// Annealing gets at most half of all the steps, and the exhaustive search gets the rest.
pub fn divide(total_steps: Int, station_count: Size) -> Limits {
  annealing = min(total_steps / 2, station_count * station_count * annealing_steps_per_pair)
  Limits { annealing, exhaustive: total_steps - annealing }
}

// One carving may take as long as all of annealing, since it can be the only way to isolate a
// treatment. This just stops one that would run on for as long as the budget lasts.
pub fn Limits.one_carving(self) -> Int { @annealing }

// Dropping the winner's idle gauges comes after both searches, and has this much besides. It's
// generous, so that it only rules out sets with hundreds or thousands of new gauges.
pub fn Limits.pruning(self) -> Int { 10 * @annealing }

expect divide(150_000_000, 10) == Limits { annealing: 500_000, exhaustive: 149_500_000 }
expect divide(150_000_000, 123) == Limits { annealing: 75_000_000, exhaustive: 75_000_000 }
