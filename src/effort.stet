// How long the search may take. It's counted in steps and not by a clock, so that the plan is the
// same on any computer. A step is about what it takes to visit one gauge or station.

pub const steps_per_second = 50_000_000

// The tally of the steps that a search has taken. All its parts add to the same one.
pub type Meter { pub readonly steps: Int = 0 }

pub fn Meter.new() -> Meter { Meter {} }

pub fn Meter.add(edit self, steps: Int) { @steps += steps }

// `start` is an earlier reading of `steps`.
pub fn Meter.since(self, start: Int) -> Int { @steps - start }
