// A gauge reads all the water from uphill. Subtracting the readings of the next gauges upstream
// leaves just the water from its own area.
import ./network { Forest, Patch, Stream }
import ./zones { course, first_gauge }

// Whether the water from `reach` is in the reading of a gauge at `gauge`.
pub spec fn passes(stream: Stream, reach: Int, gauge: Int) -> Bool {
  course(stream, reach).has(gauge)
}

// Only gauges are subtracted. What's left has the water from each reach of the gauge's own area
// once, and from any other reach not at all.
pub spec fn is_exact(stream: Stream, gauged: [Bool], gauge: Size, subtracted: [Size]) -> Bool {
  every other in subtracted { gauged.get(other) == true }
    and every reach in 0..stream.reaches.size {
      times_counted(stream, reach, gauge, subtracted)
        == if first_gauge(stream, gauged, reach) == gauge { 1 } else { 0 }
    }
}

pub spec fn are_exact(stream: Stream, gauged: [Bool], all: [List<Size>]) -> Bool {
  all.size == gauged.size and every gauge, subtracted in all {
    if gauged[gauge] { is_exact(stream, gauged, gauge, subtracted) }
  }
}

pub spec fn are_upstream(all: [List<Size>]) -> Bool {
  every gauge, subtracted in all {
    every other in subtracted { gauge < other }
  }
}

spec fn times_counted(stream: Stream, reach: Int, gauge: Size, subtracted: [Size]) -> Int {
  added = if passes(stream, reach, gauge) { 1 } else { 0 }
  added - subtracted.count(other => passes(stream, reach, other))
}

spec fn is_next_upstream(stream: Stream, gauged: [Bool], other: Int, gauge: Int) -> Bool {
  gauged.get(other) == true
    and stream.reaches.get(other)?.downstream is some(below)
    and first_gauge(stream, gauged, below) == gauge
}

spec fn lists_next_upstream(
  stream: Stream,
  gauged: [Bool],
  gauge: Int,
  others: [Size],
  count: Int,
) -> Bool {
  every other in others {
    other < count and is_next_upstream(stream, gauged, other, gauge)
  }
    and every other in 0..count {
      if is_next_upstream(stream, gauged, other, gauge) { others.count_of(other) == 1 }
    }
}

// Returns, for each reach that has a gauge, the gauges to subtract from it.
pub fn list(stream: Stream, gauged: [Bool]) -> List<List<Size>> {
  require gauged.size == stream.reaches.size
  claim are_exact(stream, gauged, result)
  claim are_upstream(result)

  nearest = zones.nearest_gauges(stream, gauged)
  var upstream = List.filled(gauged.size, List<Size>())
  for at, reach in stream.reaches {
    invariant every gauge, others in upstream {
      lists_next_upstream(stream, gauged, gauge, others, at)
    }

    if gauged[at] and reach.downstream is some(below) and nearest[below] is some(next) {
      proof only_passes_downstream(stream, below)
      upstream[next].push(at)
    }
  }

  prove every gauge, others in upstream {
    if gauged[gauge] { is_exact(stream, gauged, gauge, others) }
  } by {
    prove every reach in 0..gauged.size {
      times_counted(stream, reach, gauge, others)
        == if first_gauge(stream, gauged, reach) == gauge { 1 } else { 0 }
    } by {
      next_upstream_is_exact(stream, gauged, gauge, others, reach)
    }
  }

  upstream
}

proof fn only_passes_downstream(stream: Stream, reach: Int) {
  claim every at in course(stream, reach) { 0 <= at <= reach }
}

proof fn next_upstream_is_exact(
  stream: Stream,
  gauged: [Bool],
  gauge: Size,
  others: [Size],
  reach: Size,
) {
  require gauged.size == stream.reaches.size, reach < gauged.size, gauged.get(gauge) == true
  require lists_next_upstream(stream, gauged, gauge, others, gauged.size)
  claim times_counted(stream, reach, gauge, others)
    == if first_gauge(stream, gauged, reach) == gauge { 1 } else { 0 }
  decreases reach

  if stream.reaches[reach].downstream is some(below) {
    next_upstream_is_exact(stream, gauged, gauge, others, below)
    only_passes_downstream(stream, below)
    prove others.count(other => passes(stream, reach, other))
      == others.count_of(reach) + others.count(other => passes(stream, below, other))
  } else {
    prove others.count(other => passes(stream, reach, other)) == others.count_of(reach)
  }
}

// What a gauge reads, if each patch gives off `flow` of water, sediment or anything else.
pub spec fn reading(forest: Forest, flow: fn(Patch) -> Int, gauge: Size) -> Int {
  forest.patches.sum(patch => if passes(forest.stream, patch.reach, gauge) {
    flow(patch)
  } else {
    0
  })
}

// Whatever each patch gives off, a subtraction leaves what the gauge's own patches gave.
pub proof fn leaves_the_own_area(
  forest: Forest,
  gauged: [Bool],
  gauge: Size,
  subtracted: [Size],
  flow: fn(Patch) -> Int,
) {
  require is_exact(forest.stream, gauged, gauge, subtracted)
  claim reading(forest, flow, gauge) - subtracted.sum(other => reading(forest, flow, other))
    == forest.patches.sum(patch => if first_gauge(forest.stream, gauged, patch.reach) == gauge {
      flow(patch)
    } else {
      0
    })

  stream = forest.stream

  sum_by_rows_or_columns(
    subtracted,
    forest.patches,
    (other, patch) => if passes(stream, patch.reach, other) { flow(patch) } else { 0 },
    other => reading(forest, flow, other),
    patch => flow(patch) * subtracted.count(other => passes(stream, patch.reach, other)),
  )
}
