// The stream tree, and the land that drains into it.

pub type Amount = Decimal(2)
pub type Cost = Amount where it >= 0

// What the downstream end of a reach offers.
pub type Site = unsuitable | existing | possible(Cost)

pub type Percent = Decimal(1)

// How far a gauge's reading may be off.
pub type GaugeError = Percent where 0 <= it <= 100, "has to be a percentage from 0 to 100"

// A stretch of stream. `downstream` is the reach that it flows into, and an outlet has none.
// `error` is that of a gauge here, if it has a figure of its own.
pub data Reach { name: Text, downstream: Size?, site: Site, error: GaugeError? = none }

// Every reach comes after the one that it flows into, so the water can't run in a circle.
// `has_costs` is false if none were given. Then each site costs 1, and a budget counts gauges.
pub type Stream { pub reaches: List<Reach>, pub has_costs: Bool }
  where every at, reach in reaches {
    if reach.downstream is some(below) { below < at }
  }

// In whatever unit the researchers use.
pub type Area = Decimal(6)
pub type PatchArea = Area where it > 0

// `reach` is the one that the patch drains into. Untreated ground has no `treatment`.
pub data Patch { name: Text, reach: Size, area: PatchArea, treatment: Size? }

// `treatments` has the names, which patches refer to by position.
pub data Forest { stream: Stream, patches: List<Patch>, treatments: List<Text> }
  where every patch in patches {
    patch.reach < stream.reaches.size
      and if patch.treatment is some(treatment) { treatment < treatments.size }
  }

// The area of each treatment, on just the reaches that are counted.
pub fn Forest.area_by_treatment(self, is_counted: fn(Size) -> Bool) -> List<Area> {
  var totals = List<Area>.filled(@treatments.size, 0)
  for patch in @patches {
    if patch.treatment is some(at) and is_counted(patch.reach) { totals[at] += patch.area }
  }

  totals
}

// No position is listed twice, and each comes after the one that it flows into.
pub spec fn is_outlets_first(order: [Size], downstream: [Size?]) -> Bool {
  order.all_distinct(at => at) and every place, at in order {
    at < downstream.size and if downstream[at] is some(below) { order[..place].has(below) }
  }
}

// Takes the position that each item flows into, and lists the positions so that each is directly
// followed by all that's upstream of it. One whose water never gets to an outlet is left out.
pub fn outlets_first(downstream: [Size?]) -> List<Size> {
  claim is_outlets_first(result, downstream)

  var inflows = List.filled(downstream.size, List<Size>()), waiting = List<Size>()
  for at, target in reverse downstream {
    invariant inflows.size == downstream.size
    invariant waiting.all_distinct(item => item)
    invariant every item in waiting { at <= item < downstream.size and downstream[item] is none }
    invariant every items in inflows { items.all_distinct(item => item) }
    invariant every below, items in inflows {
      every item in items { at <= item < downstream.size and downstream[item] == below }
    }

    if target is some(below) { inflows[below].push(at) } else { waiting.push(at) }
  }

  var order = List<Size>()
  while waiting.pop() is some(at) {
    invariant is_outlets_first(order, downstream)
    invariant waiting.all_distinct(item => item)
    invariant every item in waiting {
      item < downstream.size
        and not order.has(item)
        and if downstream[item] is some(below) { order.has(below) }
    }

    order.push(at)
    waiting.extend(inflows[at])
  }

  order
}
