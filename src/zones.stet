// A gauge's zone is its own area: the land that drains to it without passing another gauge. Its
// reading, less those of the next gauges upstream, measures just that land.
import ./network { Area, Forest, Stream }

// The reaches that water passes through on its way from `reach` to an outlet, in order.
pub spec fn course(stream: Stream, reach: Int) -> [Int] {
  decreases max(reach, 0)

  here = stream.reaches.get(reach) else return []
  below = here.downstream else return [reach]
  [reach] + course(stream, below)
}

pub spec fn first_gauge(stream: Stream, gauged: [Bool], reach: Int) -> Int? {
  course(stream, reach).first_where(at => gauged.get(at) == true)
}

// Returns, for each reach, the gauge that its land belongs to, or none if it's unmeasured.
pub fn nearest_gauges(stream: Stream, gauged: [Bool]) -> List<Size?> {
  require gauged.size == stream.reaches.size
  claim result.size == stream.reaches.size
  claim every at, gauge in result { gauge == first_gauge(stream, gauged, at) }

  var nearest = List<Size?>()
  for at, reach in stream.reaches {
    if gauged[at] {
      nearest.push(at)
    } else if reach.downstream is some(below) {
      nearest.push(nearest[below])
    } else {
      nearest.push(none)
    }
  }

  nearest
}

// `gauge` is the reach that the gauge is on. `treated` has the area under each treatment present.
// `error` is in tenths of a percent, rounded up. It's none if the zone is empty, or if the gauges
// are taken to read exactly. `is_reference` says whether the researchers named the gauge as one.
pub data Zone {
  gauge: Size,
  area: Area,
  untreated: Area,
  treated: Map<Size, Area>,
  error: i128? = none,
  is_reference: Bool = false,
}

// These two count in millionths.
pub spec fn own_area(forest: Forest, nearest: [Size?], gauge: Size) -> Int {
  forest.patches.sum(patch => if belongs(nearest, patch.reach, gauge) {
    patch.area.units
  } else {
    0
  })
}

pub spec fn area_under(forest: Forest, nearest: [Size?], gauge: Size, treatment: Size?) -> Int {
  forest.patches.sum(patch => {
    if belongs(nearest, patch.reach, gauge) and patch.treatment == treatment {
      patch.area.units
    } else {
      0
    }
  })
}

pub spec fn belongs(nearest: [Size?], reach: Size, gauge: Size) -> Bool {
  reach < nearest.size and nearest[reach] == gauge
}

pub spec fn is_accurate(zone: Zone, forest: Forest, nearest: [Size?]) -> Bool {
  zone.area.units == own_area(forest, nearest, zone.gauge)
    and zone.untreated.units == area_under(forest, nearest, zone.gauge, none)
    and every treatment: Size {
      (zone.treated.get(treatment) else 0).units
        == area_under(forest, nearest, zone.gauge, treatment)
    }
    and every _, area in zone.treated { area > 0 }
}

pub fn measure(forest: Forest, nearest: [Size?], gauge: Size) -> Zone {
  require nearest.size == forest.stream.reaches.size
  claim result.gauge == gauge and is_accurate(result, forest, nearest)

  var zone = Zone { gauge, area: 0, untreated: 0, treated: Map() }
  for patch in forest.patches {
    if nearest[patch.reach] != gauge { continue }
    zone.area += patch.area
    if patch.treatment is some(treatment) {
      zone.treated.get_or_insert(treatment, 0) += patch.area
    } else {
      zone.untreated += patch.area
    }
  }

  zone
}

// Each gauge has exactly one zone, in the order of the reaches, and nothing else has one.
pub spec fn is_one_for_each_gauge(all: [Zone], gauged: [Bool]) -> Bool {
  every zone in all { gauged.get(zone.gauge) == true }
    and every at, is_gauged in gauged {
      if is_gauged {
        any zone in all { zone.gauge == at }
      }
    }
    and every later, zone in all {
      every earlier in 0..later { all[earlier].gauge < zone.gauge }
    }
}

pub spec fn has_just_these_references(all: [Zone], references: Set<Size>) -> Bool {
  every zone in all { zone.is_reference == references.has(zone.gauge) }
}

// `references` has the reaches whose gauges the researchers named.
pub fn measure_each(
  forest: Forest,
  gauged: [Bool],
  nearest: [Size?],
  references: Set<Size>,
) -> List<Zone> {
  require nearest.size == forest.stream.reaches.size
  claim is_one_for_each_gauge(result, gauged) and has_just_these_references(result, references)
  claim every zone in result { is_accurate(zone, forest, nearest) and zone.error is none }

  var measured = List<Zone>()
  for at, is_gauged in gauged {
    if not is_gauged { continue }
    measured.push(Zone { ..measure(forest, nearest, at), is_reference: references.has(at) })
  }

  measured
}

// So a treatment that no gauge measures can't be taken for one that's mixed.
pub proof fn lists_just_its_treatments(
  zone: Zone,
  forest: Forest,
  nearest: [Size?],
  treatment: Size,
) {
  require is_accurate(zone, forest, nearest)
  claim zone.treated.has(treatment) == any patch in forest.patches {
    patch.treatment == treatment and belongs(nearest, patch.reach, zone.gauge)
  }
}
