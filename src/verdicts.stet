// Decides whether each gauge isolates a treatment.
import ./controls
import ./criteria { Criteria }
import ./network { Forest }
import ./uncertainty { is_within_limit }
import ./zones { Zone }

// `control` is a position in the list of assessments.
pub data Isolation { treatment: Size, control: Size? }

pub type Verdict =
  | no_share                        // No treatment has the required share.
  | too_uncertain(treatment: Size)  // This one has it, but the error is over the limit.
  | isolated(Isolation)

pub data Assessment { zone: Zone, verdict: Verdict }

pub fn Assessment.isolation(self) -> Isolation? {
  if @verdict is :isolated(isolation) { isolation } else { none }
}

pub spec fn zones_of(all: [Assessment]) -> [Zone] { all.map(assessed => assessed.zone) }

spec fn has_share(
  forest: Forest,
  nearest: [Size?],
  gauge: Size,
  treatment: Size,
  share: Int,
) -> Bool {
  part = zones.area_under(forest, nearest, gauge, treatment)
  whole = zones.own_area(forest, nearest, gauge)
  whole > 0 and part * 100 >= whole * share
}

// A gauge isolates a treatment if one has the required share and the error is within the limit, and
// only then. `all` has the zones that could be its control.
spec fn is_right(
  verdict: Verdict,
  zone: Zone,
  all: [Zone],
  forest: Forest,
  nearest: [Size?],
  criteria: Criteria,
) -> Bool {
  match verdict {
    :no_share => every treatment: Size {
      not has_share(forest, nearest, zone.gauge, treatment, criteria.share)
    }
    :too_uncertain(treatment) => has_share(forest, nearest, zone.gauge, treatment, criteria.share)
      and not is_within_limit(zone, criteria)
    :isolated(isolation) => has_share(
      forest, nearest, zone.gauge, isolation.treatment, criteria.share,
    )
      and is_within_limit(zone, criteria)
      and controls.is_paired_rightly(zone, isolation.control, all, criteria)
  }
}

pub spec fn are_right(
  all: [Assessment],
  forest: Forest,
  nearest: [Size?],
  criteria: Criteria,
) -> Bool {
  every assessed in all {
    is_right(assessed.verdict, assessed.zone, zones_of(all), forest, nearest, criteria)
  }
}

// `all` has every gauge's zone.
pub fn assess_each(all: [Zone], criteria: Criteria) -> List<Assessment> {
  claim identical(zones_of(result), all)
  claim every forest: Forest, nearest: List<Size?> {
    if every zone in all { zones.is_accurate(zone, forest, nearest) } {
      are_right(result, forest, nearest, criteria)
    }
  }

  all.map(zone => Assessment { zone, verdict: judge(zone, all, criteria) })
}

fn judge(zone: Zone, all: [Zone], criteria: Criteria) -> Verdict {
  treatment = dominant_treatment(zone, criteria) else return :no_share
  if criteria.is_too_uncertain(zone.error) { return :too_uncertain(treatment) }
  :isolated(Isolation { treatment, control: controls.best_control(zone, all, criteria) })
}

fn dominant_treatment(zone: Zone, criteria: Criteria) -> Size? {
  for treatment, area in zone.treated {
    if criteria.is_required_share(area, zone.area) { return treatment }
  }

  none
}

// The harm: a gauge that's credited with two treatments.
pub proof fn no_gauge_isolates_two(
  forest: Forest,
  nearest: [Size?],
  gauge: Size,
  a: Size,
  b: Size,
  criteria: Criteria,
) {
  require has_share(forest, nearest, gauge, a, criteria.share)
  require has_share(forest, nearest, gauge, b, criteria.share)
  claim a == b

  if a != b { treatments_do_not_overlap(forest, nearest, gauge, a, b) }
}

proof fn treatments_do_not_overlap(
  forest: Forest,
  nearest: [Size?],
  gauge: Size,
  a: Size,
  b: Size,
) {
  require a != b
  claim zones.area_under(forest, nearest, gauge, a) + zones.area_under(forest, nearest, gauge, b)
    <= zones.own_area(forest, nearest, gauge)
}
