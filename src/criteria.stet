// What the researchers require of an isolated treatment, and of its control.
import ./network { Area, GaugeError, Percent }

// A percentage. Since it's over half, two treatments can't both have it.
pub type Share = Int where 50 < it <= 100, "has to be a percentage from 51 to 100"
pub type Ratio = Decimal(2) where it >= 1, "has to be 1 or more"
pub type ErrorLimit = Percent where it >= 0, "has to be 0 or more"

// `gauge_error` is for the gauges with no figure of their own, and `max_error` for own areas.
pub data Tolerance { gauge_error: GaugeError, max_error: ErrorLimit }

// With no `tolerance`, every gauge is taken to read exactly.
pub data Criteria { share: Share, area_ratio: Ratio, tolerance: Tolerance? = none }

// How far a reading of the area `uphill` may be off, in tenths of a percent of an Area's unit.
pub fn Tolerance.margin(self, own_error: GaugeError?, uphill: Area) -> i128 {
  i128(uphill.units) * (own_error else @gauge_error).units
}

// Whether an own area is over the limit, if its subtraction's margins add up to `margin`.
pub fn Tolerance.is_exceeded(self, margin: i128, own: Area) -> Bool {
  margin > i128(own.units) * @max_error.units
}

// `error` is a zone's. The limit is in whole tenths too, so rounding up never takes one over it.
pub fn Criteria.is_too_uncertain(self, error: i128?) -> Bool {
  @tolerance is some(tolerance) and error is some(tenths) and tenths > tolerance.max_error.units
}

pub fn Criteria.is_required_share(self, part: Area, whole: Area) -> Bool {
  claim result == (whole > 0 and part.units * 100 >= whole.units * @share)

  whole > 0 and i128(part.units) * 100 >= i128(whole.units) * @share
}

// Whether an area has some land, and none of it is treated.
pub fn is_untreated(untreated: Area, whole: Area) -> Bool { whole > 0 and untreated == whole }

pub fn Criteria.are_similar(self, a: Area, b: Area) -> Bool {
  i128(max(a, b).units) * 100 <= i128(min(a, b).units) * @area_ratio.units
}

// Whether `a` is nearer in size to `target` than `b` is. Half the size is as far off as twice.
pub fn is_closer(target: Area, a: Area, b: Area) -> Bool {
  i128(max(a, target).units) * min(b, target).units
    < i128(max(b, target).units) * min(a, target).units
}
