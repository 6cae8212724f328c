// Decides where a fan's curve ends, which may be before its last setting.
import ./fitting { Fit }
import ./physical
import ./point { Point, fall_to, is_in_order, rounding_margin }
import ./tail

// Returns the part of the fit that's the fan's curve, or fails if no fan could have it. A curve
// ends early where its pressure reaches zero, where it first stops falling in the tail, or at the
// foot of a last rise that the readings don't show.
pub fn end_curve(fit: Fit) -> List<Point> {
  claim if succeeds { result.size > 0 and is_in_order(result) }
  claim if succeeds {
    every point in result { fit.lowest_flow <= point.flow <= fit.highest_flow }
  }

  claim if succeeds {
    every point in result { not (point.pressure < 0.0) }
  }

  points = until_bottom(fit.points, tail.start(fit, :settings))

  // The check has to come before the last cut. That one may leave out settings above the tail, and
  // the check would take them for a fit that reached zero too soon.
  physical.check(points, fit)
  without_false_rise(points, fit)
}

// Returns the fit up to where its pressure reaches zero, or first stops falling in the tail.
fn until_bottom(fitted: [Point], tail_flow: F64) -> List<Point> {
  claim if is_in_order(fitted) { is_in_order(result) }
  claim if is_in_order(fitted) {
    every point in result { fitted[0].flow <= point.flow <= fitted[fitted.size - 1].flow }
  }

  // No pressure is below zero, even by rounding.
  claim every point in result { not (point.pressure < 0.0) }

  for i, point in fitted {
    if point.pressure < 0.0 {
      return if i == 0 { [] } else { fitted[..i] + [fall_to(0.0, fitted[i - 1], point)] }
    }

    stops_falling = 0 < i < fitted.size - 1
      and fitted[i - 1].pressure > point.pressure
      and fitted[i + 1].pressure >= point.pressure
    if stops_falling and point.flow > tail_flow { return fitted[..i + 1] }
  }

  fitted
}

// A fit can turn up at its very end though the readings don't. That's no stall, so the curve ends
// at the foot of that rise.
fn without_false_rise(points: [Point], fit: Fit) -> List<Point> {
  proved require points.size > 0

  // It only ever cuts off the end.
  claim 0 < result.size <= points.size and every i, point in result { identical(point, points[i]) }

  var foot = points.size - 1
  while foot > 0 and points[foot - 1].pressure < points[foot].pressure { foot -= 1 }

  // The margin keeps rounding from parting two equal flows or pressures.
  margin = 1.0 + rounding_margin
  settings = fit.settings
  past_foot = settings.partition_point(setting => setting.flow <= margin * points[foot].flow)
  is_real = any i in past_foot..settings.size {
    settings[i].pressure > margin * settings[i - 1].pressure
  }

  if is_real { points } else { points[..=foot] }
}
