// A point on a fan's curve, and the fan laws that move it to another speed or other air.

// These ranges are far wider than any fan needs. They keep all the arithmetic finite.
pub type Positive = F64 where 1e-6 <= it <= 1e9, "must be from 0.000001 to 1,000,000,000"

pub type Amount = F64
  where it == 0.0 or 1e-6 <= it <= 1e9, "must be 0, or from 0.000001 to 1,000,000,000"

pub type Rpm = Int where 1 <= it <= 1_000_000

// Decimals are rounded as they're read and scaled. Where a value is held to a limit, the limit is
// moved by this share, so that one that's just at it stays on the same side.
pub const rounding_margin = 1e-9

const seconds_per_hour = 3600.0

// Flow is in m³/h, pressure in Pa and power in W.
pub data Point { flow: F64, pressure: F64, power: F64 }

pub spec fn is_in_order(points: [Point]) -> Bool {
  every j in 0..points.size {
    every i in 0..=j { points[i].flow <= points[j].flow }
  }
}

// Returns the matching point when the fan turns `ratio` times as fast.
pub fn Point.scaled(self, ratio: F64) -> Point {
  Point {
    flow: @flow * ratio,
    pressure: @pressure * ratio * ratio,
    power: @power * ratio * ratio * ratio,
  }
}

// Returns the matching point when the air is `ratio` times as dense.
pub fn Point.denser(self, ratio: F64) -> Point {
  Point { flow: @flow, pressure: @pressure * ratio, power: @power * ratio }
}

// Returns the share of the power that reaches the air, in percent.
pub fn Point.efficiency(self) -> F64 { 100.0 * @flow / seconds_per_hour * @pressure / @power }

// Returns the number that's `share` of the way from `from` to `to`.
pub fn between(from: F64, to: F64, share: F64) -> F64 {
  // Nothing is extrapolated, even by rounding.
  claim if from <= to { from <= result <= to }
  claim if to <= from { to <= result <= from }

  // Nor does rounding leave a line short of either end.
  claim if share == 0.0 { identical(result, from) }
  claim if share == 1.0 { identical(result, to) }

  // Between them, the line is straight.
  spec straight = from + (to - from) * share
  claim if 0.0 < share < 1.0 and (from <= straight <= to or to <= straight <= from) {
    result == straight
  }

  if share == 0.0 { return from }
  if share == 1.0 { return to }
  mixed = from + (to - from) * share
  (low, high) = if from <= to { (from, to) } else { (to, from) }
  if mixed >= high { high } else if mixed >= low { mixed } else { low }
}

pub proof fn further_is_no_less(from: F64, to: F64, near: F64, far: F64) {
  require from <= to, 0.0 <= near <= far <= 1.0
  claim between(from, to, near) <= between(from, to, far)
}

// The point is `share` of the way along the straight line between two others.
pub spec fn Point.is_along(self, from: Point, to: Point, share: F64) -> Bool {
  identical(@flow, between(from.flow, to.flow, share))
    and identical(@pressure, between(from.pressure, to.pressure, share))
    and identical(@power, between(from.power, to.power, share))
}

pub fn Point.toward(self, other: Point, share: F64) -> Point {
  claim result.is_along(self, other, share)

  Point {
    flow: between(@flow, other.flow, share),
    pressure: between(@pressure, other.pressure, share),
    power: between(@power, other.power, share),
  }
}

// Returns the point between two others at which the pressure has fallen to `level`.
pub fn fall_to(level: F64, above: Point, below: Point) -> Point {
  share = (above.pressure - level) / (above.pressure - below.pressure)
  Point { ..above.toward(below, share), pressure: level }
}

pub fn top_pressure(points: [Point]) -> F64 { points.map(point => point.pressure).max() else 0.0 }

test "twice the speed gives twice the flow, 4 times the pressure and 8 times the power" {
  expect Point { flow: 100.0, pressure: 10.0, power: 3.0 }.scaled(2.0)
    == Point { flow: 200.0, pressure: 40.0, power: 24.0 }
}

test "air that's half as dense gives the same flow, at half the pressure and half the power" {
  expect Point { flow: 100.0, pressure: 10.0, power: 3.0 }.denser(0.5)
    == Point { flow: 100.0, pressure: 5.0, power: 1.5 }
}

test "1 m³/s at 300 Pa for 400 W is 75% efficient" {
  expect Point { flow: 3600.0, pressure: 300.0, power: 400.0 }.efficiency() == 75.0
}
