// A fan's curve at one speed, with its unstable stretch, and the scaling that gives it.
import ./point { Point, is_in_order }

// A fan at one speed. No two neighboring points have the same pressure. Every flow up to and
// including `stall_flow` is unstable, and that's the flow of a point.
pub type Curve { pub readonly points: List<Point>, pub readonly stall_flow: F64? }
  claim @points.size > 0 and is_in_order(@points)

  // Wherever the pressure rises with the flow, the fan is unstable up to the top of that rise.
  claim every i in 1..@points.size {
    if is_rise(@points, i) {
      @stall_flow is some(stall_flow) and @points[i].flow <= stall_flow
    }
  }

pub spec fn is_rise(points: [Point], i: Int) -> Bool {
  1 <= i < points.size and points[i].pressure > points[i - 1].pressure
}

// `measured_stall` is the flow at the top of a stall in the readings, which the points may not
// show.
pub fn Curve.new(take points: List<Point>, measured_stall: F64?) -> Curve {
  proved require points.size > 0 and is_in_order(points)
  claim identical(result.points, points)
  claim if measured_stall is some(top) {
    every point in points {
      if point.flow <= top {
        result.stall_flow is some(stall_flow) and point.flow <= stall_flow
      }
    }
  }

  // Without such a stall, nothing past the last rise is called unstable.
  claim if measured_stall is none and result.stall_flow is some(stall_flow) {
    any i in 1..points.size { is_rise(points, i) and identical(points[i].flow, stall_flow) }
  }

  var last_unstable = last_peak(points)
  if measured_stall is some(flow) {
    top = points.find_where(point => point.flow >= flow) else points.size - 1
    last_unstable = max(top, last_unstable else 0)
  }

  Curve { points, stall_flow: last_unstable.map(i => points[i].flow) }
}

// Returns the index of the last point that the pressure rises to, if it rises at all.
pub fn last_peak(points: [Point]) -> Int? {
  claim if result is some(peak) {
    1 <= peak < points.size and points[peak].pressure > points[peak - 1].pressure
  }

  claim every i in (result else 0) + 1..points.size {
    not (points[i].pressure > points[i - 1].pressure)
  }

  for i in reverse 1..points.size {
    if points[i].pressure > points[i - 1].pressure { return i }
  }

  none
}

pub spec fn obeys_fan_laws(point: Point, fitted: Point, scale: F64) -> Bool {
  identical(point.flow, fitted.flow * scale)
    and identical(point.pressure, fitted.pressure * scale * scale)
    and identical(point.power, fitted.power * scale * scale * scale)
}

pub fn scale_all(points: [Point], ratio: F64) -> List<Point> {
  proved require 1e-7 <= ratio <= 1e7
  claim result.size == points.size
    and every i, point in result { obeys_fan_laws(point, points[i], ratio) }
  claim if is_in_order(points) { is_in_order(result) }

  points.map(point => point.scaled(ratio))
}

pub spec fn has_pressure(points: [Point], pressure: F64) -> Bool {
  any point in points {
    point.pressure == pressure or identical(point.pressure, pressure)
  }
}

pub fn without_level_steps(points: [Point]) -> List<Point> {
  claim if is_in_order(points) { is_in_order(result) }
  claim every kept in result {
    any point in points { identical(kept, point) }
  }

  claim every point in points { has_pressure(result, point.pressure) }

  var kept = List<Point>()
  for point in points {
    if kept.last() is some(last) and last.pressure == point.pressure { continue }
    kept.push(point)
  }

  kept
}
