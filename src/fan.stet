// A fan's fitted pressure and power, and its curve at any speed.
import ./bench { Bench }
import ./curve {
  Curve, has_pressure, is_rise, last_peak, obeys_fan_laws, scale_all, without_level_steps,
}
import ./ending
import ./fitting { Evidence, Fit, Misfit }
import ./point { Point, Rpm, is_in_order, rounding_margin, top_pressure }
import ./tail

// `points` are at the bench's speed. The lowest and highest flows are those of a throttle setting,
// whose repeats count as their average.
pub type Fan {
  pub readonly bench: Bench,
  pub readonly lowest_flow: F64,
  pub readonly highest_flow: F64,
  pub readonly points: List<Point>,
  pub readonly misfit: Misfit,
  // The flow at the top of the last stall in the readings, which the fit may smooth away.
  pub readonly measured_stall: F64?,
}
  // The fit stays between two flows that were really measured.
  claim @bench.readings.any(reading => reading.flow <= @lowest_flow)
  claim @bench.readings.any(reading => reading.flow >= @highest_flow)
  claim every point in @points { @lowest_flow <= point.flow <= @highest_flow }
  claim @points.size > 0 and is_in_order(@points)

// A rise in the readings is a stall if it's over `height` and `width`, and its foot is at a flow
// past `after` and not past `until`.
data StallRule {
  height: F64,
  width: F64 = -F64.infinity(),
  after: F64 = -F64.infinity(),
  until: F64 = F64.infinity(),
}

// A stall's rise is over this percentage of the highest pressure that was measured.
const least_rise_percent = 3.0

// With a good fit, a rise over no more than this share of the measured flows is only scatter.
const widest_scatter = 0.025

// A poor fit says nothing of where the fan is stable, so any clear rise counts. With a good one, it
// has to be wide too, and start where the fitted `points` are stable.
fn StallRule.new(misfit: Misfit, highest_pressure: F64, range: F64, points: [Point]) -> StallRule {
  height = highest_pressure * least_rise_percent / 100.0
  if misfit.is_poor_in_pressure() { return StallRule { height } }

  // This keeps a rise that's just at a limit from going over it by the rounding of its decimals.
  margin = 1.0 + rounding_margin
  StallRule {
    height: margin * height,
    width: margin * widest_scatter * range,
    after: last_peak(points).map(i => points[i].flow) else -F64.infinity(),
    until: points[points.size - 1].flow,
  }
}

// Returns the flow at the top of the last stall in the sorted readings before the tail, however
// many of them it's spread over.
fn last_rise(readings: [Point], rule: StallRule, tail_flow: F64) -> F64? {
  // No reading in the tail is ever the top of a stall.
  claim if result is some(flow) { flow <= tail_flow }

  count = 1 + readings.size / 50
  points = if count == 1 { in_any_order(readings) } else { moving_average(readings, count) }
  before_tail = points.filter(point => point.flow <= tail_flow)

  // `top` is the highest of the points from `far` on, which are those far enough past the foot.
  var top = try before_tail.last(), far = before_tail.size
  for i, foot in reverse before_tail {
    while far > i and before_tail[far - 1].flow - foot.flow > rule.width {
      far -= 1
      if before_tail[far].pressure > top.pressure { top = before_tail[far] }
    }

    is_stall = top.pressure - foot.pressure > rule.height
      and top.flow - foot.flow > rule.width
      and rule.after < foot.flow <= rule.until
    if is_stall { return top.flow }
  }

  none
}

// Readings at one flow are in no order, so the lowest is put both before and after the others.
fn in_any_order(readings: [Point]) -> List<Point> {
  readings.chunks_by(reading => reading.flow).flat_map(group => group + [group[0]])
}

// An average spans at most this share of the measured flows, which is a little more than in any
// evenly spaced log. Where a log is sparse, a wider one would smooth a stall away.
const widest_average = 0.025

// Averages up to `count` neighbors, so that a long log's scatter isn't taken for a rise. An average
// is put at the last of its flows.
fn moving_average(readings: [Point], count: Int) -> List<Point> {
  pressures = average_repeats(readings)
  width = widest_average * (readings[readings.size - 1].flow - readings[0].flow)
  var averages = List<Point>(), total = 0.0, end = 0
  for start, first in readings {
    old_end = end
    while end < min(start + count, readings.size) and readings[end].flow <= first.flow + width {
      total += pressures[end]
      end += 1
    }

    // With no new reading, it would only be a noisier part of the average before it.
    if end > old_end {
      averages.push(Point { ..readings[end - 1], pressure: total / F64(end - start) })
    }

    total -= pressures[start]
  }

  averages
}

// Returns, for each of the sorted readings, the average pressure of all those at its flow.
// Otherwise the sorting alone would turn their scatter into a rise.
fn average_repeats(readings: [Point]) -> List<F64> {
  var pressures = List<F64>()
  for group in readings.chunks_by(reading => reading.flow) {
    var total = 0.0
    for reading in group { total += reading.pressure }
    pressures.grow_by(group.size, total / F64(group.size))
  }

  pressures
}

// Returns the top of the last stall that's in the readings.
fn find_stall(fit: Fit, points: [Point]) -> F64? {
  // With a poor fit, repeats that disagree may be a stall's surging, so they aren't averaged away.
  evidence: Evidence = if fit.misfit.is_poor_in_pressure() { :readings } else { :settings }
  measured = fit.measured(evidence)
  range = measured[measured.size - 1].flow - measured[0].flow
  rule = StallRule(fit.misfit, top_pressure(measured), range, points)
  last_rise(measured, rule, tail.start(fit, evidence))
}

pub fn fit(take bench: Bench) -> Fan {
  // Ties are sorted too, so that nothing below can depend on the order of the file's rows.
  bench.readings.sort_by(reading => (reading.flow, reading.pressure, reading.power))
  whole = Fit(bench.readings)
  points = ending.end_curve(whole)
  measured_stall = find_stall(whole, points)
  (lowest_flow, highest_flow, misfit) = (whole.lowest_flow, whole.highest_flow, whole.misfit)
  Fan { bench, lowest_flow, highest_flow, points, misfit, measured_stall }
}

// The flows of the first and the last setting that were measured, scaled to this speed.
pub spec fn Fan.measured_range(self, rpm: Rpm) -> (F64, F64) {
  scale = F64(rpm) / @bench.rpm
  (@lowest_flow * scale, @highest_flow * scale)
}

pub spec fn Fan.was_measured(self, rpm: Rpm, flow: F64) -> Bool {
  @measured_range(rpm).0 <= flow <= @measured_range(rpm).1
}

pub fn Fan.at(self, rpm: Rpm) -> Curve {
  spec scale = F64(rpm) / @bench.rpm
  claim never panics

  // The curve never extends beyond the scaled range of the measurements.
  claim every point in result.points { @was_measured(rpm, point.flow) }

  // Its points are the fitted ones, moved by the fan laws, and every fitted pressure is there.
  claim every point in result.points {
    any fitted in @points { obeys_fan_laws(point, fitted, scale) }
  }

  claim every fitted in @points { has_pressure(result.points, fitted.pressure * scale * scale) }

  // A stall that was found in the readings is unstable too. If there's none, only the rises are.
  claim if @measured_stall is some(top) {
    every point in result.points {
      if point.flow <= top * scale {
        result.stall_flow is some(stall_flow) and point.flow <= stall_flow
      }
    }
  }

  claim if @measured_stall is none and result.stall_flow is some(stall_flow) {
    any i in 1..result.points.size {
      is_rise(result.points, i) and identical(result.points[i].flow, stall_flow)
    }
  }

  ratio = F64(rpm) / @bench.rpm
  prove every fitted in @points { @was_measured(rpm, fitted.flow * ratio) } by {
    scaling_keeps_order(@lowest_flow, fitted.flow, ratio)
    scaling_keeps_order(fitted.flow, @highest_flow, ratio)
  }

  Curve(without_level_steps(scale_all(@points, ratio)), @measured_stall.map(flow => flow * ratio))
}

proof fn scaling_keeps_order(low: F64, high: F64, ratio: F64) {
  require low <= high, 1e-7 <= ratio <= 1e7
  claim low * ratio <= high * ratio
}
