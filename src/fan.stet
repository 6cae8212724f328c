// A fan as its bench readings show it, and its curve at any speed.
import ./bench { Bench }
import ./curve { Curve, has_pressure, is_rise, obeys_fan_laws, scale_all, without_level_steps }
import ./ending
import ./fitting { Fit, Misfit }
import ./point { Point, Rpm, is_in_order }
import ./stall

// `points` are at the bench's speed. The lowest and highest flows are those of a throttle setting,
// whose repeats count as their average.
pub type Fan {
  pub readonly bench: Bench,
  pub readonly lowest_flow: F64,
  pub readonly highest_flow: F64,
  pub readonly points: List<Point>,
  pub readonly misfit: Misfit,
  // The flow at the top of the last stall in the readings, which the fit may smooth away.
  pub readonly measured_stall: F64?,
}
  // The fit stays between two flows that were really measured.
  claim @bench.readings.any(reading => reading.flow <= @lowest_flow)
  claim @bench.readings.any(reading => reading.flow >= @highest_flow)
  claim every point in @points { @lowest_flow <= point.flow <= @highest_flow }
  claim @points.size > 0 and is_in_order(@points)

// Fits the readings, ends the curve, and seeks a stall that the curve may not show.
pub fn fit(take bench: Bench) -> Fan {
  // Ties in airflow are sorted too, so that nothing below can depend on the order of the file's
  // rows.
  bench.readings.sort_by(reading => (reading.flow, reading.pressure, reading.power))
  whole = Fit(bench.readings)
  points = ending.end_curve(whole)
  measured_stall = stall.last_measured(whole, points)
  (lowest_flow, highest_flow, misfit) = (whole.lowest_flow, whole.highest_flow, whole.misfit)
  Fan { bench, lowest_flow, highest_flow, points, misfit, measured_stall }
}

// The flows of the first and the last setting that were measured, scaled to this speed.
pub spec fn Fan.measured_range(self, rpm: Rpm) -> (F64, F64) {
  scale = F64(rpm) / @bench.rpm
  (@lowest_flow * scale, @highest_flow * scale)
}

pub spec fn Fan.was_measured(self, rpm: Rpm, flow: F64) -> Bool {
  @measured_range(rpm).0 <= flow <= @measured_range(rpm).1
}

pub fn Fan.at(self, rpm: Rpm) -> Curve {
  spec scale = F64(rpm) / @bench.rpm
  claim never panics

  // The curve never extends beyond the scaled range of the measurements.
  claim every point in result.points { @was_measured(rpm, point.flow) }

  // Its points are the fitted ones, moved by the fan laws, and every fitted pressure is there.
  claim every point in result.points {
    any fitted in @points { obeys_fan_laws(point, fitted, scale) }
  }

  claim every fitted in @points { has_pressure(result.points, fitted.pressure * scale * scale) }

  // A stall that was found in the readings is unstable too. If there's none, only the rises are.
  claim if @measured_stall is some(top) {
    every point in result.points {
      if point.flow <= top * scale {
        result.stall_flow is some(stall_flow) and point.flow <= stall_flow
      }
    }
  }

  claim if @measured_stall is none and result.stall_flow is some(stall_flow) {
    any i in 1..result.points.size {
      is_rise(result.points, i) and identical(result.points[i].flow, stall_flow)
    }
  }

  ratio = F64(rpm) / @bench.rpm
  prove every fitted in @points { @was_measured(rpm, fitted.flow * ratio) } by {
    scaling_keeps_order(@lowest_flow, fitted.flow, ratio)
    scaling_keeps_order(fitted.flow, @highest_flow, ratio)
  }

  Curve(without_level_steps(scale_all(@points, ratio)), @measured_stall.map(flow => flow * ratio))
}

proof fn scaling_keeps_order(low: F64, high: F64, ratio: F64) {
  require low <= high, 1e-7 <= ratio <= 1e7
  claim low * ratio <= high * ratio
}
