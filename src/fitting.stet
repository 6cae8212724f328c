// Fits pressure and power to a bench's readings, and says how well they match.
import ./bench { BadReadings }
import ./point { Point, between, is_in_order }
import ./repeats
import ./spline { Sample }

// The fit is kept as this many straight segments, which are both drawn and solved. So a crossing
// is exactly where the chart shows it.
pub const segments = 240

// How far each fit is from its worst reading, in percent of the largest reading.
pub data Misfit { pressure: F64, power: F64 }

fn is_poor_match(percent: F64) -> Bool { percent > 3.0 }

// A poor fit of either quantity gets a warning.
pub fn Misfit.is_poor(self) -> Bool { is_poor_match(max(@pressure, @power)) }

// Only the pressure's fit bears on where the fan stalls.
pub fn Misfit.is_poor_in_pressure(self) -> Bool { is_poor_match(@pressure) }

// `settings` has the average of the `readings` at each throttle setting, and is what's fitted.
// `points` is the whole fit, from the first setting to the last, before the curve is ended
// anywhere. All three are in order of airflow.
pub type Fit {
  pub readonly readings: [Point],
  pub readonly settings: List<Point>,
  pub readonly lowest_flow: F64,
  pub readonly highest_flow: F64,
  pub readonly points: List<Point>,
  pub readonly misfit: Misfit,
}
  // The fit stays between two flows that were really measured.
  claim @readings.any(reading => reading.flow <= @lowest_flow)
  claim @readings.any(reading => reading.flow >= @highest_flow)
  claim every point in @points { @lowest_flow <= point.flow <= @highest_flow }
  claim is_in_order(@points)

// The readings have to be in order of airflow.
pub fn Fit.new(readings: [Point]) -> Fit {
  settings = repeats.average_each(readings)
  (low, high) = (settings[0].flow, settings[settings.size - 1].flow)
  (pressures, powers) = as_samples(settings, low, high)
  if not (low < high and high - low >= 0.01 * high and spline.can_fit(pressures)) {
    fail BadReadings { message: "a fit needs readings at three clearly different airflows" }
  }

  (pressure, power) = (fit_samples(pressures), fit_samples(powers))
  points = trace_fit(low, high, pressure, power)
  (all_pressures, all_powers) = as_samples(readings, low, high)
  misfit = Misfit {
    pressure: worst_miss(pressure, all_pressures),
    power: worst_miss(power, all_powers),
  }

  Fit { readings, settings, lowest_flow: low, highest_flow: high, points, misfit }
}

// What was measured: either every reading, or the average of each throttle setting.
pub type Evidence = readings | settings

pub fn Fit.measured(self, evidence: Evidence) -> [Point] {
  match evidence {
    :readings => @readings
    :settings => @settings
  }
}

// Returns the pressures and the powers, with an x of 0 at the flow `low` and 1 at `high`. Those are
// the averages of the first and the last setting, so a repeat at either end may be just outside.
fn as_samples(points: [Point], low: F64, high: F64) -> (List<Sample>, List<Sample>) {
  (
    points.map(point => Sample { x: (point.flow - low) / (high - low), y: point.pressure }),
    points.map(point => Sample { x: (point.flow - low) / (high - low), y: point.power }),
  )
}

// A fit is refused if it swings by more than this share of the largest reading.
const most_swing = 0.2

fn fit_samples(samples: [Sample]) -> spline.Spline {
  fitted = spline.fit(samples)
  if fitted.swing(samples) > most_swing * spline.largest(samples) {
    fail BadReadings { message: "the fit swings far from the readings, so add more in the gaps" }
  }

  fitted
}

fn trace_fit(low: F64, high: F64, pressure: spline.Spline, power: spline.Spline) -> List<Point> {
  claim if low <= high {
    is_in_order(result) and every point in result { low <= point.flow <= high }
  }

  points = List.filled_by(segments + 1, i => {
    x = F64(i) / F64(segments)
    Point { flow: between(low, high, x), pressure: pressure.at(x), power: power.at(x) }
  })

  prove every j in 0..=segments {
    every i in 0..=j {
      if low <= high { points[i].flow <= points[j].flow }
    }
  } by {
    point.further_is_no_less(low, high, F64(i) / F64(segments), F64(j) / F64(segments))
  }

  points
}

fn worst_miss(fitted: spline.Spline, samples: [Sample]) -> F64 {
  var worst = 0.0
  for sample in samples { worst = max(worst, (fitted.at(sample.x) - sample.y).abs()) }
  100.0 * worst / spline.largest(samples)
}
