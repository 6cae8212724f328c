// Averages the readings that repeat one throttle setting. A fit would take their agreement for
// proof that there's no scatter, and bend to pass through each of them.
import ./point { Point, rounding_margin }

// These are shares of the highest airflow. A reading repeats the one before it if the gap between
// them is under `repeat_gap`.
const repeat_gap = 0.005

// A fine sweep has such gaps too. It's a stretch over `sweep_width` wide whose gaps are all under
// `sweep_gap`, and only equal airflows in it are repeats.
const sweep_gap = 0.01
const sweep_width = 0.025

// The flow is no lower than one of the readings', and no higher than one.
spec fn is_among(flow: F64, readings: [Point]) -> Bool {
  flow.is_nan()
    or (readings.any(reading => reading.flow <= flow)
      and readings.any(reading => reading.flow >= flow))
}

// Splits the sorted readings at each gap in airflow that isn't under `gap`.
fn split_at(readings: [Point], gap: F64) -> List<[Point]> {
  claim every run in result {
    every point in run {
      any reading in readings { identical(point, reading) }
    }
  }

  // The margin keeps a gap that's just at the limit from going under it by rounding.
  limit = (1.0 - rounding_margin) * gap
  var runs = List<[Point]>(), start = 0
  for end in 1..=readings.size {
    if end < readings.size and readings[end].flow - readings[end - 1].flow < limit { continue }

    runs.push(readings[start..end])
    start = end
  }

  runs
}

// It adds up differences from the first reading, so that copies of one average to just that.
fn average(repeats: [Point]) -> Point {
  claim is_among(result.flow, repeats)

  (first, last, count) = (repeats[0], repeats[repeats.size - 1], F64(repeats.size))
  var flow = 0.0, pressure = 0.0, power = 0.0
  for reading in repeats {
    flow += (reading.flow - first.flow) / count
    pressure += (reading.pressure - first.pressure) / count
    power += (reading.power - first.power) / count
  }

  Point {
    flow: min(max(first.flow + flow, first.flow), last.flow),  // Rounding can't take it outside.
    pressure: first.pressure + pressure,
    power: first.power + power,
  }
}

// Returns the average at each setting, given all the readings in order of airflow.
pub fn average_each(readings: [Point]) -> List<Point> {
  claim every setting in result { is_among(setting.flow, readings) }

  highest = readings[readings.size - 1].flow
  var settings = List<Point>()
  for stretch in split_at(readings, sweep_gap * highest) {
    if stretch[stretch.size - 1].flow - stretch[0].flow > sweep_width * highest {
      for repeats in stretch.chunks_by(reading => reading.flow) { settings.push(average(repeats)) }
    } else {
      for repeats in split_at(stretch, repeat_gap * highest) { settings.push(average(repeats)) }
    }
  }

  settings
}
