// Refuses a fitted curve that no real fan could have.
import ./bench { BadReadings }
import ./fitting { Fit }
import ./point { Point, top_pressure }
import ./tail

// `points` is the fit, cut short only where it reaches zero pressure or levels out in its tail.
pub fn check(points: [Point], fit: Fit) {
  claim if succeeds { points.size > 0 }

  if not pressure_changes(points) {
    are_settings_sound = fit.settings[0].pressure > 0.0 and pressure_changes(fit.settings)
    culprit = if are_settings_sound { "fitted pressure" } else { "pressure" }
    fail BadReadings {
      message: "the {culprit} has to start above zero, and change with the airflow",
    }
  }

  // A curve that ends in its tail leaves out no setting over the limit, so this one reached zero.
  (last_flow, limit) = (points[points.size - 1].flow, tail.pressure_limit(points))
  if fit.settings.any(setting => setting.flow > last_flow and setting.pressure > limit) {
    fail BadReadings { message: "the fit reaches zero pressure before the readings do" }
  }

  if not points.all(point => point.power > 0.0 and point.efficiency() <= 100.0) {
    fail BadReadings {
      message: "the fit would be over 100% efficient between readings, so check them or add more",
    }
  }
}

fn pressure_changes(points: [Point]) -> Bool {
  top = top_pressure(points)
  points.any(point => point.pressure < 0.999 * top)
}
