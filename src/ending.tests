import random
import ./fitting { segments }
import ./sample_rows { fit_evenly, fit_log, fit_rows, spline_of, stable_from }

test "a curve ends where its pressure reaches zero" {
  rows = [
    (0.0, 40.0, 9.0),
    (10.0, 31.0, 9.0),
    (20.0, 16.0, 9.0),
    (29.0, 0.0, 9.0),
    (30.0, 0.0, 9.0),
  ]
  fitted = fit_rows(rows)
  expect fitted.points.last() is some(last)
    and last.flow < 30.0
    and last.pressure.is_near(0.0, 1e-9)
}

test "a curve ends in the first of its tail's valleys" {
  points = fit_evenly([400.0, 260.0, 150.0, 70.0, 24.0, 8.0, 16.0, 12.0, 2.0, 14.0]).points
  expect 4000.0 < points[points.size - 1].flow < 6000.0
}

// Draws readings that fall steadily, and then bend and fall gently or not at all, above the tail.
fn flattening_pressures(edit rng: random.Rng) -> List<F64> {
  (steep, gentle) = (rng.between(2, 7), rng.between(1, 3))
  (drop, slope) = (F64(rng.between(150, 340)), F64(rng.below(9)))
  List.filled_by(steep + gentle + 1, i => {
    (400.0 - drop * F64(min(i, steep)) / F64(steep) - slope * F64(max(i - steep, 0))).round()
  })
}

// Returns the fit of evenly spaced readings, before its curve is ended anywhere.
fn whole_fit(pressures: [F64]) -> List<F64> {
  curve = spline_of(pressures)
  List.filled_by(segments + 1, i => curve.at(F64(i) / F64(segments)))
}

test "readings that never rise always leave a stable range, however they're repeated" {
  repeats = each(1, 3, 7)
  var rng = random.new(repeats)
  for _ in 0..300 {
    // Each setting's repeats go up with the airflow, and have the drawn pressure as their average.
    pressures = flattening_pressures(edit rng)
    fitted = fit_log(List.filled_by(pressures.size, i => {
      spread = 0.3 * rng.float()
      List.filled_by(repeats, k => {
        (1000.0 * F64(i) + F64(k), pressures[i] + 0.1 + spread * F64(k - repeats / 2), 900.0)
      })
    }))

    expect stable_from(fitted) < fitted.points[fitted.points.size - 1].flow
  }
}

test "a curve ends at the foot of its last rise only if the readings don't rise from there on" {
  set_time_limit(120s)
  var rng = random.new(1), ended = 0, stalled = 0, others = 0
  for _ in 0..2000 {
    // One of the readings is sometimes put just above the one before it.
    var pressures = flattening_pressures(edit rng)
    raised = rng.between(1, pressures.size - 1)
    if rng.chance(0.5) { pressures[raised] = pressures[raised - 1] + 0.1 }

    whole = whole_fit(pressures)
    var foot = segments
    while whole[foot - 1] < whole[foot] { foot -= 1 }
    reading_at_foot = foot * (pressures.size - 1) / segments
    is_real = any i in reading_at_foot + 1..pressures.size { pressures[i] > pressures[i - 1] }

    fitted = fit_evenly(pressures)
    expect fitted.points.map(point => point.pressure)
      == if is_real { whole } else { whole[..=foot] }
    if is_real { expect stable_from(fitted) == fitted.highest_flow }
    if is_real { stalled += 1 } else if foot < segments { ended += 1 } else { others += 1 }
  }

  expect ended > 100 and stalled > 100 and others > 100
}
