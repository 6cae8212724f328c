import random
import ./sample_rows { fit_pairs, fit_rows }

test "a fan that falls smoothly is accepted, and is stable from its first reading to its last" {
  var rng = random.new(1)
  for _ in 0..500 {
    (count, first, step) = (rng.between(3, 12), rng.below(20_000), rng.between(1000, 9000))
    (top, drop, bow) = (200.0 + 600.0 * rng.float(), 0.3 + 0.6 * rng.float(), 0.7 * rng.float())
    pairs = List.filled_by(count, i => {
      x = F64(i) / F64(count - 1)
      (F64(first + i * step) / 10.0, top * (1.0 - drop * x * (1.0 - bow + bow * x)))
    })

    curve = fit_rows(pairs.map(((flow, pressure)) => (flow, pressure, 9000.0))).at(1000)
    expect curve.stall_flow is none
    expect curve.points[0].flow == pairs[0].0
    expect curve.points[curve.points.size - 1].flow == pairs[count - 1].0
  }
}

test "readings may come in any order, and be repeated" {
  rows = [(20.0, 0.0, 9.0), (0.0, 40.0, 9.0), (10.0, 30.0, 9.0), (10.0, 30.0, 9.0)]
  expect fit_rows(rows).points[60].pressure.is_near(37.5, 1e-3)
}

test "close readings that disagree don't throw the curve about" {
  cases: List<List<(F64, F64)>> = [
    [(0.0, 400.0), (1000.0, 380.0), (1020.0, 350.0), (2000.0, 280.0), (3000.0, 100.0)],
    [(0.0, 400.0), (1500.0, 320.0), (1550.0, 330.0), (1600.0, 300.0), (3000.0, 50.0)],
  ]

  for pairs in cases {
    points = fit_pairs(pairs).points
    expect points[points.size - 1].flow == 3000.0
    expect points.all(point => 40.0 < point.pressure < 440.0)
  }
}

test "a stall that shows in only a few readings isn't smoothed away as noise" {
  (count, depth) = (each(7, 8, 10, 12), each(70.0, 120.0))
  rows = List.filled_by(count, i => {
    x = F64(i) / F64(count - 1)
    dip = depth * (-((x - 0.3) / 0.12).powi(2)).exp()
    (1000.0 * x, 400.0 - 100.0 * x - 290.0 * x * x - dip, 300.0)
  })

  // The true peak is at 439 or 471 m³/h.
  expect fit_rows(rows).at(1000).stall_flow is some(flow) and 400.0 < flow < 550.0
}
