import random
import ./sample_rows { fit_evenly, fit_rows, stepped_rows }
import ./samples { Model, Speed, bench_rpm, true_power }

test "a curve at any speed is the true one, moved by the fan laws" (model: Model, rpm: Speed) {
  ratio = F64(rpm) / F64(bench_rpm)
  points = model.fan().at(rpm).points
  expect points[0].flow.is_near(model.lowest_flow * ratio, 1e-6)
  expect points[points.size - 1].flow.is_near(model.highest_flow * ratio, 1e-6)
  for point in points {
    expect (point.pressure / ratio.powi(2)).is_near(model.true_pressure(point.flow / ratio), 0.01)
    expect (point.power / ratio.powi(3)).is_near(true_power(point.flow / ratio), 0.01)
  }
}

test "the unstable stretch ends at the last peak of pressure" {
  expect Model.falling.fan().at(2000).stall_flow is none
  expect Model.hump.fan().at(2000).stall_flow is some(flow) and flow.is_near(2000.0, 15.0)
  expect Model.dip.fan().at(2000).stall_flow is some(flow) and flow.is_near(4000.0, 15.0)
  expect Model.rising.fan().at(2000).stall_flow == 1600.0
}

test "shuffling the readings changes nothing about a fan" (seed: u8) {
  var rows = stepped_rows(seed, each(2, 3, 9), scatter: each(1.0, 7.0))
  before = fit_rows(rows)
  var rng = random.new(Int(seed))
  rng.shuffle(edit rows)
  expect fit_rows(rows) == before
}

test "any readings are refused, or give a curve inside their range" (rows: List<(u8, u8, u8)>) {
  if rows.is_empty() { return }
  fitted = fit_rows(rows.map(row => (F64(row.0), F64(row.1), F64(row.2) + 1.0))) catch _ { return }
  for point in fitted.at(2000).points {
    expect rows.any(row => 2.0 * F64(row.0) <= point.flow)
    expect rows.any(row => 2.0 * F64(row.0) >= point.flow)
    expect -1e-9 <= point.efficiency() <= 100.0
  }
}

test "a peak that only the fit shows is still a stall" {
  fitted = fit_evenly([400.0, 396.0, 392.0, 388.0, 384.0, 380.0, 300.0, 200.0, 100.0, 0.0])
  expect fitted.at(1000).stall_flow is some(flow) and flow.is_near(4200.0, 50.0)
}
