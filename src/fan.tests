import random
import ./fitting { segments }
import ./point { between }
import ./sample_rows { Log, fit_evenly, fit_log, fit_rows, stable_from, stepped_rows }
import ./samples { Model, Speed, bench_rpm, true_power }
import ./spline { Sample }

test "a curve at any speed is the true one, moved by the fan laws" (model: Model, rpm: Speed) {
  ratio = F64(rpm) / F64(bench_rpm)
  points = model.fan().at(rpm).points
  expect points[0].flow.is_near(model.lowest_flow * ratio, 1e-6)
  expect points[points.size - 1].flow.is_near(model.highest_flow * ratio, 1e-6)
  for point in points {
    expect (point.pressure / ratio.powi(2)).is_near(model.true_pressure(point.flow / ratio), 0.01)
    expect (point.power / ratio.powi(3)).is_near(true_power(point.flow / ratio), 0.01)
  }
}

test "the unstable stretch ends at the last peak of pressure" {
  expect Model.falling.fan().at(2000).stall_flow is none
  expect Model.hump.fan().at(2000).stall_flow is some(flow) and flow.is_near(2000.0, 15.0)
  expect Model.dip.fan().at(2000).stall_flow is some(flow) and flow.is_near(4000.0, 15.0)
  expect Model.rising.fan().at(2000).stall_flow == 1600.0
}

test "shuffling the readings changes nothing about a fan" (seed: u8) {
  var rows = stepped_rows(seed, each(2, 3, 9), scatter: each(1.0, 7.0))
  before = fit_rows(rows)
  var rng = random.new(Int(seed))
  rng.shuffle(edit rows)
  expect fit_rows(rows) == before
}

test "any readings are refused, or give a curve inside their range" (rows: List<(u8, u8, u8)>) {
  if rows.is_empty() { return }
  fitted = fit_rows(rows.map(row => (F64(row.0), F64(row.1), F64(row.2) + 1.0))) catch _ { return }
  for point in fitted.at(2000).points {
    expect rows.any(row => 2.0 * F64(row.0) <= point.flow)
    expect rows.any(row => 2.0 * F64(row.0) >= point.flow)
    expect -1e-9 <= point.efficiency() <= 100.0
  }
}

test "the same rows twice give the curve that they give once" {
  pressures = [503.0, 481.0, 482.0, 459.0, 458.0, 428.0, 400.0, 346.0, 294.0, 220.0, 131.0, 31.0]
  rows = List.filled_by(pressures.size, i => (500.0 * F64(i), pressures[i], 900.0))
  (once, twice) = (fit_rows(rows), fit_rows(rows + rows))
  expect twice.at(1000).stall_flow is none
  expect twice.points == once.points and twice.misfit == once.misfit
}

fn fit_averages(log: Log) -> Fan {
  fit_rows(log.map(rows => {
    var flow = 0.0, pressure = 0.0, power = 0.0
    for row in rows {
      flow += row.0 / F64(rows.size)
      pressure += row.1 / F64(rows.size)
      power += row.2 / F64(rows.size)
    }

    (flow, pressure, power)
  }))
}

// Returns the flow at which the fan's curve last falls through a duct's.
fn last_crossing(fan: Fan, duct_flow: F64, duct_pressure: F64) -> F64 {
  excesses = fan.points.map(point => {
    point.pressure - duct_pressure * (point.flow / duct_flow).powi(2)
  })

  i = excesses.find_last_where(excess => excess > 0.0) else panic("the fan starts above the duct")
  between(fan.points[i].flow, fan.points[i + 1].flow, excesses[i] / (excesses[i] - excesses[i + 1]))
}

test "a log with any number of repeats gets nearly what its averages get" {
  (model, (fewest, most)) =
    (each(Model.falling, Model.hump, Model.dip, Model.weak), each((2, 3), (10, 10), (1, 200)))
  var rng = random.new(most)
  range = model.highest_flow - model.lowest_flow
  for _ in 0..50 {
    // The airflow has a scatter of 0.2%, or wanders by up to 5 m³/h. The pressure's scatter is
    // 0.1%.
    (count, wanders) = (rng.between(5, 12), rng.chance(0.3))
    log = List.filled_by(count, i => {
      flow = model.lowest_flow + range * F64(i) / F64(count - 1)
      List.filled_by(rng.between(fewest, most), _ => {
        error = if wanders { F64(rng.between(-5, 5)) } else { 0.002 * flow * rng.normal() }
        pressure = model.true_pressure(flow) * (1.0 + 0.001 * rng.normal())
        (max(flow + error, 0.0), pressure, 2.0 * true_power(flow))
      })
    })

    (logged, averaged) = (fit_log(log), fit_averages(log))
    expect stable_from(logged).is_near(stable_from(averaged), 0.05 * range)

    flow = model.lowest_flow + 0.8 * range
    crossing = last_crossing(averaged, flow, model.true_pressure(flow))
    expect last_crossing(logged, flow, model.true_pressure(flow)).is_near(crossing, 0.005 * flow)
  }
}

test "with a good fit, repeats neither invent a stall nor hide one that their averages show" {
  (count, most) = (each(13, 25, 60), each(2, 12))
  var rng = random.new(count * most), stalls = 0, others = 0
  for _ in 0..200 {
    // `run` settings are below a gentle curve, and the next are as far above it. Repeats come in
    // pairs, on either side of their average.
    (foot, depth, scatter) = (rng.between(1, count / 2), 11.0 * rng.float(), rng.below(11))
    run = 1 + count / 30
    log = List.filled_by(count, i => {
      x = F64(i) / F64(count - 1)
      step = if 0 <= i - foot < run {
        -depth
      } else if run <= i - foot < 2 * run {
        depth
      } else {
        0.0
      }

      (flow, pressure) = (500.0 + 3500.0 * x, 400.0 - 15.0 * x - 25.0 * x * x + step)
      List
        .filled_by(
          rng.between(1, most),
          _ => (5.0 * rng.float(), F64(rng.between(-scatter, scatter))),
        )
        .flat_map(((wander, error)) => {
          [(flow - wander, pressure - error, 900.0), (flow + wander, pressure + error, 900.0)]
        })
    })

    logged = fit_log(log)
    if logged.misfit.pressure > 3.0 { continue }
    averaged = fit_averages(log)
    expect stable_from(logged).is_near(stable_from(averaged), 0.005 * 3500.0)
    if averaged.at(1000).stall_flow is none { others += 1 } else { stalls += 1 }
  }

  expect stalls > 3 and others > 10
}

test "every repeat is kept, and counts toward how well the fit matches" {
  // The averages are on a straight line, and one setting's repeats are 2% and 5% away from it.
  setting = each(0..5)
  log = List.filled_by(5, i => {
    [-1.0, 0.0, 1.0].map(side => {
      error = if i == setting { side } else { 0.0 }
      (1000.0 * F64(i), 400.0 - 80.0 * F64(i) + 8.0 * error, 900.0 + 45.0 * error)
    })
  })

  fitted = fit_log(log)
  expect fitted.bench.readings.size == 15
  expect fitted.misfit.pressure.is_near(if setting == 0 { 800.0 / 408.0 } else { 2.0 }, 1e-4)
  expect fitted.misfit.power.is_near(4500.0 / 945.0, 1e-4)
}

test "a sweep with no repeats is fitted reading by reading, however fine it is" {
  (steps, jitter) = each((7, 20), (60, 15), (100, 5), (200, 0), (200, 4), (333, 3), (1000, 1))
  var rng = random.new(steps)
  rows = List.filled_by(steps + 1, i => {
    flow = F64(3990 * i / steps + if 0 < i < steps { rng.between(-jitter, jitter) } else { 0 })
    (flow, Model.falling.true_pressure(0.7 * flow) + rng.normal(), 900.0)
  })

  curve = spline.fit(rows.map(row => Sample { x: row.0 / 3990.0, y: row.1 }))
  expect fit_rows(rows).points.map(point => point.pressure)
    == List.filled_by(segments + 1, i => curve.at(F64(i) / F64(segments)))
}

test "a peak that only the fit shows is still a stall" {
  fitted = fit_evenly([400.0, 396.0, 392.0, 388.0, 384.0, 380.0, 300.0, 200.0, 100.0, 0.0])
  expect fitted.at(1000).stall_flow is some(flow) and flow.is_near(4200.0, 50.0)
}
