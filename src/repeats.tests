import random
import ./fan { Fan }
import ./fitting { segments }
import ./point { between }
import ./sample_rows { Log, fit_log, fit_rows, stable_from }
import ./samples { Model, true_power }
import ./spline { Sample }

fn averaged_flows(flows: [F64]) -> List<F64> {
  average_each(flows.map(flow => Point { flow, pressure: 1.0, power: 1.0 }))
    .map(point => point.flow)
}

test "readings are one setting if each is under 0.5% of the highest airflow from the next" {
  expect averaged_flows([0.0, 19.0, 1000.0, 1020.0, 3964.0, 3982.0, 4000.0])
    == [9.5, 1000.0, 1020.0, 3982.0]
}

test "a stretch of over 2.5% with no gap of 1% is a sweep, where only equal airflows are repeats" {
  expect averaged_flows([0.0, 10.0, 40.0, 70.0, 100.0, 4000.0]) == [5.0, 40.0, 70.0, 100.0, 4000.0]
  expect averaged_flows([0.0, 10.0, 40.0, 40.0, 70.0, 101.0, 4000.0])
    == [0.0, 10.0, 40.0, 70.0, 101.0, 4000.0]
  expect averaged_flows([0.0, 10.0, 50.0, 80.0, 101.0, 4000.0]) == [5.0, 50.0, 80.0, 101.0, 4000.0]
}

test "a sweep with no repeats is fitted reading by reading, however fine it is" {
  (steps, jitter) = each((7, 20), (60, 15), (100, 5), (200, 0), (200, 4), (333, 3), (1000, 1))
  var rng = random.new(steps)
  rows = List.filled_by(steps + 1, i => {
    flow = F64(3990 * i / steps + if 0 < i < steps { rng.between(-jitter, jitter) } else { 0 })
    (flow, Model.falling.true_pressure(0.7 * flow) + rng.normal(), 900.0)
  })

  curve = spline.fit(rows.map(row => Sample { x: row.0 / 3990.0, y: row.1 }))
  expect fit_rows(rows).points.map(point => point.pressure)
    == List.filled_by(segments + 1, i => curve.at(F64(i) / F64(segments)))
}

test "the same rows twice give the curve that they give once" {
  pressures = [503.0, 481.0, 482.0, 459.0, 458.0, 428.0, 400.0, 346.0, 294.0, 220.0, 131.0, 31.0]
  rows = List.filled_by(pressures.size, i => (500.0 * F64(i), pressures[i], 900.0))
  (once, twice) = (fit_rows(rows), fit_rows(rows + rows))
  expect twice.at(1000).stall_flow is none
  expect twice.points == once.points and twice.misfit == once.misfit
}

test "every repeat is kept, and counts toward how well the fit matches" {
  // The averages are on a straight line, and one setting's repeats are 2% and 5% away from it.
  setting = each(0..5)
  log = List.filled_by(5, i => {
    [-1.0, 0.0, 1.0].map(side => {
      error = if i == setting { side } else { 0.0 }
      (1000.0 * F64(i), 400.0 - 80.0 * F64(i) + 8.0 * error, 900.0 + 45.0 * error)
    })
  })

  fitted = fit_log(log)
  expect fitted.bench.readings.size == 15
  expect fitted.misfit.pressure.is_near(if setting == 0 { 800.0 / 408.0 } else { 2.0 }, 1e-4)
  expect fitted.misfit.power.is_near(4500.0 / 945.0, 1e-4)
}

fn fit_averages(log: Log) -> Fan {
  fit_rows(log.map(rows => {
    var flow = 0.0, pressure = 0.0, power = 0.0
    for row in rows {
      flow += row.0 / F64(rows.size)
      pressure += row.1 / F64(rows.size)
      power += row.2 / F64(rows.size)
    }

    (flow, pressure, power)
  }))
}

// Returns the flow at which the fan's curve last falls through a duct's.
fn last_crossing(fan: Fan, duct_flow: F64, duct_pressure: F64) -> F64 {
  excesses = fan.points.map(point => {
    point.pressure - duct_pressure * (point.flow / duct_flow).powi(2)
  })

  i = excesses.find_last_where(excess => excess > 0.0) else panic("the fan starts above the duct")
  between(fan.points[i].flow, fan.points[i + 1].flow, excesses[i] / (excesses[i] - excesses[i + 1]))
}

test "a log with any number of repeats gets nearly what its averages get" {
  (model, (fewest, most)) =
    (each(Model.falling, Model.hump, Model.dip, Model.weak), each((2, 3), (10, 10), (1, 200)))
  var rng = random.new(most)
  range = model.highest_flow - model.lowest_flow
  for _ in 0..50 {
    // The airflow has a scatter of 0.2%, or wanders by up to 5 m³/h. The pressure's scatter is
    // 0.1%.
    (count, wanders) = (rng.between(5, 12), rng.chance(0.3))
    log = List.filled_by(count, i => {
      flow = model.lowest_flow + range * F64(i) / F64(count - 1)
      List.filled_by(rng.between(fewest, most), _ => {
        error = if wanders { F64(rng.between(-5, 5)) } else { 0.002 * flow * rng.normal() }
        pressure = model.true_pressure(flow) * (1.0 + 0.001 * rng.normal())
        (max(flow + error, 0.0), pressure, 2.0 * true_power(flow))
      })
    })

    (logged, averaged) = (fit_log(log), fit_averages(log))
    expect stable_from(logged).is_near(stable_from(averaged), 0.05 * range)

    flow = model.lowest_flow + 0.8 * range
    crossing = last_crossing(averaged, flow, model.true_pressure(flow))
    expect last_crossing(logged, flow, model.true_pressure(flow)).is_near(crossing, 0.005 * flow)
  }
}

test "with a good fit, repeats neither invent a stall nor hide one that their averages show" {
  (count, most) = (each(13, 25, 60), each(2, 12))
  var rng = random.new(count * most), stalls = 0, others = 0
  for _ in 0..200 {
    // `run` settings are below a gentle curve, and the next are as far above it. Repeats come in
    // pairs, on either side of their average.
    (foot, depth, scatter) = (rng.between(1, count / 2), 11.0 * rng.float(), rng.below(11))
    run = 1 + count / 30
    log = List.filled_by(count, i => {
      x = F64(i) / F64(count - 1)
      step = if 0 <= i - foot < run {
        -depth
      } else if run <= i - foot < 2 * run {
        depth
      } else {
        0.0
      }

      (flow, pressure) = (500.0 + 3500.0 * x, 400.0 - 15.0 * x - 25.0 * x * x + step)
      List
        .filled_by(
          rng.between(1, most),
          _ => (5.0 * rng.float(), F64(rng.between(-scatter, scatter))),
        )
        .flat_map(((wander, error)) => {
          [(flow - wander, pressure - error, 900.0), (flow + wander, pressure + error, 900.0)]
        })
    })

    logged = fit_log(log)
    if logged.misfit.pressure > 3.0 { continue }
    averaged = fit_averages(log)
    expect stable_from(logged).is_near(stable_from(averaged), 0.005 * 3500.0)
    if averaged.at(1000).stall_flow is none { others += 1 } else { stalls += 1 }
  }

  expect stalls > 3 and others > 10
}
