import random
import ./fan { Fan }
import ./sample_rows { fit_evenly, fit_pairs, fit_rows, stepped_rows }
import ./samples

// With a poor fit, any clear rise is a stall.

test "a stall that's too abrupt for the fit is still unstable" {
  stall_flow = samples.with_cliff(each(5, 8, 13, 24, 200)).at(2000).stall_flow
  expect stall_flow is some(flow) and 900.0 <= flow < 1100.0
}

test "with a poor fit, a rise of over 3% is unstable to its top, however many readings it takes" {
  var rng = random.new(1), poor_fits = 0
  for _ in 0..400 {
    // The pressure drops suddenly, and climbs back over `steps` readings.
    (count, steps, climb) = (rng.between(12, 45), rng.between(1, 4), F64(rng.between(4, 30)))
    peak = rng.between(steps + 2, count - 4)
    pressures = List.filled_by(count, i => {
      sound = 400.0 - 340.0 * (F64(i) / F64(count - 1)).powi(2)
      at_peak = 400.0 - 340.0 * (F64(peak) / F64(count - 1)).powi(2)
      if peak - steps <= i < peak { at_peak - climb * F64(peak - i) } else { sound }
    })

    fitted = fit_rows(List.filled_by(count, i => (100.0 * F64(i), pressures[i], 900.0)))
    if fitted.misfit.pressure <= 3.0 { continue }
    poor_fits += 1
    stall_flow = fitted.at(1000).stall_flow else 0.0
    expect fitted.measured_stall
      == if climb * F64(steps) > 12.0 { some(100.0 * F64(peak)) } else { none }
    if climb * F64(steps) > 12.0 { expect stall_flow >= 100.0 * F64(peak) }
  }

  expect poor_fits > 100
}

test "readings at one airflow count as a rise if any order of them would" {
  (at_1000, at_2000, stall_flow) = each(
    ([330.0], [280.0, 330.0], some(2000.0)),
    ([290.0, 340.0], [298.0, 306.0], some(2000.0)),
    ([290.0, 340.0], [294.0, 300.0], some(1000.0)),
  )
  pairs = [(0.0, 400.0), (3000.0, 220.0), (4000.0, 60.0)]
    + at_1000.map(pressure => (1000.0, pressure))
    + at_2000.map(pressure => (2000.0, pressure))
  expect fit_pairs(each(pairs, pairs.reversed())).at(1000).stall_flow == stall_flow
}

// A long log is searched in averages of neighbors.

test "an average is of close neighbors only, and is put at the last of them" {
  readings = [(0.0, 9.0), (10.0, 6.0), (20.0, 3.0), (24.0, 0.0), (500.0, 7.0), (1000.0, 1.0)].map(
    ((flow, pressure)) => Point { flow, pressure, power: 1.0 }
  )
  expect moving_average(readings, 3).map(point => (point.flow, point.pressure))
    == [(20.0, 6.0), (24.0, 3.0), (500.0, 7.0), (1000.0, 1.0)]
}

test "the scatter in a long log isn't taken for a stall" {
  var rng = random.new(each(0..5))
  fitted = fit_rows(List.filled_by(1000, i => {
    (F64(i), 400.0 - 0.3 * F64(i) + 8.0 * rng.normal(), 300.0)
  }))

  expect fitted.misfit.is_poor() and fitted.at(1000).stall_flow is none
}

test "the scatter at each airflow of a long log isn't taken for a stall, however it's sorted" {
  rows = stepped_rows(each(1, 2, 3), 100, scatter: 12.0).sorted_by(row => row.1)
  fitted = fit_rows(each(rows, rows.reversed()))
  expect fitted.misfit.is_poor() and fitted.at(1000).stall_flow is none
}

test "wherever a long log's readings are crowded, its stall is found and none is made up" {
  (jump, extra, spread) = (each(0.0, 90.0), each(100, 1000), each(0.0, 0.05, 0.3))
  var rng = random.new(extra)
  for _ in 0..10 {
    // A sweep has a reading at each 200 m³/h, and the scattered ones crowd around `crowd`.
    (cliff, crowd) = (0.05 * F64(rng.between(6, 12)) - 0.01, (1.0 - spread) * rng.float())
    places = List.filled_by(21, i => (F64(i) / 20.0, 0.0)) + List.filled_by(extra, i => {
      (crowd + spread * F64(i) / F64(extra), if i % 2 == 0 { 14.0 } else { -14.0 })
    })

    fitted = fit_rows(places.map(((x, error)) => {
      loss = if x < cliff { jump * x / cliff } else { 0.0 }
      (4000.0 * x, 400.0 - 100.0 * x - 250.0 * x * x - loss + error, 900.0)
    }))

    if jump == 0.0 {
      expect fitted.at(1000).stall_flow is none
    } else {
      expect fitted.at(1000).stall_flow is some(flow) and flow >= 4000.0 * cliff

      // The fit may have a later peak of its own, but the readings don't.
      if fitted.measured_stall is some(flow) { expect flow < 4000.0 * (cliff + 0.05) }
    }
  }
}

// With a good fit, a rise has to be wide too.

// Returns where the fit alone would end the unstable stretch.
fn fitted_peak(fan: Fan) -> F64? {
  rises = List.filled_by(fan.points.size - 1, i => (fan.points[i], fan.points[i + 1]))
  rises.last_where(((from, to)) => to.pressure > from.pressure).map(((_, to)) => to.flow)
}

// A slow model for a good fit and no tail, which tries every foot with every top.
fn top_of_small_stall(fan: Fan) -> F64? {
  // No two flows here are close, so a setting is one flow.
  readings = fan.bench.readings.chunks_by(reading => reading.flow).map(group => {
    Point { ..group[0], pressure: group.sum(reading => reading.pressure) / F64(group.size) }
  })

  seen = if readings.size < 50 {
    readings
  } else {
    moving_average(readings, 1 + readings.size / 50)
  }

  highest = readings.map(reading => reading.pressure).max() else panic("a fan has readings")
  peak = fitted_peak(fan)
  var last: F64? = none
  for foot in seen {
    if peak is some(flow) and foot.flow <= flow { continue }
    tops = seen.filter(top => {
      100.0 * (top.pressure - foot.pressure) > 3.0 * highest
        and 40.0 * (top.flow - foot.flow) > fan.highest_flow - fan.lowest_flow
    })

    if tops.sorted_by(top => (top.pressure, top.flow)).last() is some(top) {
      last = max(top.flow, last else 0.0)
    }
  }

  last
}

test "with a good fit, a fan is unstable up to its last small stall or peak, and no further" {
  (fewest, most) = each((8, 49), (50, 160))
  var rng = random.new(most), stalls = 0, others = 0
  for _ in 0..800 {
    // Flows are uneven and often repeated. The pressure steps up and down about a gentle curve.
    (hump, depth) = (F64(rng.between(-30, 60)), F64(rng.between(5, 11)))
    flows = List.filled_by(rng.between(fewest, most), _ => 50.0 * F64(rng.between(10, 90)))
    var pairs = List<(F64, F64)>(), error = 0.0
    for flow in flows.sorted() {
      if rng.chance(0.4) { error = depth * F64(rng.between(-1, 1)) }
      x = flow / 4500.0
      pairs.push((flow, (400.0 + hump * x - 100.0 * x * x + error).round()))
    }

    fitted = fit_pairs(pairs)
    if fitted.misfit.pressure > 3.0 { continue }
    expected = if top_of_small_stall(fitted) is some(top) {
      stalls += 1
      fitted.points.first_where(point => point.flow >= top)?.flow
    } else {
      others += 1
      fitted_peak(fitted)
    }

    expect fitted.at(1000).stall_flow == expected
  }

  expect stalls > 50 and others > 50
}

// The readings have to give a good fit that never rises, so any stall is found in them.
fn small_stall(pairs: [(F64, F64)]) -> F64? {
  fitted = fit_pairs(pairs)
  expect fitted.misfit.pressure <= 3.0 and fitted_peak(fitted) is none
  fitted.measured_stall
}

// A fan that falls gently from 400 Pa, and has no other reading from 1,500 to 2,500 m³/h.
fn small_stall_among(middle: [(F64, F64)]) -> F64? {
  flows = [0.0, 300.0, 600.0, 900.0, 1200.0, 1500.0, 2500.0, 2800.0, 3100.0, 3400.0, 3700.0, 4000.0]
  small_stall(flows.map(flow => (flow, 400.0 - 0.02 * flow)) + middle)
}

test "a small stall is over 3% high and over 2.5% wide, whatever the decimals round to" {
  (low, first) = (3500 + each(0..10), 19_480 + each(0..10))
  foot = (F64(first) / 10.0, F64(low) / 10.0)
  for (run, rise) in [(1000, 121), (1001, 120), (1001, 121)] {
    top = (F64(first + run) / 10.0, F64(low + rise) / 10.0)
    expect small_stall_among([foot, top]) == if run > 1000 and rise > 120 { top.0 } else { none }
  }
}

test "a small stall may climb over several readings, and ends at the highest" {
  middle = [(1700.0, 357.0), (1800.0, 362.0), (1900.0, 366.0), (2000.0, 371.0), (2050.0, 370.0)]
  expect small_stall_among(middle) == 2000.0
}

test "a narrow rise doesn't hide a wide one, from the same foot or an earlier one" {
  expect small_stall_among([(1900.0, 353.0), (1920.0, 368.0), (2050.0, 366.0)]) == 2050.0
  expect small_stall_among([(1700.0, 357.0), (1900.0, 370.0), (2200.0, 349.0), (2220.0, 363.0)])
    == 1900.0
}

test "a poor fit of the power gets a warning, but doesn't make a stall of a narrow rise" {
  // Each rise is one step, which is 2.56% of the flows with 40 readings and 2.44% with 42.
  (count, stall_flow) = each((40, some(950.625)), (42, none))
  fitted = fit_rows(List.filled_by(count, i => {
    (flow, sign) = (25.0 * F64(i), if i % 2 == 0 { 1.0 } else { -1.0 })
    (flow, 400.0 - 0.1 * flow + 9.0 * sign, 300.0 + 30.0 * sign)
  }))

  expect fitted.misfit.pressure < 3.0 and fitted.misfit.is_poor()
  expect fitted.at(1000).stall_flow == stall_flow
}

test "with a good fit, a rise is a stall only if it goes above the tail" {
  peak = each(19.5, 21.0)
  sound = List.filled_by(21, i => (200.0 * F64(i), 400.0 * (1.0 - F64(i) / 23.0).powi(2)))
  expect small_stall(sound + [(3700.0, 7.0), (3820.0, peak)])
    == if peak > 20.0 { 3820.0 } else { none }
}

test "with a good fit, a rise that starts beyond the curve's end moves nothing" {
  // The curve ends at zero pressure before 3,000 m³/h. There's no tail, as the fit ends above 5%.
  fitted = fit_evenly([400.0, 165.0, 28.0, 0.0, 20.0])
  expect not fitted.misfit.is_poor() and fitted.at(1000).stall_flow is none
}
