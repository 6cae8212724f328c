import ./point { Point }
import ./rig { Rig, Share }
import ./samples { Model, Speed, bench_rpm }

fn flows(rig: Rig, duct: Duct, rpm: Speed = 1000) -> List<F64> {
  duct.crossings(rig.branches(rpm)).map(crossing => crossing.total.flow)
}

fn are_near(found: [F64], expected: [F64], tolerance: F64) -> Bool {
  found.size == expected.size and every i, flow in found { flow.is_near(expected[i], tolerance) }
}

test "a duct through a point of the curve crosses it there, and in proportion at other speeds" {
  duct = Duct { flow: 2000.0, pressure: 300.0 }
  expect are_near(flows(:one(Model.hump.fan()), duct), [2000.0], 0.1)
  expect are_near(flows(:one(Model.hump.fan()), duct, 1500), [3000.0], 0.1)
}

test "a nearly level duct crosses a stall dip three times" {
  duct = Duct { flow: 1500.0, pressure: 270.001, fixed: 270.0 }
  crossings = duct.crossings(Rig.one(Model.dip.fan()).branches(1000))
  expect are_near(crossings.map(crossing => crossing.total.flow), [634.0, 1500.0, 2366.0], 0.5)
  expect crossings.map(crossing => crossing.is_stable()) == [false, false, true]
}

test "there's no crossing beyond either end of the measurements" {
  expect flows(:one(Model.weak.fan()), Duct { flow: 300.0, pressure: 200.0 }) == []
  expect flows(:one(Model.weak.fan()), Duct { flow: 1700.0, pressure: 10.0 }) == []
}

test "a duct through either end of a curve crosses it there, once, at any speed" (
  arrangement: rig.Arrangement?,
  rpm: Speed,
) {
  model = each(Model.all)
  flow = each(model.lowest_flow, model.highest_flow)
  if flow == 0.0 { return }
  (fan, pressure) = (model.fan(), model.true_pressure(flow))
  (installed, duct) = match arrangement {
    none => (Rig.one(fan), Duct { flow, pressure })
    some(:parallel) => (Rig.two(:parallel, fan, fan), Duct { flow: 2.0 * flow, pressure })
    some(:series) => (Rig.two(:series, fan, fan), Duct { flow, pressure: 2.0 * pressure })
  }

  expected = duct.flow * F64(rpm) / F64(bench_rpm)
  expect flows(installed, duct, rpm).count(found => found.is_near(expected, 0.01)) == 1
}

test "a duct that passes just beyond the end of a curve doesn't cross it" {
  expect flows(:one(Model.falling.fan()), Duct { flow: 3000.0, pressure: 9.999 }) == []
}

test "a duct through the peak is unstable at any speed, however the fit rounds" (rpm: Speed) {
  (model, flow) = each((Model.dip, 2000.0), (Model.rising, 800.0))
  duct = Duct { flow, pressure: model.true_pressure(flow) }
  expect duct.crossings(Rig.one(model.fan()).branches(rpm)).map(found => found.is_stable())
    == [false]
}

fn line(ends: [(F64, F64)]) -> Branch {
  points = ends.map(((flow, pressure)) => Point { flow, pressure, power: 1.0 })
  Branch {
    states: points.map(point => State {
      total: point,
      shares: [Share { point, stall_flow: none }],
    }),
  }
}

// These are with a duct whose pressure is the square of its flow.
fn line_flows(branches: [Branch]) -> List<F64> {
  Duct { flow: 1.0, pressure: 1.0 }.crossings(branches).map(crossing => crossing.total.flow)
}

test "one straight segment can cross the duct twice, or touch it" {
  expect are_near(line_flows([line([(1.0, -1.0), (4.0, 14.0)])]), [2.0, 3.0], 1e-9)
  expect are_near(line_flows([line([(1.0, 0.0), (4.0, 12.0)])]), [2.0], 1e-9)
}

test "a crossing at a corner or an end is found once" {
  expect line_flows([line([(1.0, 5.0), (2.0, 4.0), (3.0, 1.0)])]) == [2.0]
  expect line_flows([line([(1.0, 0.0), (2.0, 4.0)]), line([(2.0, 4.0), (3.0, 1.0)])]) == [2.0]
  expect line_flows([line([(0.05, 5.0), (0.1, 0.01)])]) == [0.1]
}

test "crossings are in order of flow, whatever the order of the branches" {
  expect line_flows([line([(3.0, 9.0), (4.0, 1.0)]), line([(2.0, 4.0), (3.0, 1.0)])]) == [2.0, 3.0]
}

test "two corners that only rounding tells apart are one crossing" {
  expect line_flows([line([(1.0, 5.0), (2.0, 4.0), (2.0 + 1e-12, 4.0 - 1e-12), (3.0, 1.0)])])
    == [2.0]
}

// Ducts through the part of the chart where the sample fans have their peaks and valleys.
type Tenths = Int where 0 <= it <= 9
type DuctFlow = Int where 100 <= it <= 6000
type DuctPressure = Int where 20 <= it <= 700
data AnyDuct { flow: DuctFlow, pressure: DuctPressure, fixed_tenths: Tenths }

fn AnyDuct.at_speed(self, ratio: F64) -> Duct {
  pressure = (F64(@pressure) + 0.37) * ratio * ratio
  Duct { flow: F64(@flow) * ratio, pressure, fixed: pressure * F64(@fixed_tenths) / 10.0 }
}

fn true_surplus(duct: Duct, flow: F64, pressure: F64) -> F64 {
  pressure - duct.fixed - (duct.pressure - duct.fixed) * (flow / duct.flow).powi(2)
}

test "the crossings are those that a fine scan of the true curve finds" (
  model: Model,
  drawn: AnyDuct,
  rpm: Speed,
) {
  ratio = F64(rpm) / F64(bench_rpm)
  duct = drawn.at_speed(ratio)
  found = flows(:one(model.fan()), duct, rpm).map(flow => flow / ratio)

  // The fit is within 0.05 Pa of the truth, so a smaller surplus could have either sign.
  var last_clear: (F64, Bool)? = none
  for flow in 0..=3500 {
    if not (model.lowest_flow <= F64(flow) <= model.highest_flow) { continue }
    surplus = true_surplus(drawn.at_speed(1.0), F64(flow), model.true_pressure(F64(flow)))
    if surplus.abs() < 0.05 { continue }
    if last_clear is some((from, was_above)) {
      count = found.count(crossing => from < crossing < F64(flow))
      expect (count % 2 == 1) == (was_above != (surplus > 0.0))
    }

    last_clear = (F64(flow), surplus > 0.0)
  }

  for flow in found {
    expect model.lowest_flow - 1e-6 <= flow <= model.highest_flow + 1e-6
    expect true_surplus(drawn.at_speed(1.0), flow, model.true_pressure(flow)).abs() < 0.05
  }
}

test "two fans in series cross the duct where their pressures add up to its" {
  rig = Rig.two(:series, Model.hump.fan(), Model.falling.fan())
  expect are_near(flows(rig, Duct { flow: 2000.0, pressure: 520.0 }), [2000.0], 0.1)
}

test "two fans in series have the crossings that a scan of their true curves finds" (
  first: Model,
  second: Model,
  drawn: AnyDuct,
) {
  duct = drawn.at_speed(1.5)
  found = flows(:two(:series, first.fan(), second.fan()), duct)
  low = max(first.lowest_flow, second.lowest_flow)
  high = min(first.highest_flow, second.highest_flow)

  // The two fits together are within 0.1 Pa of the truth.
  var last_clear: (F64, Bool)? = none
  for i in 0..=1000 {
    flow = low + (high - low) * F64(i) / 1000.0
    surplus = true_surplus(duct, flow, first.true_pressure(flow) + second.true_pressure(flow))
    if surplus.abs() < 0.1 { continue }
    if last_clear is some((from, was_above)) {
      count = found.count(crossing => from < crossing < flow)
      expect (count % 2 == 1) == (was_above != (surplus > 0.0))
    }

    last_clear = (flow, surplus > 0.0)
  }

  for flow in found {
    expect true_surplus(duct, flow, first.true_pressure(flow) + second.true_pressure(flow)).abs()
      < 0.1
  }
}

test "of two fans in parallel that are alike, one may be stalled, which is listed once" {
  rig = Rig.two(:parallel, Model.dip.fan(), Model.dip.fan())

  // At 270 Pa, each fan gives 634, 1,500 or 2,366 m³/h. Two of the six pairs add up to 3,000.
  crossings = Duct { flow: 1500.0, pressure: 270.001, fixed: 270.0 }.crossings(rig.branches(1000))
  expect are_near(
    crossings.map(crossing => crossing.total.flow),
    [1268.0, 2134.0, 3000.0, 3000.0, 3866.0, 4732.0],
    1.0,
  )
  expect crossings.map(crossing => crossing.is_stable())
    == [false, false, false, false, false, true]
}

// Solves the true curves of two fans in parallel by Newton's method, from a guess at their flows.
// Returns none unless that ends at a clear crossing, inside both fans' ranges.
fn settle(first: Model, second: Model, duct: Duct, guess: (F64, F64)) -> (F64, F64)? {
  var x = guess.0, y = guess.1
  for _ in 0..30 {
    f = true_surplus(duct, x + y, first.true_pressure(x))
    g = true_surplus(duct, x + y, second.true_pressure(y))
    across = -2.0 * (duct.pressure - duct.fixed) * (x + y) / duct.flow.powi(2)
    fx = first.true_pressure(x + 0.5) - first.true_pressure(x - 0.5) + across
    gy = second.true_pressure(y + 0.5) - second.true_pressure(y - 0.5) + across
    determinant = fx * gy - across * across
    if f.abs() + g.abs() < 1e-6 {
      is_inside = first.lowest_flow + 10.0 < x < first.highest_flow - 10.0
        and second.lowest_flow + 10.0 < y < second.highest_flow - 10.0

      // Otherwise, the fit's small error could move the crossing a long way, or remove it.
      is_clear = determinant.abs() > 0.02 * (fx.abs() + gy.abs() + across.abs())
      return if is_inside and is_clear { (x, y) } else { none }
    }

    x -= (f * gy - g * across) / determinant
    y -= (g * fx - f * across) / determinant
  }

  none
}

test "two fans in parallel have every crossing that Newton's method finds, and no false one" (
  first: Model,
  second: Model,
  drawn: AnyDuct,
) {
  duct = drawn.at_speed(1.0)
  crossings = duct.crossings(Rig.two(:parallel, first.fan(), second.fan()).branches(1000))
  found = crossings.map(crossing => (crossing.shares[0].point.flow, crossing.shares[1].point.flow))
  for (x, y) in found {
    expect true_surplus(duct, x + y, first.true_pressure(x)).abs() < 0.05
    expect true_surplus(duct, x + y, second.true_pressure(y)).abs() < 0.05
  }

  for start in 0..144 {
    guess = (300.0 * F64(start / 12), 300.0 * F64(start % 12))
    (x, y) = settle(first, second, duct, guess) else continue
    expect found.count(((a, b)) => {
      (a - x).hypot(b - y) < 5.0 or (first == second and (a - y).hypot(b - x) < 5.0)
    }) == 1
  }
}
