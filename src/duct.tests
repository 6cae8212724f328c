import ./point { Point }
import ./rig { Rig, Share }
import ./samples { Model, Speed, bench_rpm }

fn flows(rig: Rig, duct: Duct, rpm: Speed = 1000) -> List<F64> {
  duct.crossings(rig.branches(rpm)).map(crossing => crossing.total.flow)
}

fn are_near(found: [F64], expected: [F64], tolerance: F64) -> Bool {
  found.size == expected.size and every i, flow in found { flow.is_near(expected[i], tolerance) }
}

test "a duct through a point of the curve crosses it there, and in proportion at other speeds" {
  duct = Duct { flow: 2000.0, pressure: 300.0 }
  expect are_near(flows(:one(Model.hump.fan()), duct), [2000.0], 0.1)
  expect are_near(flows(:one(Model.hump.fan()), duct, 1500), [3000.0], 0.1)
}

test "a nearly level duct crosses a stall dip three times" {
  duct = Duct { flow: 1500.0, pressure: 270.001, fixed: 270.0 }
  crossings = duct.crossings(Rig.one(Model.dip.fan()).branches(1000))
  expect are_near(crossings.map(crossing => crossing.total.flow), [634.0, 1500.0, 2366.0], 0.5)
  expect crossings.map(crossing => crossing.is_stable()) == [false, false, true]
}

test "there's no crossing beyond either end of the measurements" {
  expect flows(:one(Model.weak.fan()), Duct { flow: 300.0, pressure: 200.0 }) == []
  expect flows(:one(Model.weak.fan()), Duct { flow: 1700.0, pressure: 10.0 }) == []
}

fn line(ends: [(F64, F64)]) -> Branch {
  points = ends.map(((flow, pressure)) => Point { flow, pressure, power: 1.0 })
  Branch {
    states: points.map(point => State {
      total: point,
      shares: [Share { point, stall_flow: none }],
    }),
  }
}

// These are with a duct whose pressure is the square of its flow.
fn line_flows(branches: [Branch]) -> List<F64> {
  Duct { flow: 1.0, pressure: 1.0 }.crossings(branches).map(crossing => crossing.total.flow)
}

test "one straight segment can cross the duct twice, or touch it" {
  expect are_near(line_flows([line([(1.0, -1.0), (4.0, 14.0)])]), [2.0, 3.0], 1e-9)
  expect are_near(line_flows([line([(1.0, 0.0), (4.0, 12.0)])]), [2.0], 1e-9)
}

test "a crossing at a corner or an end is found once" {
  expect line_flows([line([(1.0, 5.0), (2.0, 4.0), (3.0, 1.0)])]) == [2.0]
  expect line_flows([line([(1.0, 0.0), (2.0, 4.0)]), line([(2.0, 4.0), (3.0, 1.0)])]) == [2.0]
  expect line_flows([line([(0.05, 5.0), (0.1, 0.01)])]) == [0.1]
}

// Ducts through the part of the chart where the sample fans have their peaks and valleys.
type Tenths = Int where 0 <= it <= 9
type DuctFlow = Int where 100 <= it <= 6000
type DuctPressure = Int where 20 <= it <= 700
data AnyDuct { flow: DuctFlow, pressure: DuctPressure, fixed_tenths: Tenths }

fn AnyDuct.at_speed(self, ratio: F64) -> Duct {
  pressure = (F64(@pressure) + 0.37) * ratio * ratio
  Duct { flow: F64(@flow) * ratio, pressure, fixed: pressure * F64(@fixed_tenths) / 10.0 }
}

fn true_surplus(duct: Duct, flow: F64, pressure: F64) -> F64 {
  pressure - duct.fixed - (duct.pressure - duct.fixed) * (flow / duct.flow).powi(2)
}

test "the crossings are those that a fine scan of the true curve finds" (
  model: Model,
  drawn: AnyDuct,
  rpm: Speed,
) {
  ratio = F64(rpm) / F64(bench_rpm)
  duct = drawn.at_speed(ratio)
  found = flows(:one(model.fan()), duct, rpm).map(flow => flow / ratio)

  // The fit is within 0.05 Pa of the truth, so a smaller surplus could have either sign.
  var last_clear: (F64, Bool)? = none
  for flow in 0..=3500 {
    if not (model.lowest_flow <= F64(flow) <= model.highest_flow) { continue }
    surplus = true_surplus(drawn.at_speed(1.0), F64(flow), model.true_pressure(F64(flow)))
    if surplus.abs() < 0.05 { continue }
    if last_clear is some((from, was_above)) {
      count = found.count(crossing => from < crossing < F64(flow))
      expect (count % 2 == 1) == (was_above != (surplus > 0.0))
    }

    last_clear = (F64(flow), surplus > 0.0)
  }

  for flow in found {
    expect model.lowest_flow - 1e-6 <= flow <= model.highest_flow + 1e-6
    expect true_surplus(drawn.at_speed(1.0), flow, model.true_pressure(flow)).abs() < 0.05
  }
}
