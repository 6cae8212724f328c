import ./bench { Bench }
import ./samples { Model, Speed, bench_rpm, true_power }

fn stabilities(rig: Rig) -> List<Bool> { rig.branches(1000).map(branch => branch.is_stable()) }

test "only the branch past the last peak is stable" {
  expect stabilities(:one(Model.falling.fan())) == [true]
  expect stabilities(:one(Model.hump.fan())) == [false, true]
  expect stabilities(:one(Model.dip.fan())) == [false, false, true]
  expect stabilities(:one(Model.rising.fan())) == [false]
}

test "the peak itself is unstable, and all that follows is stable" {
  states = Rig.one(Model.hump.fan()).branches(1000)[1].states
  expect not states[0].is_stable()
  expect states[1..].all(state => state.is_stable())
}

test "two fans that are alike have a branch for each way that one or both can stall" {
  dip = Model.dip.fan()
  expect stabilities(:two(:parallel, dip, dip)) == [false, false, false, false, false, true]
  expect stabilities(:two(:series, dip, dip)) == [false, false, true]
}

test "fans whose measurements share no pressure can't be put in parallel" {
  expect stabilities(:two(:parallel, Model.weak.fan(), Model.rising.fan())) == []
}

test "two fans have a branch even where their curves barely overlap" {
  // The weak fan's curve ends at 1,600 m³/h and 20.8 Pa.
  readings = [(1599.0, 20.9), (2000.0, 15.0), (2400.0, 5.0)].map(((flow, pressure)) => {
    Point { flow, pressure, power: 200.0 }
  })

  other = fan.fit(Bench { rpm: F64(bench_rpm), readings })
  expect stabilities(:two(each(Arrangement.all), Model.weak.fan(), other)) == [true]
}

test "each of two fans stays on its own measured curve, and they add up" (
  arrangement: Arrangement,
  first: Model,
  second: Model,
  rpm: Speed,
) {
  ratio = F64(rpm) / F64(bench_rpm)
  branches = Rig.two(arrangement, first.fan(), second.fan()).branches(rpm)
  expect branches.count(branch => branch.is_stable()) <= 1
  for state in branches.flat_map(branch => branch.states) {
    (a, b) = (state.shares[0].point.scaled(1.0 / ratio), state.shares[1].point.scaled(1.0 / ratio))
    for (model, point) in [(first, a), (second, b)] {
      expect model.lowest_flow - 1e-6 <= point.flow <= model.highest_flow + 1e-6
      expect point.pressure.is_near(model.true_pressure(point.flow), 0.05)
    }

    total = state.total.scaled(1.0 / ratio)
    expect total.power.is_near(true_power(a.flow) + true_power(b.flow), 0.05)
    gaps = match arrangement {
      :parallel => [
        a.flow + b.flow - total.flow,
        a.pressure - total.pressure,
        a.pressure - b.pressure,
      ]
      :series => [a.pressure + b.pressure - total.pressure, a.flow - total.flow, a.flow - b.flow]
    }

    expect gaps.all(gap => gap.abs() < 1e-6)
  }
}

test "a curve that only falls is still cut at a stall that's in its readings" {
  fan = samples.with_cliff(8)
  expect stabilities(each(Rig.one(fan), Rig.two(:parallel, fan, fan))) == [false, true]
}
