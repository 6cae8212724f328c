import ./point { Point }
import ./rig { Share }
import ./samples { Model }

// A crossing of a fan whose unstable stretch ends at 100 m³/h.
fn crossing(flow: F64, power: F64 = 1.0) -> State {
  point = Point { flow, pressure: 1.0, power }
  State { total: point, shares: [Share { point, stall_flow: 100.0 }] }
}

// This is for crossings that are made by hand, so its duct doesn't matter.
fn needing(need: Positive, motor: Positive? = none) -> Demand {
  Demand { duct: Duct { flow: 1.0, pressure: 1.0 }, need, motor }
}

fn verdict_of(flows: [F64], need: Positive) -> Verdict {
  Outcome { rpm: 1000, crossings: flows.map(flow => crossing(flow)) }.verdict(needing(need))
}

expect verdict_of([], 50.0) == :no_crossing
expect verdict_of([100.0], 50.0) == :unstable
expect verdict_of([80.0, 200.0], 50.0) == :unstable
expect verdict_of([200.0], 200.021) == :too_little_air
expect verdict_of([200.0], each(200.0, 200.001, 200.02)) == :adequate

test "a crossing may be short by just 0.01%, and each of several has to be within that" {
  expect verdict_of([9999.0], 10_000.0) == :adequate
  expect verdict_of([9998.999_999_999], 10_000.0) == :too_little_air
  expect verdict_of([9999.0, 10_500.0], 10_000.0) == :adequate
  expect verdict_of([9998.0, 10_500.0], 10_000.0) == :too_little_air
}

test "the unstable stretch gets no tolerance" {
  expect verdict_of([each(99.999, 100.0)], 100.0) == :unstable
  expect verdict_of([100.001], 100.005) == :adequate
}

test "the least power wins even at a higher speed, and a tie goes to the earlier one" {
  outcomes = [
    Outcome { rpm: 700, crossings: [crossing(140.0, power: 1.0)] },
    Outcome { rpm: 800, crossings: [crossing(200.0, power: 9.0)] },
    Outcome { rpm: 900, crossings: [crossing(300.0, power: 8.0)] },
    Outcome { rpm: 950, crossings: [crossing(400.0, power: 8.0)] },
  ]

  expect most_economical(outcomes, needing(150.0))?.rpm == 900
  expect most_economical(outcomes, needing(500.0)) is none
  expect most_economical([], needing(1.0)) is none
}

test "a slower speed that gives enough air is passed over if the fan could stall there" {
  demand = Demand { duct: Duct { flow: 2000.0, pressure: 275.0, fixed: 260.0 }, need: 2000.0 }
  advice = advise(:one(Model.dip.fan()), [700, 1000, 1200, 1400], demand)
  expect advice.outcomes.map(outcome => outcome.crossings.size) == [0, 3, 1, 1]
  expect advice.outcomes[1].crossings[2].total.flow > demand.need
  expect advice.best?.rpm == 1200
}

type DuctPressure = Int where 50 <= it <= 3000
type Need = Int where 100 <= it <= 5000

test "in a plain duct, the advice is what the quadratic formula gives" (
  pressure: DuctPressure,
  need: Need,
) {
  // The duct meets 300 + 100 q - 50 q² at q thousand m³/h, and the peak is at q = 1.
  curvature = 50.0 + F64(pressure) / 4.0
  q = (100.0 + (10_000.0 + 1200.0 * curvature).sqrt()) / (2.0 * curvature)
  speeds: List<Rpm> = [500, 750, 1000, 1500]

  // The fit is only so exact, and these are too close to call.
  least = 0.9999 * F64(need)
  if q.is_near(1.0, 0.01) or speeds.any(rpm => (q * F64(rpm)).is_near(least, 0.1)) { return }

  demand = Demand { duct: Duct { flow: 2000.0, pressure: F64(pressure) }, need: Positive(need) }
  expect advise(:one(Model.hump.fan()), speeds, demand).best?.rpm
    == speeds.filter(rpm => q > 1.0 and q * F64(rpm) >= least).min()
}

// A stable crossing of two fans.
fn pair_taking(first: F64, second: F64) -> State {
  shares = crossing(200.0, first).shares + crossing(200.0, second).shares
  State { total: Point { flow: 400.0, pressure: 1.0, power: first + second }, shares }
}

test "a motor may be over its rating by just 0.01%, and beyond that the whole excess counts" {
  expect overload(crossing(200.0, power: each(1.0, 10_000.0, 10_001.0)), 10_000.0) is none
  expect overload(crossing(200.0, power: 10_001.000_000_001), 10_000.0) is some(watts)
    and watts.is_near(1.0, 1e-6)
}

test "each of two fans has its own motor, and the excess is that of the one that takes more" {
  expect overload(pair_taking(500.0, 500.0), 500.0) is none
  other = each(100.0, 520.0)
  expect overload(each(pair_taking(other, 530.0), pair_taking(530.0, other)), 500.0) == 30.0
}

test "a speed that uses less in all is passed over if it overloads one motor at any crossing" {
  outcomes = [
    Outcome { rpm: 800, crossings: [pair_taking(100.0, 400.0), pair_taking(100.0, 501.0)] },
    Outcome { rpm: 900, crossings: [pair_taking(400.0, 400.0), pair_taking(450.0, 400.0)] },
  ]

  expect most_economical(outcomes, needing(150.0))?.rpm == 800
  expect most_economical(outcomes, needing(150.0, motor: 500.0))
    == Recommendation { rpm: 900, duty: pair_taking(400.0, 400.0), highest_load: 450.0 }
  expect most_economical(outcomes, needing(150.0, motor: 440.0)) is none
}

test "a cold start needs crossings that are all stable and within the rating, but no more air" {
  demand = Demand { ..needing(300.0, motor: 500.0), cold: Air { celsius: -10.0, altitude: 0.0 } }
  (weak, stalled, heavy) = (crossing(101.0, 500.04), crossing(100.0), crossing(400.0, 500.06))
  cases: List<(List<State>, Verdict)> = [
    ([weak], :adequate),
    ([], :fails_cold_start),
    ([stalled, weak], :fails_cold_start),
    ([weak, heavy], :fails_cold_start),
  ]

  for (cold_crossings, expected) in cases {
    expect Outcome { rpm: 900, crossings: [crossing(300.0)], cold_crossings }.verdict(demand)
      == expected
  }
}
