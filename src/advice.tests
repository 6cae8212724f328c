import random
import ./point { Point }
import ./samples { Model, crossing }

// This is for crossings that are made by hand, so its duct doesn't matter.
fn needing(need: Positive, motor: Positive? = none) -> Demand {
  Demand { duct: Duct { flow: 1.0, pressure: 1.0 }, need, motor }
}

fn verdict_of(flows: [F64], need: Positive) -> Verdict {
  Outcome { rpm: 1000, crossings: flows.map(flow => crossing(flow)) }.verdict(needing(need))
}

expect verdict_of([], 50.0) == :no_crossing
expect verdict_of([100.0], 50.0) == :unstable
expect verdict_of([80.0, 200.0], 50.0) == :unstable
expect verdict_of([200.0], 200.021) == :too_little_air
expect verdict_of([200.0], each(200.0, 200.001, 200.02)) == :adequate

test "a crossing may be short by just 0.01%, and each of several has to be within that" {
  expect verdict_of([9999.0], 10_000.0) == :adequate
  expect verdict_of([9998.999_999_999], 10_000.0) == :too_little_air
  expect verdict_of([9999.0, 10_500.0], 10_000.0) == :adequate
  expect verdict_of([9998.0, 10_500.0], 10_000.0) == :too_little_air
}

test "the unstable stretch gets no tolerance" {
  expect verdict_of([each(99.999, 100.0)], 100.0) == :unstable
  expect verdict_of([100.001], 100.005) == :adequate
}

test "the least power wins even at a higher speed, and a tie goes to the slower one" {
  outcomes = [
    Outcome { rpm: 700, crossings: [crossing(140.0, power: 1.0)] },
    Outcome { rpm: 800, crossings: [crossing(200.0, power: 9.0)] },
    Outcome { rpm: 900, crossings: [crossing(300.0, power: 8.0)] },
    Outcome { rpm: 950, crossings: [crossing(400.0, power: 8.0)] },
  ]

  expect most_economical(each(outcomes, outcomes.reversed()), needing(150.0))?.rpm == 900
  expect most_economical(outcomes, needing(500.0)) is none
  expect most_economical([], needing(1.0)) is none
}

test "a slower speed that gives enough air is passed over if the fan could stall there" {
  demand = Demand { duct: Duct { flow: 2000.0, pressure: 275.0, fixed: 260.0 }, need: 2000.0 }
  advice = advise(:one(Model.dip.fan()), [700, 1000, 1200, 1400], demand)
  expect advice.outcomes.map(outcome => outcome.crossings.size) == [0, 3, 1, 1]
  expect advice.outcomes[1].crossings[2].total.flow > demand.need
  expect advice.best?.rpm == 1200
}

type DuctPressure = Int where 50 <= it <= 3000
type Need = Int where 100 <= it <= 5000

test "in a plain duct, the advice is what the quadratic formula gives" (
  pressure: DuctPressure,
  need: Need,
) {
  // The duct meets 300 + 100 q - 50 q² at q thousand m³/h, and the peak is at q = 1.
  curvature = 50.0 + F64(pressure) / 4.0
  q = (100.0 + (10_000.0 + 1200.0 * curvature).sqrt()) / (2.0 * curvature)
  speeds: List<Rpm> = [500, 750, 1000, 1500]

  // The fit is only so exact, and these are too close to call.
  least = 0.9999 * F64(need)
  if q.is_near(1.0, 0.01) or speeds.any(rpm => (q * F64(rpm)).is_near(least, 0.1)) { return }

  demand = Demand { duct: Duct { flow: 2000.0, pressure: F64(pressure) }, need: Positive(need) }
  expect advise(:one(Model.hump.fan()), speeds, demand).best?.rpm
    == speeds.filter(rpm => q > 1.0 and q * F64(rpm) >= least).min()
}

// A stable crossing of two fans.
fn pair_taking(first: F64, second: F64) -> State {
  shares = crossing(200.0, first).shares + crossing(200.0, second).shares
  State { total: Point { flow: 400.0, pressure: 1.0, power: first + second }, shares }
}

test "a motor may be over its rating by just 0.01%, and beyond that the whole excess counts" {
  expect overload(crossing(200.0, power: each(1.0, 10_000.0, 10_001.0)), 10_000.0) is none
  expect overload(crossing(200.0, power: 10_001.000_000_001), 10_000.0) is some(watts)
    and watts.is_near(1.0, 1e-6)
}

test "each of two fans has its own motor, and the excess is that of the one that takes more" {
  expect overload(pair_taking(500.0, 500.0), 500.0) is none
  other = each(100.0, 520.0)
  expect overload(each(pair_taking(other, 530.0), pair_taking(530.0, other)), 500.0) == 30.0
}

test "a speed that uses less in all is passed over if it overloads one motor at any crossing" {
  outcomes = [
    Outcome { rpm: 800, crossings: [pair_taking(100.0, 400.0), pair_taking(100.0, 501.0)] },
    Outcome { rpm: 900, crossings: [pair_taking(400.0, 400.0), pair_taking(450.0, 400.0)] },
  ]

  expect most_economical(outcomes, needing(150.0))?.rpm == 800
  expect most_economical(outcomes, needing(150.0, motor: 500.0))
    == Recommendation { rpm: 900, duty: pair_taking(400.0, 400.0), highest_load: 450.0 }
  expect most_economical(outcomes, needing(150.0, motor: 440.0)) is none
}

test "a cold start needs crossings that are all stable and within the rating, but no more air" {
  demand = Demand { ..needing(300.0, motor: 500.0), cold: Air { celsius: -10.0, altitude: 0.0 } }
  (weak, stalled, heavy) = (crossing(101.0, 500.04), crossing(100.0), crossing(400.0, 500.06))
  cases: List<(List<State>, Verdict)> = [
    ([weak], :adequate),
    ([], :fails_cold_start),
    ([stalled, weak], :fails_cold_start),
    ([weak, heavy], :fails_cold_start),
  ]

  for (cold_crossings, expected) in cases {
    expect Outcome { rpm: 900, crossings: [crossing(300.0)], cold_crossings }.verdict(demand)
      == expected
  }
}

// A slow model of the hump fan, or of two in series. It returns the flow, and one fan's power, at
// each crossing, by the quadratic formula. It's none if the fit's small error could change them.
fn true_crossings(fans: Int, rpm: Rpm, duct: Duct, air: Air) -> List<(F64, F64)>? {
  density = 1.2 * 293.15 / (273.15 + air.celsius) * (1.0 - 2.25577e-5 * air.altitude).pow(5.25588)
  (k, r, n) = (density / 1.2, F64(rpm) / 1000.0, F64(fans))

  // At q thousand m³/h, a fan gives k (300 r² + 100 r q - 50 q²) Pa. This solves a q² - b q = c.
  a = k * (50.0 * n + (duct.pressure - duct.fixed) / (duct.flow / 1000.0).powi(2))
  (b, c) = (k * n * 100.0 * r, k * n * 300.0 * r * r - duct.fixed)
  square = b * b + 4.0 * a * c
  if square.abs() < 0.01 * b * b { return none }
  if square < 0.0 { return [] }
  roots = [-1.0, 1.0].map(sign => (b + sign * square.sqrt()) / (2.0 * a))
  if roots.any(q => [0.0, 1.0, 3.5].any(edge => (q / r).is_near(edge, 0.015))) { return none }
  roots.filter(q => 0.0 < q / r < 3.5).map(q => (1000.0 * q, k * r * r * (200.0 * r + 50.0 * q)))
}

// Returns each speed that passes every check, with its running power and its highest load. It's
// none if one is too close to call.
fn true_choices(fans: Int, speeds: [Rpm], demand: Demand, air: Air) -> List<(Rpm, F64, F64)>? {
  (least, most) = (0.9999 * demand.need, 1.0001 * (demand.motor else 1e9))
  var passed = List<(Rpm, F64, F64)>()
  for rpm in speeds {
    running = try true_crossings(fans, rpm, demand.duct, air)
    cold = try true_crossings(fans, rpm, demand.duct, demand.cold else air)
    both = running + cold
    if both.any(((flow, power)) => flow.is_near(least, 0.5) or power.is_near(most, 0.1)) {
      return none
    }

    if running.is_empty() or cold.is_empty() { continue }
    if running.any(((flow, _)) => flow < least) { continue }
    if both.any(((flow, power)) => flow <= F64(rpm) or power > most) { continue }
    passed.push((rpm, running[0].1, both.map(((_, power)) => power).max() else panic("it crosses")))
  }

  passed
}

test "in any air and with any checks, the advice is what the quadratic formula gives" {
  (fan, fans) = (Model.hump.fan(), each(1, 2))
  installed = if fans == 1 { Rig.one(fan) } else { Rig.two(:series, fan, fan) }
  speeds: List<Rpm> = [700, 850, 1000, 1200, 1500]
  var rng = random.new(fans), chosen = 0, refused = 0, changed_by_cold = 0
  for _ in 0..800 {
    (celsius, pressure) = (rng.between(-60, 300), F64(fans * rng.between(10, 400)))
    running = Air { celsius: F64(celsius), altitude: F64(rng.between(-500, 5000)) }
    cold = Air { ..running, celsius: F64(rng.between(-60, celsius)) }
    demand = Demand {
      duct: Duct { flow: 2000.0, pressure, fixed: pressure * F64(rng.between(0, 9)) / 10.0 },
      need: F64(rng.between(500, 3000)),
      motor: if rng.chance(0.7) { F64(rng.between(100, 1200)) } else { none },
      cold: if rng.chance(0.7) { cold } else { none },
    }

    choices = true_choices(fans, speeds, demand, running) else continue
    best = advise(installed, speeds, demand, running).best
    if choices.min_by(((_, power, _)) => power) is some((rpm, _, load)) {
      expect best is some(found) and found.rpm == rpm and found.highest_load.is_near(load, 0.1)
      chosen += 1
    } else {
      expect best is none
      refused += 1
    }

    if best?.rpm != advise(installed, speeds, Demand { ..demand, cold: none }, running).best?.rpm {
      changed_by_cold += 1
    }
  }

  expect chosen > 100 and refused > 100 and changed_by_cold > 20
}
