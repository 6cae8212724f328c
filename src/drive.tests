import random
import ./air { standard_air }
import ./bench { Bench }
import ./duct { Duct }
import ./fan
import ./point { Point }
import ./samples { Model }

fn driving(duct: Duct, need: point.Positive) -> Demand { Demand { duct, need, has_drive: true } }

// Returns the speeds that are shown, and the one that's recommended.
fn choice(rig: Rig, listed: [Rpm], demand: Demand, air: Air = standard_air) -> (List<Rpm>, Rpm?) {
  given = advise(rig, listed, demand, air)
  (given.outcomes.map(outcome => outcome.rpm), given.best?.rpm)
}

// The hump fan gives 2 m³/h here for each rpm, and takes 300 W at 1,000 rpm.
const plain_duct = Duct { flow: 2000.0, pressure: 300.0 }

test "the slowest speed that gives enough air is added, unless it's listed or there's none" {
  cases: List<(point.Positive, List<Rpm>, Rpm?)> = [
    (100.0, [900, 1000, 1100], 900),
    (1801.0, [900, 901, 1000, 1100], 901),
    (2000.0, [900, 1000, 1100], 1000),
    (2100.2, [900, 1000, 1050, 1100], 1050),
    (2100.22, [900, 1000, 1051, 1100], 1051),
    (2200.0, [900, 1000, 1100], 1100),
    (2201.0, [900, 1000, 1100], none),
  ]

  for (need, shown, best) in cases {
    expect choice(:one(Model.hump.fan()), [1100, 900, 1000, 900], driving(plain_duct, need))
      == (shown, best)
  }
}

test "the one speed that gives enough air and spares the motor is found between two that don't" {
  (rig, demand) = (Rig.one(Model.hump.fan()), driving(plain_duct, 2000.0))
  expect choice(rig, [700, 1400], Demand { ..demand, motor: 300.0 }) == ([700, 1000, 1400], 1000)
  expect choice(rig, [700, 1400], Demand { ..demand, motor: 299.9 }) == ([700, 1400], none)
}

test "the drive is turned up past speeds that give enough air but could stall" {
  // The fan's last peak is 290 Pa at 1,000 rpm, and is under the duct's curve up to 1,002 rpm.
  demand = driving(Duct { flow: 2000.0, pressure: 290.5, fixed: 100.0 }, 1000.0)
  rig = Rig.one(Model.dip.fan())
  slowest = advise(rig, [900, 1100], demand, standard_air).outcomes[0].crossings[0]
  expect slowest.total.flow > demand.need and not slowest.is_stable()
  expect choice(rig, [900, 1100], demand) == ([900, 1003, 1100], 1003)
}

test "a faster speed is chosen if it uses less power than the slowest that gives enough air" {
  readings = [0.0, 1.0, 2.0, 3.0].map(q => {
    Point { flow: 1000.0 * q, pressure: 400.0 - 25.0 * q * q, power: 900.0 - 150.0 * q }
  })

  // By the quadratic formula, it takes 839 W at 1,000 rpm, and its least is 824 W at 1,019.
  rig = Rig.one(fan.fit(Bench { rpm: 1000.0, readings: copy readings[..] }))
  demand = driving(Duct { flow: 1000.0, pressure: 400.0, fixed: 395.0 }, 300.0)
  expect advise(rig, [1000, 1100], demand, standard_air).outcomes[0].verdict(demand) == :adequate
  expect choice(rig, [1000, 1100], demand) == ([1000, 1019, 1100], 1019)
}

test "the advice is the same as if the speed had been listed, and no other speed beats it" {
  (first, second) = (Model.hump.fan(), Model.dip.fan())
  rig = each(Rig.one(second), Rig.two(:parallel, first, second), Rig.two(:series, first, first))
  var rng = random.new(1), added = 0, refused = 0
  for _ in 0..100 {
    (slowest, pressure) = (rng.between(900, 1100), F64(rng.between(100, 300)))
    listed: List<Rpm> = [Rpm(slowest), Rpm(slowest + 20), Rpm(slowest + 40)]
    running = Air { celsius: F64(rng.between(20, 80)), altitude: F64(rng.between(0, 1000)) }
    duct = Duct { flow: 3000.0, pressure, fixed: pressure * F64(rng.between(0, 5)) / 10.0 }
    loose = advice.advise(rig, [listed[1]], Demand { duct, need: 1.0 }, running).best else continue
    demand = Demand {
      ..driving(duct, loose.duty.total.flow + F64(rng.between(-60, 60))),
      motor: loose.highest_load * F64(rng.between(100, 150)) / 100.0,
      cold: if rng.chance(0.5) { Air { ..running, celsius: 0.0 } } else { none },
    }

    // The slow way is to try each speed by itself.
    passed = List
      .filled_by(41, i => Rpm(slowest + i))
      .filter_map(rpm => { advice.advise(rig, [rpm], demand, running).best })

    var shown = copy listed
    if passed.min_by(best => best.duty.total.power) is some(best) { shown.push_unique(best.rpm) }
    expect advise(rig, listed, demand, running)
      == advice.advise(rig, shown.sorted(), demand, running)
    added += shown.size - listed.size
    if passed.is_empty() { refused += 1 }
  }

  expect added > 3 and refused > 1
}
