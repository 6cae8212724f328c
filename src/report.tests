import ./duct { Duct }
import ./samples { crossing }

// Returns a speed's running remarks and then its cold ones, for 300 m³/h and a motor of 500 W.
fn remarks(crossings: [State], cold_crossings: [State]) -> List<Text> {
  outcome = Outcome { rpm: 900, crossings, cold_crossings }
  cold = Air { celsius: -10.0, altitude: 0.0 }
  demand = Demand { duct: Duct { flow: 1.0, pressure: 1.0 }, need: 300.0, motor: 500.0, cold }
  given = Advice { demand, outcomes: [outcome], best: none }
  Phase.all.flat_map(phase => {
    phase.crossings(outcome).map(crossing => remark(given, outcome, phase, crossing))
  })
}

test "a running crossing gets the first remark that applies" {
  good = crossing(400.0, 450.0)
  expect remarks([crossing(50.0, 600.0), crossing(200.0, 600.0), crossing(300.0, 600.0), good], [])
    == ["unstable", "100 m³/h short", "100 W over the rating", "may not settle here"]
  expect remarks([good, crossing(500.0, 600.0)], [])
    == ["may not settle here", "100 W over the rating"]
  expect remarks([good], []) == ["fails a cold start"]
  expect remarks([good], [good]) == ["adequate", "fine"]
}

test "so does a cold one, which is never short of air" {
  expect remarks([], [crossing(50.0, 600.0), crossing(200.0, 600.0), crossing(250.0, 450.0)])
    == ["unstable", "100 W over the rating", "fine"]
}
