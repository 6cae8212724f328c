// Fans for the tests, whose true curves are known, and a crossing that's made by hand.
import ./bench { Bench }
import ./fan { Fan }
import ./point { Point }
import ./rig { Share, State }

pub const bench_rpm = 1000

fn fit_or_panic(take readings: List<Point>, rpm: bench.MeasuredRpm = F64(bench_rpm)) -> Fan {
  fan.fit(Bench { rpm, readings }) catch e { panic("{e.message}") }
}

// `hump` peaks at 1,000 m³/h. `dip` has a valley at 1,000 and a peak at 2,000. `weak` was measured
// over a narrow range, and `rising` never got past its peak.
pub table Model | lowest_flow: F64 | highest_flow: F64 {
  falling       | 0.0              | 3000.0
  hump          | 0.0              | 3500.0
  dip           | 0.0              | 3000.0
  weak          | 400.0            | 1600.0
  rising        | 200.0            | 800.0
}

pub fn Model.true_pressure(self, flow: F64) -> F64 {
  q = flow / 1000.0
  match self {
    :falling => 400.0 - 10.0 * q - 40.0 * q * q
    :hump | :rising => 300.0 + 100.0 * q - 50.0 * q * q
    :dip => 450.0 - 480.0 * q + 360.0 * q * q - 80.0 * q * q * q
    :weak => 200.0 - 70.0 * q * q
  }
}

pub fn true_power(flow: F64) -> F64 { 200.0 + 0.05 * flow }

fn Model.fit(self) -> Fan {
  readings = List.filled_by(31, i => {
    flow = @lowest_flow + (@highest_flow - @lowest_flow) * F64(i) / 30.0
    Point { flow, pressure: @true_pressure(flow), power: true_power(flow) }
  })

  fit_or_panic(readings)
}

const fitted: List<Fan> = Model.all.map(model => model.fit())

pub fn Model.fan(self) -> Fan { fitted[Int(self)] }

// Another fan, which gave the same readings at a different speed.
pub fn Model.measured_at(self, rpm: bench.MeasuredRpm) -> Fan {
  fit_or_panic(@fan().bench.readings, rpm)
}

// A fan whose pressure jumps by about 50 Pa between the readings at 440 and 460 m³/h.
pub fn with_cliff(steps: Int) -> Fan {
  readings = (List.filled_by(steps + 1, i => F64(i) / F64(steps)) + [0.44, 0.46]).map(x => {
    loss = if x < 0.45 { 130.0 * x } else { 0.0 }
    Point { flow: 1000.0 * x, pressure: 400.0 - 150.0 * x - 240.0 * x * x - loss, power: 300.0 }
  })

  fit_or_panic(readings)
}

pub type Speed = Int where 300 <= it <= 3000

// A fan that's measured up to 4,000 m³/h, and levels out at 5 Pa and 3,800 m³/h.
pub fn with_tail() -> Fan {
  readings = List.filled_by(5, i => {
    flow = 1000.0 * F64(i)
    Point { flow, pressure: 5.0 + ((flow - 3800.0) / 200.0).powi(2), power: 200.0 }
  })

  fit_or_panic(readings)
}

// A crossing of a fan whose unstable stretch ends at 100 m³/h.
pub fn crossing(flow: F64, power: F64 = 1.0) -> State {
  point = Point { flow, pressure: 1.0, power }
  State { total: point, shares: [Share { point, stall_flow: 100.0 }] }
}
