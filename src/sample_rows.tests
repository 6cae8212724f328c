// Makes a fan from readings at 1,000 rpm that a test writes out or draws.
import random
import ./bench { Bench }
import ./fan { Fan }
import ./point { Point }
import ./spline { Sample, Spline }

// An airflow, a pressure and a power.
pub type Row = (F64, F64, F64)

pub fn fit_rows(rows: [Row]) -> Fan {
  readings = rows.map(((flow, pressure, power)) => Point { flow, pressure, power })
  fan.fit(Bench { rpm: 1000.0, readings })
}

pub fn refusal(rows: [Row]) -> Text {
  _ = fit_rows(rows) catch e { return e.message }
  "accepted"
}

// Each pair is an airflow and a pressure.
pub fn at_900_watts(pairs: [(F64, F64)]) -> List<Row> {
  pairs.map(((flow, pressure)) => (flow, pressure, 900.0))
}

pub fn fit_pairs(pairs: [(F64, F64)]) -> Fan { fit_rows(at_900_watts(pairs)) }

// Returns a row at each 1,000 m³/h from 0.
pub fn evenly(pressures: [F64]) -> List<Row> {
  at_900_watts(List.filled_by(pressures.size, i => (1000.0 * F64(i), pressures[i])))
}

pub fn fit_evenly(pressures: [F64]) -> Fan { fit_rows(evenly(pressures)) }

// Returns the spline alone, for evenly spaced readings, with x going from 0 to 1.
pub fn spline_of(pressures: [F64]) -> Spline {
  spline.fit(List.filled_by(pressures.size, i => {
    Sample { x: F64(i) / F64(pressures.size - 1), y: pressures[i] }
  }))
}

// A bench that's set to a few airflows, and read `repeats` times at each with some scatter.
pub fn stepped_rows(seed: u8, repeats: Int, scatter: F64) -> List<Row> {
  var rng = random.new(Int(seed))
  List.filled_by(8 * repeats, i => {
    step = F64(i / repeats)
    pressure = 400.0 - 10.0 * step - 4.0 * step * step + scatter * F64(rng.between(-2, 2))
    (500.0 * step, pressure, 900.0 + F64(rng.below(20)))
  })
}

// A log is a list of throttle settings, each with its own rows.
pub type Log = List<List<Row>>

pub fn fit_log(log: Log) -> Fan { fit_rows(log.flat_map(rows => rows)) }

pub fn stable_from(fan: Fan) -> F64 { fan.at(1000).stall_flow else fan.points[0].flow }
