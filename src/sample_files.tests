// Files of readings, for the tests that run the whole command.

// `extra_heading` names a fifth column.
pub fn csv(rows: [Text], extra_heading: Str? = none) -> Text {
  ending = extra_heading.map(heading => ",{heading}") else ""
  "rpm,flow_m3h,pressure_pa,power_w{ending}\n{rows.join("\n")}\n"
}

// Returns a row at each `step` of airflow from 0. The power goes up by `power_step` at each.
pub fn even_rows(
  rpm: Int,
  step: Int,
  pressures: [Int],
  power: Int,
  power_step: Int = 0,
) -> List<Text> {
  List.filled_by(pressures.size, i => "{rpm},{step * i},{pressures[i]},{power + power_step * i}")
}

// At 1,000 rpm, pressure is 300 + 0.1 Q - 0.00005 Q², and power is 200 + 0.05 Q. So the peak is at
// 1,000 m³/h, and the best efficiency is at 2,000.
pub const hump =
  csv(["1000,0,300,200", "1000,1000,350,250", "1000,2000,300,300", "1000,3000,150,350"])

// This fan peaks at 1,200 m³/h and 372 Pa.
pub const arch = csv(even_rows(1000, 1200, [300, 372, 300, 84], power: 300, power_step: 120))

// At 1,000 rpm, pressure is 400 - 0.000025 Q², and power is 420 + 0.04 Q. So the fit goes through
// each reading, whichever airflows they're taken at.
pub fn roof(flows: [Int] = [0, 1000, 2000, 3000, 3600]) -> Text {
  csv(flows.map(flow => "1000,{flow},{400 - flow * flow / 40_000},{420 + flow / 25}"))
}

// Two readings at one airflow are 100 Pa apart, so the fit is poor.
pub const jagged =
  csv(["1000,0,300,200", "1000,1000,350,250", "1000,1000,250,250", "1000,3000,150,350"])

// This fan's pressures are all below the hump's.
pub const small = csv(["1000,0,50,9", "1000,50,40,9", "1000,99,9,9"])

// An airflow can't be negative.
pub const bad = csv(["900,-5,10,3"])

// This fan is measured up to 4,000 m³/h, and levels out in its tail at 3,800.
pub const levels_out = csv(even_rows(1400, 1000, [366, 201, 86, 21, 6], power: 200))
