// Numbers as the report and the chart show them.

// Shows a whole number from 100 up, and three significant digits below that, to six places at most.
pub fn show(x: F64) -> Text {
  if x.abs() < 5e-7 { return "0" }
  places = (2.0 - x.abs().log10().floor()).to_int_clamped(0, 6)
  x.to_fixed(places).without_trailing_zeros().with_commas()
}

expect [0.0, -1e-12, 0.012345, 2.5, 99.96, 640.4, 12_000.0].map(x => show(x))
  == ["0", "0", "0.0123", "2.5", "100", "640", "12,000"]
