// Numbers as the report and the chart show them.

// Shows a whole number from 100 up, and three significant digits below that, to six places at most.
pub fn show(x: F64) -> Text {
  if x.abs() < 5e-7 { return "0" }
  places = (2.0 - x.abs().log10().floor()).to_int_clamped(0, 6)
  x.to_fixed(places).without_trailing_zeros().with_commas()
}

expect [0.0, -1e-12, 0.012345, 2.5, 99.96, 640.4, 12_000.0].map(x => show(x))
  == ["0", "0", "0.0123", "2.5", "100", "640", "12,000"]

// Returns the smallest of 1, 2 or 5 times a power of ten that's at least `least`.
pub fn round_step(least: F64) -> F64 {
  require least > 0.0

  power = (10.0).pow(least.log10().floor())
  for factor in [1.0, 2.0, 5.0] {
    if factor * power >= least { return factor * power }
  }

  10.0 * power
}

expect [0.11, 1.0, 30.0, 501.0].map(least => round_step(least)) == [0.2, 1.0, 50.0, 1000.0]

// Shows `count` times a round step, with all the places that the step has.
pub fn multiple(step: F64, count: Int) -> Text {
  places = (-step.log10()).ceil().to_int_clamped(0, 100)
  (step * F64(count)).to_fixed(places).without_trailing_zeros().with_commas()
}

expect [multiple(0.1, 3), multiple(0.05, 0), multiple(500.0, 3)] == ["0.3", "0", "1,500"]
