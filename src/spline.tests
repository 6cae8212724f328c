import random

fn sampled(count: Int, f: fn(F64) -> F64) -> List<Sample> {
  List.filled_by(count, i => {
    x = F64(i) / F64(count - 1)
    Sample { x, y: f(x) }
  })
}

fn worst_error(spline: Spline, truth: fn(F64) -> F64) -> F64 {
  sampled(201, truth).map(sample => (spline.at(sample.x) - sample.y).abs()).max() else panic("none")
}

type SampleCount = Int where 3 <= it <= 40

test "samples of a parabola give that parabola" (a: i8, b: i8, c: i8, count: SampleCount) {
  spline = fit(sampled(count, x => F64(a) + F64(b) * x + F64(c) * x * x))
  expect worst_error(spline, x => F64(a) + F64(b) * x + F64(c) * x * x) < 1e-4
}

fn with_dip(x: F64) -> F64 {
  400.0 - 380.0 * x * x - 120.0 * (-((x - 0.3) / 0.12).powi(2)).exp()
}

test "a stall dip is followed to within 1% of the pressure" {
  expect worst_error(fit(sampled(each(15, 30, 200), with_dip)), with_dip) < 4.0
}

test "noise is smoothed away, and doesn't become ripples" {
  var rng = random.new(each(0..20))
  spline = fit(sampled(40, x => 400.0 - 100.0 * x - 280.0 * x * x + 4.0 * rng.normal()))
  expect worst_error(spline, x => 400.0 - 100.0 * x - 280.0 * x * x) < 8.0
  expect every i in 0..100 { spline.at(F64(i + 1) / 100.0) < spline.at(F64(i) / 100.0) }
}

test "samples that huddle at the two ends can't be fitted" {
  expect not can_fit([0.0, 0.001, 0.999, 1.0].map(x => Sample { x, y: 1.0 }))
}
