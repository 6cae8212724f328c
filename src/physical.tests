import random
import ./sample_rows { at_900_watts, evenly, refusal, spline_of }

test "readings that don't make a curve are refused" {
  too_few = "a fit needs readings at three clearly different airflows"
  expect refusal([(5.0, 40.0, 9.0)]) == too_few
  expect refusal([(5.0, 40.0, 9.0), (5.0, 41.0, 9.0), (9.0, 30.0, 9.0)]) == too_few
  expect refusal([(500.0, 4.0, 9.0), (501.0, 3.0, 9.0), (502.0, 2.0, 9.0)]) == too_few

  level = each(0.0, 40.0)
  expect refusal([(0.0, level, 9.0), (5.0, level, 9.0), (9.0, level, 9.0)]).contains("change with")
  expect refusal([(0.0, 400.0, 40.0), (100.0, 399.0, 40.0), (3600.0, 0.0, 40.0)]).contains("100%")
}

test "a fit that would invent a peak, or stop short of the readings, is refused" {
  expect refusal(at_900_watts([(0.0, 400.0), (100.0, 450.0), (3000.0, 100.0)])).contains("swings")
  expect refusal(at_900_watts([(0.0, 400.0), (1000.0, 0.0), (1700.0, 0.0), (2700.0, 400.0)]))
    == "the fit reaches zero pressure before the readings do"
}

test "a fit whose power would go below zero is refused" {
  rows = [(0.0, 40.0, 900.0), (0.001, 30.0, 10.0), (0.002, 10.0, 1.0)]
  expect refusal(rows).contains("100%")
}

test "readings that start above zero aren't blamed for a fit that doesn't" {
  expect refusal(at_900_watts([(200.0, 19.0), (500.0, 20.0), (1200.0, 158.0), (3000.0, 9.0)]))
    == "the fitted pressure has to start above zero, and change with the airflow"
}

test "what a refusal says of the pressure is true of the readings or of the fit" {
  var rng = random.new(1), reasons = Set<Text>()
  for _ in 0..500 {
    pressures = List.filled_by(rng.between(3, 8), _ => {
      F64(if rng.chance(0.5) { rng.below(3) } else { rng.below(400) })
    })

    reason = refusal(evenly(pressures))
    curve = spline_of(pressures)
    reasons.add(reason)
    if reason.starts_with("the pressure has to start") {
      expect pressures[0] == 0.0 or pressures.min() == pressures.max()
    } else if reason.starts_with("the fitted pressure has to start") {
      expect curve.at(0.0) <= 0.0
    } else if reason.starts_with("the fit reaches zero") {
      expect any i in 0..=2400 { curve.at(F64(i) / 2400.0) <= 0.0 }
    }
  }

  expect reasons.count(reason => reason.contains("pressure")) == 3
}
