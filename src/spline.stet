// Fits a smooth curve to noisy samples, by a penalized cubic B-spline (Eilers and Marx, 1996).
//
// One polynomial can't follow a stall dip without rippling elsewhere, and a ripple would be taken
// for an unstable stretch. The spline is only as flexible as the samples call for, and at its
// stiffest it's the least-squares parabola.

const intervals = 24
const weight_count = intervals + 3

// Third differences are what's penalized, so a parabola, with its three terms, costs nothing.
const third_difference = [-1.0, 3.0, -3.0, 1.0]
const parabola_terms = 3

// A few samples can't tell a dip from scatter, and the likelihood alone would smooth the dip away.
// So it's taken that scatter is seldom above this share of the largest sample, as firmly as if that
// many more samples had shown it. Plenty of noisy samples still outweigh that.
const usual_scatter = 0.01
const belief_in_samples = 6.0

// A curve that's forced through two close samples can swing far out on both sides. So it may swing
// only this share of the largest sample further than a parabola would.
const most_extra_swing = 0.05

// The samples that are fitted have an x from 0 to 1.
pub data Sample { x: F64, y: F64 }

pub type Spline { weights: List<F64> }

// Returns the index of the first of the four weights that matter at x, and how much each does.
fn basis(x: F64) -> (Int, [F64; 4]) {
  // x = 1 belongs to the last interval, and the intervals at the ends go on past them.
  first = (x * F64(intervals)).floor().to_int_clamped(0, intervals - 1)
  t = x * F64(intervals) - F64(first)
  u = 1.0 - t
  (
    first,
    [
      u * u * u / 6.0,
      (4.0 - 6.0 * t * t + 3.0 * t * t * t) / 6.0,
      (4.0 - 6.0 * u * u + 3.0 * u * u * u) / 6.0,
      t * t * t / 6.0,
    ],
  )
}

fn dot(a: [F64], b: [F64]) -> F64 {
  var total = 0.0
  for i, x in a { total += x * b[i] }
  total
}

pub fn Spline.at(self, x: F64) -> F64 {
  (first, shares) = basis(x)
  dot(shares, @weights[first..first + 4])
}

// Returns how far the curve strays, between two neighboring samples, beyond its values at both.
pub fn Spline.swing(self, sorted_samples: [Sample]) -> F64 {
  var worst = 0.0
  for i in 1..4 * intervals {
    x = F64(i) / F64(4 * intervals)
    next = sorted_samples.partition_point(sample => sample.x < x)
    (before, after) = (@at(sorted_samples[next - 1].x), @at(sorted_samples[next].x))
    worst = max(worst, max(@at(x) - max(before, after), min(before, after) - @at(x)))
  }

  worst
}

pub fn largest(samples: [Sample]) -> F64 {
  samples.map(sample => sample.y.abs()).max() else panic("there are samples")
}

// The normal equations of a least-squares problem in the spline's weights.
type Equations { matrix: List<List<F64>>, right: List<F64> }

fn Equations.new() -> Equations {
  zeros = List.filled(weight_count, 0.0)
  Equations { matrix: List.filled(weight_count, zeros), right: zeros }
}

// Asks that the four weights from `first` on, times `shares`, add up to `target`.
fn Equations.add(edit self, first: Int, shares: [F64; 4], target: F64, importance: F64) {
  for i in 0..4 {
    @right[first + i] += importance * shares[i] * target
    for j in 0..4 {
      @matrix[first + i][first + j] += importance * shares[i] * shares[j]
    }
  }
}

// Returns the solution, and the logarithm of the determinant. The matrix is positive definite, so
// the elimination needs no pivoting.
fn Equations.solve(take self) -> (Spline, F64) {
  var log_determinant = 0.0
  for i in 0..weight_count {
    log_determinant += @matrix[i][i].ln()
    for row in i + 1..weight_count {
      factor = @matrix[row][i] / @matrix[i][i]
      for column in i..weight_count { @matrix[row][column] -= factor * @matrix[i][column] }
      @right[row] -= factor * @right[i]
    }
  }

  var weights = List.filled(weight_count, 0.0)
  for i in reverse 0..weight_count {
    weights[i] = (@right[i] - dot(@matrix[i][i + 1..], weights[i + 1..])) / @matrix[i][i]
  }

  (Spline { weights }, log_determinant)
}

// `score` is the negated restricted likelihood (REML), so the lowest is the best.
type Trial { spline: Spline, score: F64 }

fn try_stiffness(samples: [Sample], unpenalized: Equations, stiffness: F64) -> Trial {
  var equations = copy unpenalized
  for first in 0..intervals { equations.add(first, third_difference, 0.0, stiffness) }
  (spline, log_determinant) = equations.solve()

  // No sample is trusted past six digits, so that rounding doesn't decide among exact fits.
  var cost = F64.smallest_normal()
  for sample in samples {
    cost += (spline.at(sample.x) - sample.y).powi(2) + (1e-6 * sample.y).powi(2)
  }

  for first in 0..intervals {
    cost += stiffness * dot(third_difference, spline.weights[first..first + 4]).powi(2)
  }

  spare_samples = F64(samples.size - parabola_terms)
  var score = spare_samples * cost.ln() + log_determinant - F64(intervals) * stiffness.ln()
  usual_cost = spare_samples * (usual_scatter * largest(samples)).powi(2)
  if cost > usual_cost > 0.0 { score += belief_in_samples * (cost / usual_cost).ln() }
  Trial { spline, score }
}

// Returns whether there's a sample at each end and one well between them, as a parabola needs.
pub fn can_fit(samples: [Sample]) -> Bool {
  samples.any(sample => sample.x == 0.0)
    and samples.any(sample => 0.02 <= sample.x <= 0.98)
    and samples.any(sample => sample.x == 1.0)
}

// The samples have to be in order of x.
pub fn fit(samples: [Sample]) -> Spline {
  require can_fit(samples), every i in 1..samples.size { samples[i - 1].x <= samples[i].x }

  var equations = Equations.new()
  for sample in samples {
    (first, shares) = basis(sample.x)
    equations.add(first, shares, sample.y, 1.0)
  }

  // These run from a curve through every sample to what's nearly a parabola.
  var trials = List<Trial>()
  for half_decades in -16..=10 {
    stiffness = F64(samples.size) * (10.0).pow(F64(half_decades) / 2.0)
    trials.push(try_stiffness(samples, equations, stiffness))
  }

  most_swing = trials[trials.size - 1].spline.swing(samples) + most_extra_swing * largest(samples)
  trials.retain(trial => trial.spline.swing(samples) <= most_swing)
  best = trials.min_by(trial => trial.score) else panic("the stiffest is always kept")
  best.spline
}
