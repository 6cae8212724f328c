// Seeks a stall in the readings themselves, since the fit may smooth one away.
import ./curve { last_peak }
import ./fitting { Evidence, Fit }
import ./point { Point, rounding_margin, top_pressure }
import ./tail

// Returns the flow at the top of the last such stall. `ended` is the fit up to the curve's end.
pub fn last_measured(fit: Fit, ended: [Point]) -> F64? {
  rule = if fit.misfit.is_poor_in_pressure() {
    poor_fit_rule(fit)
  } else {
    good_fit_rule(fit, ended)
  }

  last_rise(fit.measured(rule.evidence), rule, tail.start(fit, rule.evidence))
}

// A rise in the `evidence` is a stall if it's over `height` and `width`, and its foot is at a flow
// past `after` and not past `until`.
data Rule {
  evidence: Evidence,
  height: F64,
  width: F64 = -F64.infinity(),
  after: F64 = -F64.infinity(),
  until: F64 = F64.infinity(),
}

// A rise of no more than 3% of the highest pressure is never a stall.
fn least_height(measured: [Point]) -> F64 { top_pressure(measured) * 3.0 / 100.0 }

// A poor fit says nothing of where the fan is stable, so any clear rise counts. Repeats that
// disagree may be a stall's surging, so they aren't averaged away.
fn poor_fit_rule(fit: Fit) -> Rule {
  Rule { evidence: :readings, height: least_height(fit.readings) }
}

// With a good fit, a rise over no more than this share of the measured flows is only scatter.
const widest_scatter = 0.025

// With a good fit, a rise has to be wide too, and start where the curve is stable.
fn good_fit_rule(fit: Fit, ended: [Point]) -> Rule {
  // This keeps a rise that's just at a limit from going over it by the rounding of its decimals.
  margin = 1.0 + rounding_margin
  Rule {
    evidence: :settings,
    height: margin * least_height(fit.settings),
    width: margin * widest_scatter * (fit.highest_flow - fit.lowest_flow),
    after: last_peak(ended).map(i => ended[i].flow) else -F64.infinity(),
    until: ended[ended.size - 1].flow,
  }
}

// Returns the flow at the top of the last stall before the tail, however many of the sorted points
// it's spread over.
fn last_rise(measured: [Point], rule: Rule, tail_flow: F64) -> F64? {
  // Nothing in the tail is ever the top of a stall.
  claim if result is some(flow) { flow <= tail_flow }

  count = 1 + measured.size / 50
  points = if count == 1 {
    with_ties_in_any_order(measured)
  } else {
    moving_average(measured, count)
  }

  before_tail = points.filter(point => point.flow <= tail_flow)

  // `top` is the highest of the points from `far` on, which are those far enough past the foot.
  var top = try before_tail.last(), far = before_tail.size
  for i, foot in reverse before_tail {
    while far > i and before_tail[far - 1].flow - foot.flow > rule.width {
      far -= 1
      if before_tail[far].pressure > top.pressure { top = before_tail[far] }
    }

    is_stall = top.pressure - foot.pressure > rule.height
      and top.flow - foot.flow > rule.width
      and rule.after < foot.flow <= rule.until
    if is_stall { return top.flow }
  }

  none
}

// Ties are points at exactly the same airflow. No two settings are tied, so ties only matter with a
// poor fit, when every reading is searched. Sorting has put them in order of pressure, which says
// nothing of the fan.
fn group_ties(points: [Point]) -> List<[Point]> { points.chunks_by(point => point.flow) }

// Ties count as a rise if they would in any order, so the lowest is put both before and after the
// others.
fn with_ties_in_any_order(points: [Point]) -> List<Point> {
  group_ties(points).flat_map(ties => ties + [ties[0]])
}

// Returns, for each point, the average pressure of all those at its flow. Otherwise the sorting
// alone would turn their scatter into a rise in a moving average.
fn average_ties(points: [Point]) -> List<F64> {
  var pressures = List<F64>()
  for ties in group_ties(points) {
    var total = 0.0
    for point in ties { total += point.pressure }
    pressures.grow_by(ties.size, total / F64(ties.size))
  }

  pressures
}

// An average spans at most this share of the measured flows, which is a little more than in any
// evenly spaced log. Where a log is sparse, a wider one would smooth a stall away.
const widest_average = 0.025

// Averages up to `count` neighbors, so that a long log's scatter isn't taken for a rise. An average
// is put at the last of its flows.
fn moving_average(points: [Point], count: Int) -> List<Point> {
  pressures = average_ties(points)
  width = widest_average * (points[points.size - 1].flow - points[0].flow)
  var averages = List<Point>(), total = 0.0, end = 0
  for start, first in points {
    old_end = end
    while end < min(start + count, points.size) and points[end].flow <= first.flow + width {
      total += pressures[end]
      end += 1
    }

    // With no new point, it would only be a noisier part of the average before it.
    if end > old_end {
      averages.push(Point { ..points[end - 1], pressure: total / F64(end - start) })
    }

    total -= pressures[start]
  }

  averages
}
