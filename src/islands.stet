// Efficiency islands: the parts of the chart where the fans are at least so efficient.
//
// The fan laws keep efficiency constant along a parabola through the origin. So an island is a
// stretch of the fastest curve, swept along those parabolas to the slowest.
import ./numbers { round_step }
import ./point { Point, between }

const contour_segments = 24

// `edge` is a stretch of the fastest curve that's at least `level` percent efficient. `shores` are
// those of its ends that are at just that level, and not where the curve itself ends.
pub data Island { level: F64, edge: List<Point>, shores: List<Point> }

// Returns `count` round percentages that are just below `best`, the lowest first.
pub fn levels(best: F64, count: Int) -> List<F64> {
  require best > 0.0, 0 <= count <= 7

  step = round_step(best / 20.0)
  highest = (best / step).ceil() - 1.0
  List.filled_by(count, i => (highest - F64(count - 1 - i)) * step)
}

fn find_shore(outside: Point, inside: Point, level: F64) -> Point {
  var low = outside, high = inside
  for _ in 0..40 {
    middle = low.toward(high, 0.5)
    if middle.efficiency() < level { low = middle } else { high = middle }
  }

  high
}

// There's more than one island at a level if the curve has more than one peak of efficiency.
pub fn at_level(curve: [Point], level: F64) -> List<Island> {
  var islands = List<Island>(), start = 0
  for run in curve.chunks_by(point => point.efficiency() >= level) {
    end = start + run.size
    if run[0].efficiency() >= level {
      var before = List<Point>(), after = List<Point>()
      if start > 0 {
        before.push(find_shore(curve[start - 1], curve[start], level))
      }

      if end < curve.size { after.push(find_shore(curve[end], curve[end - 1], level)) }
      islands.push(Island { level, edge: before + run + after, shores: before + after })
    }

    start = end
  }

  islands
}

// Returns the line of equal efficiency from a point down to `slowest` times its speed.
pub fn contour(point: Point, slowest: F64) -> List<Point> {
  List.filled_by(contour_segments + 1, i => {
    point.scaled(between(1.0, slowest, F64(i) / F64(contour_segments)))
  })
}

pub fn Island.outline(self, slowest: F64) -> List<Point> {
  @edge
    + contour(@edge[@edge.size - 1], slowest)
    + @edge.map(point => point.scaled(slowest)).reversed()
    + contour(@edge[0], slowest).reversed()
}
