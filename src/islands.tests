// Returns a curve whose points have these efficiencies, at 3,600 m³/h, 7,200 m³/h and so on.
fn curve_with(efficiencies: [F64]) -> List<Point> {
  List.filled_by(efficiencies.size, i => {
    Point { flow: 3600.0 * F64(i + 1), pressure: efficiencies[i], power: 100.0 * F64(i + 1) }
  })
}

test "the levels are round numbers below the best efficiency" {
  expect levels(73.6, 6) == [45.0, 50.0, 55.0, 60.0, 65.0, 70.0]
  expect levels(70.0, 6) == [40.0, 45.0, 50.0, 55.0, 60.0, 65.0]
  expect levels(18.5, 6) == [13.0, 14.0, 15.0, 16.0, 17.0, 18.0]
}

test "two peaks make two islands, and the curve's end isn't a shore" {
  islands = at_level(curve_with([40.0, 60.0, 40.0, 60.0]), 50.0)
  expect islands.map(island => island.shores.map(shore => shore.flow.round()))
    == [[5400.0, 9000.0], [12_600.0]]
}

type Percent = Int where 1 <= it <= 99

test "the islands have every point that's efficient enough, and no other" (
  efficiencies: List<Percent>,
  level: Percent,
) {
  curve = curve_with(efficiencies.map(percent => F64(percent)))
  islands = at_level(curve, F64(level) + 0.5)
  for i, point in curve {
    expect islands.any(island => island.edge.has(point)) == (efficiencies[i] > level)
  }

  for island in islands {
    expect island.outline(0.4).all(point => point.efficiency() > island.level - 1e-6)
    for shore in island.shores {
      expect contour(shore, 0.4).all(point => point.efficiency().is_near(island.level, 1e-6))
    }
  }
}
