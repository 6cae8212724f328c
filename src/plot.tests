fn square() -> Plot {
  Plot(Axis("x", 100.0, 10, 0.0, 200.0), Axis("y", 100.0, 10, 200.0, 0.0))
}

test "an axis ends at the first round number that covers its values" {
  labels = Axis("x", 2300.0, 6, 0.0, 100.0).ticks().map(tick => tick.1)
  expect labels == ["0", "500", "1,000", "1,500", "2,000", "2,500"]
}

test "zero is at the bottom left" {
  expect square().spot(25.0, 10.0) == Spot { x: 50.0, y: 180.0 }
}

test "a label takes the first place that's inside the plot and free" {
  var plot = square()
  choices = [1.0, 50.0, 55.0, 150.0].map(x => Spot { x, y: 100.0 })
  for _ in 0..3 { plot.label(:body, "word", choices) }
  expect plot.taken.map(area => area.center.x) == [50.0, 150.0]
}
