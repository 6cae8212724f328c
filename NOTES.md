# Notes

## Open questions
- **Should efficiency include the motor's losses?** Under the spec's fan laws, efficiency is constant
  along a parabola through the origin, so its contours can't close by themselves. For now an island
  is closed by the slowest and the fastest speed, and power is whatever the bench measured.
- **Where does the unstable stretch begin?** For now it's every airflow up to the last peak of the
  fitted pressure. That includes the falling part on the left of a stall dip, where the fan is
  already stalled.
- **May a speed be recommended if it has one good crossing and some unstable ones?** For now it may
  not, since nothing makes the fan settle at the good one.
- **May two fans run at different speeds?** For now they may be different models, in parallel or in
  series, but they share one speed.

## Rules that must always hold
1. The speed that I'm told to use is one that my motor offers, gives me the airflow that I need, and
   doesn't put a fan in its unstable stretch.
2. No other such speed uses less power, and if there is such a speed, I'm told of one.
3. I see every point where the fans could run in my duct, and no point where they couldn't.
4. No curve or duty point claims an airflow beyond what was measured, scaled to that speed.
5. At another speed, flow goes with the speed, pressure with its square and power with its cube.
6. A reading that can't be right is refused, and never quietly left out of the chart.
