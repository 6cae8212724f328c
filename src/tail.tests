import random
import ./sample_rows { fit_evenly, fit_pairs }

// `dip` peaks at 1,100 m³/h, and `cliff` jumps by 100 Pa at 1,000, which the fit can't follow.
type Stall = no_stall | dip | cliff

// This is 400 Pa at no flow. It's down to 20 Pa at 2,579 m³/h, and is a level 8 Pa from 3,125.
fn Stall.true_pressure(self, flow: F64) -> F64 {
  sound = 8.0 + 392.0 * max(0.0, 1.0 - flow / 3125.0).powi(2)
  match self {
    :no_stall => sound
    :dip => sound - 150.0 * (-((flow - 750.0) / 200.0).powi(2)).exp()
    :cliff => if flow < 1000.0 { sound - 0.1 * flow } else { sound }
  }
}

test "scatter in the tail neither makes a stall nor hides one" {
  (stall, steps, scatter) = (each(Stall.all), each(40, 60, 200), each(0.0, 2.0, 7.5))
  var rng = random.new(steps)
  for _ in 0..20 {
    pairs = List.filled_by(steps + 1, i => {
      flow = 5000.0 * F64(i) / F64(steps)
      error = if flow < 3125.0 { 0.0 } else { scatter * F64(rng.between(-1, 1)) }
      (flow, stall.true_pressure(flow) + error)
    })

    curve = fit_pairs(pairs).at(1000)
    if stall == :no_stall {
      expect curve.stall_flow is none
    } else {
      expect curve.stall_flow is some(flow) and 1000.0 <= flow < 1250.0
    }

    // Only the tail is ever left off.
    expect curve.points.last() is some(last) and last.flow > 2579.0 and last.pressure < 20.0
  }
}

test "a rise to just 5% is in the tail, and one that goes any higher is a stall" {
  (top, percent) = (each(100.0, 240.0, 400.0, 517.0, 900.0), each(4.99, 5.0, 5.01))

  // This parabola is lowest at `valley`, and rises from there to `percent` of its top. At 3,500
  // m³/h that leaves the last two readings level, so the rise is only the fit's.
  valley = each(3400.0, 3500.0)
  root = valley / 500.0
  bend = top * (1.0 - percent / 100.0) / (4.0 * (root - 4.0))
  curve = fit_evenly([0.0, 1.0, 2.0, 3.0, 4.0].map(q => top + bend * q * (q - root))).at(1000)
  ending = (curve.points[curve.points.size - 1].flow, curve.stall_flow)
  expect ending
    == if percent <= 5.0 or valley == 3500.0 { (valley, none) } else { (4000.0, some(4000.0)) }
}

test "a rise in the readings that the fit misses is a stall only if it goes above the tail" {
  peak = each(18.0, 23.0)
  fitted = fit_evenly(
    [400.0, 351.0, 306.0, 264.0, 225.0, 189.0, 156.0, 127.0, 100.0, 77.0, 57.0, 40.0, 26.0, 18.0]
      + [0.0, peak, 0.0, 0.0, 0.0, 0.0]
  )
  expect fitted.misfit.is_poor()
  expect (fitted.at(1000).stall_flow is none) == (peak < 20.0)
}
