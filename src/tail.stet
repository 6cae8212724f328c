// A fan's tail is the stretch near free delivery where its pressure is too low for the readings to
// settle what happens. It may be empty.
import ./fitting { Evidence, Fit }
import ./point { Point, fall_to, top_pressure }

// Returns 5% of the highest fitted pressure. The extra millionth keeps a pressure of just 5% from
// going over by the fit's rounding.
pub fn pressure_limit(fitted: [Point]) -> F64 { (0.05 + 1e-6) * top_pressure(fitted) }

// Returns the flow beyond which the fit and the evidence both stay at or under `pressure_limit`.
// A curve's end goes by the settings, and the search for a stall by whichever evidence it searches.
pub fn start(fit: Fit, evidence: Evidence) -> F64 {
  (fitted, limit) = (fit.points, pressure_limit(fit.points))
  last_high = fitted.find_last_where(point => point.pressure > limit) else return fitted[0].flow
  fit_flow = fitted.get(last_high + 1).map(next => fall_to(limit, fitted[last_high], next).flow)
    else fitted[last_high].flow
  measured = fit.measured(evidence).last_where(point => point.pressure > limit) else return fit_flow
  max(fit_flow, measured.flow)
}
