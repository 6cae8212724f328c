// A study in words and tables.
import unicode
import ./advice { Advice, Demand, Outcome, Recommendation, overload, shortfall }
import ./air { Air }
import ./fan { Fan }
import ./numbers { show }
import ./point { Point, Positive }
import ./rig { Share, State }
import ./study { Speed, Study }

fn describe_fit(name: Str, fan: Fan) -> Text {
  (pressure, power) = (fan.misfit.pressure.to_fixed(1), fan.misfit.power.to_fixed(1))
  summary = "{name}: {fan.bench.readings.size.with_commas()} readings, "
    + "fitted to within {pressure}% in pressure and {power}% in power."
  if not fan.misfit.is_poor() { return summary }
  "{summary} Warning: that's a poor fit, so check the readings or add more."
}

pub fn describe_fits(study: Study) -> List<Text> {
  fans = study.rig.fans()
  var lines = List.filled_by(fans.size, i => describe_fit(study.names[i], fans[i]))
  lines.dedup()
  lines
}

pub fn title(study: Study) -> Text {
  :two(arrangement, _, _) = study.rig else return study.names[0]
  "{study.names[0]} (A) and {study.names[1]} (B) in {arrangement.name}"
}

// Says where each of two fans runs. For one fan there's nothing to add.
pub fn describe_shares(state: State) -> List<Text> {
  [a, b] = state.shares else return []
  [describe_share("A", a), describe_share("B", b)]
}

fn describe_share(letter: Str, share: Share) -> Text {
  "{letter}: {describe_point(share.point)}{if share.is_stable() { "" } else { ", unstable" }}"
}

pub fn describe_air(air: Air) -> Text {
  "The air is at {show(air.celsius)} °C and {show(air.altitude)} m, "
    + "and weighs {show(air.density())} kg/m³."
}

pub fn describe_cold_start(air: Air) -> Text {
  "A cold start is at {show(air.celsius)} °C, and the air weighs {show(air.density())} kg/m³."
}

pub fn describe_drive(study: Study) -> Text {
  (slowest, fastest) = (study.speeds[0].rpm.with_commas(), study.fastest().rpm.with_commas())
  "A variable drive offers every speed from {slowest} to {fastest} rpm."
}

pub fn describe_demand(demand: Demand, given_air: Air?) -> Text {
  subject = if given_air is none { "The duct" } else { "In standard air the duct" }
  duct = demand.duct
  fixed = if duct.fixed > 0.0 { ", of which {show(duct.fixed)} Pa is fixed" } else { "" }
  "{subject} takes {show(duct.pressure)} Pa at {show(duct.flow)} m³/h{fixed}. "
    + "{show(demand.need)} m³/h is needed."
}

pub fn describe_point(point: Point) -> Text {
  "{show(point.flow)} m³/h at {show(point.pressure)} Pa, for {show(point.power)} W"
}

pub fn no_choice(demand: Demand) -> Text {
  if demand.has_checks() { return "No speed passes every check." }
  "No speed gives the airflow that's needed and is sure to be stable."
}

pub fn describe_load(best: Recommendation) -> Text {
  "The highest load on a motor is {show(best.highest_load)} W."
}

fn describe_choice(advice: Advice) -> Text {
  best = advice.best else return no_choice(advice.demand)
  choice =
    "Recommended: {best.rpm.with_commas()} rpm, which gives {describe_point(best.duty.total)}."
  if advice.demand.has_checks() { "{choice}\n{describe_load(best)}" } else { choice }
}

// Each has its own table of crossings.
pub type Phase = running | cold

pub fn Phase.crossings(self, outcome: Outcome) -> [State] {
  match self {
    :running => outcome.crossings
    :cold => outcome.cold_crossings
  }
}

fn describe_overload(crossing: State, motor: Positive?) -> Text? {
  overload(crossing, motor).map(watts => "{show(watts)} W over the rating")
}

// Says why a crossing is recommended or isn't.
pub fn remark(advice: Advice, outcome: Outcome, phase: Phase, crossing: State) -> Text {
  demand = advice.demand
  if not crossing.is_stable() { return "unstable" }
  if phase == :cold { return describe_overload(crossing, demand.motor) else "fine" }
  if shortfall(crossing, demand.need) is some(flow) { return "{show(flow)} m³/h short" }
  if describe_overload(crossing, demand.motor) is some(words) { return words }
  match outcome.verdict(demand) {
    :no_crossing | :unstable | :too_little_air | :overloaded => "may not settle here"
    :fails_cold_start => "fails a cold start"
    :adequate => if advice.best?.rpm == outcome.rpm { "recommended" } else { "adequate" }
  }
}

pub const no_crossing = "no crossing in the measured range"

// Returns a point's flow, pressure, power and efficiency.
pub fn cells(point: Point) -> List<Text> {
  [show(point.flow), show(point.pressure), show(point.power), "{point.efficiency().to_fixed(0)}%"]
}

fn speed_row(speed: Speed) -> List<Text> {
  rpm = speed.rpm.with_commas()
  branch = speed.stable_branch() else return [rpm, "none", "", "", "", ""]
  points = branch.totals()
  best = branch.most_efficient()
  [rpm, "{show(points[0].flow)} to {show(points[points.size - 1].flow)}"] + cells(best)
}

fn speed_table(speeds: [Speed]) -> Text {
  header: List<Text> = ["rpm", "stable m³/h", "best at m³/h", "Pa", "W", "eff."]
  unicode.format_table([header] + speeds.map(speed_row), List.filled(6, unicode.Align.right))
}

fn crossing_table(advice: Advice, phase: Phase) -> Text {
  var rows: List<List<Text>> = [["rpm", "m³/h", "Pa", "W", "eff.", ""]]
  for outcome in advice.outcomes {
    rpm = outcome.rpm.with_commas()
    crossings = phase.crossings(outcome)
    if crossings.is_empty() { rows.push([rpm, "", "", "", "", no_crossing]) }
    for crossing in crossings {
      rows.push([rpm] + cells(crossing.total) + [remark(advice, outcome, phase, crossing)])
      for line in describe_shares(crossing) { rows.push(["", "", "", "", "", "  {line}"]) }
    }
  }

  unicode.format_table(rows, [:right, :right, :right, :right, :right, :left])
}

pub fn write(study: Study) -> Text {
  var parts: List<Text> = [describe_fits(study).join("\n") + "\n"]
  if study.rig is :two(_, _, _) { parts.push(title(study) + "\n") }
  if study.given_air is some(air) { parts.push(describe_air(air) + "\n") }
  if study.has_drive() { parts.push(describe_drive(study) + "\n") }
  parts.push(speed_table(study.speeds))
  if study.advice is some(advice) {
    parts.push(describe_demand(advice.demand, study.given_air) + "\n")
    parts.push(crossing_table(advice, :running))
    if advice.demand.cold is some(air) {
      parts.push(describe_cold_start(air) + "\n")
      parts.push(crossing_table(advice, :cold))
    }

    parts.push(describe_choice(advice) + "\n")
  }

  parts.join("\n")
}
