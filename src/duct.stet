// A duct's resistance, and the points where it crosses a rig's curve.
import ./point { Amount, Point, Positive }
import ./rig { Branch, State }

// The duct takes `pressure` to carry `flow`. `fixed` is the part of that pressure which doesn't
// depend on the flow, and the rest goes with the flow's square.
pub data Duct { flow: Positive, pressure: Positive, fixed: Amount = 0.0 } where fixed < pressure

fn Duct.resistance(self) -> F64 { (@pressure - @fixed) / (@flow * @flow) }

pub fn Duct.pressure_at(self, flow: F64) -> F64 { @fixed + @resistance() * flow * flow }

// Returns the flow at which the duct takes `pressure`.
pub fn Duct.flow_at(self, pressure: F64) -> F64 {
  require pressure >= @fixed

  ((pressure - @fixed) / @resistance()).sqrt()
}

// The straight line between two neighboring states of a branch, as the duct sees it.
type Segment { from: Point, to: Point }

// A place on a segment. The steps are as fine as a float can count.
const last_step = 1 << 53
type Step = Int where 0 <= it <= last_step

fn part_at(step: Step) -> F64 { F64(step) / F64(last_step) }

fn Segment.at(self, step: Step) -> Point { @from.toward(@to, part_at(step)) }

// Returns how far the fit's rounding may have moved a pressure: a millionth of the highest.
fn rounding_slack(branches: [Branch]) -> F64 {
  var slack = 0.0
  for branch in branches {
    for state in branch.states {
      if 1e-6 * state.total.pressure > slack { slack = 1e-6 * state.total.pressure }
    }
  }

  slack
}

// Returns the pressure that the fans have to spare.
fn Duct.surplus(self, point: Point) -> F64 { point.pressure - @pressure_at(point.flow) }

type Side = below | on | above

// A point is on the duct's curve if only rounding could tell them apart, so that a touch, or a
// crossing at the very end of a curve, isn't lost.
fn Duct.side(self, point: Point, slack: F64) -> Side {
  surplus = @surplus(point)
  if surplus.abs() <= slack { :on } else if surplus > 0.0 { :above } else { :below }
}

// A segment is straight and the duct's curve is a parabola, so they can cross twice. This returns
// the step between the crossings, where the two have the same slope, or else the last step.
fn Duct.turning_step(self, segment: Segment) -> Step {
  run = segment.to.flow - segment.from.flow
  if run == 0.0 { return last_step }
  slope = (segment.to.pressure - segment.from.pressure) / run
  part = (slope / (2.0 * @resistance()) - segment.from.flow) / run
  if 0.0 < part < 1.0 { (part * F64(last_step)).to_int_clamped(0, last_step) } else { last_step }
}

// Returns the step just before the one crossing between two steps on opposite sides of the duct.
fn Duct.bisect(self, segment: Segment, start: Step, end: Step) -> Step {
  starts_above = @surplus(segment.at(start)) > 0.0
  var low = start, high = end
  while high - low > 1 {
    middle = (low + high) / 2
    if (@surplus(segment.at(middle)) > 0.0) == starts_above { low = middle } else { high = middle }
  }

  low
}

// Returns where the fans reach the duct's curve, after `start` and up to `end`. If they're on it
// already, that's still the crossing that came before.
fn Duct.arrival(self, segment: Segment, start: Step, end: Step, slack: F64) -> Step? {
  (before, after) = (@side(segment.at(start), slack), @side(segment.at(end), slack))
  if before == :on or before == after { return none }
  if after == :on { end } else { @bisect(segment, start, end) }
}

fn Duct.segment_crossings(self, from: State, to: State, slack: F64) -> List<State> {
  segment = Segment { from: from.total, to: to.total }
  turn = @turning_step(segment)
  var found = List<State>()
  if @arrival(segment, 0, turn, slack) is some(step) { found.push(from.toward(to, part_at(step))) }
  if @arrival(segment, turn, last_step, slack) is some(step) {
    found.push(from.toward(to, part_at(step)))
  }

  found
}

fn Duct.branch_crossings(self, states: [State], slack: F64) -> List<State> {
  var found = List<State>()
  if @side(states[0].total, slack) == :on { found.push(states[0]) }
  for i in 1..states.size {
    found.append(@segment_crossings(states[i - 1], states[i], slack))
  }

  found
}

// Returns every state in which the fans give just the pressure that the duct takes, by flow.
pub fn Duct.crossings(self, branches: [Branch]) -> List<State> {
  slack = rounding_slack(branches)
  var found = List<State>()
  for branch in branches {
    // Branches share their ends, so two of them may find the same crossing.
    for crossing in @branch_crossings(branch.states, slack) { found.push_unique(crossing) }
  }

  found.sorted_by(crossing => crossing.total.flow)
}
