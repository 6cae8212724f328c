// A duct's resistance, and the points where it crosses a rig's curve.
part duct_rules

import ./air { Air }
import ./point { Amount, Point, Positive }
import ./rig { Branch, State }

// The duct takes `pressure` to carry `flow` of standard air. `fixed` is the part of that pressure
// which is always the same. The rest goes with the flow's square, and with the `relative_density`
// of the air that's in the duct.
pub data Duct {
  flow: Positive,
  pressure: Positive,
  fixed: Amount = 0.0,
  relative_density: F64 = 1.0,
} where fixed < pressure

pub fn Duct.filled_with(self, air: Air) -> Duct {
  claim result.flow == @flow and result.pressure == @pressure and result.fixed == @fixed
  claim identical(result.relative_density, air.relative_density())

  Duct { ..self, relative_density: air.relative_density() }
}

fn Duct.resistance(self) -> F64 { @relative_density * (@pressure - @fixed) / (@flow * @flow) }

pub fn Duct.pressure_at(self, flow: F64) -> F64 { @fixed + @resistance() * flow * flow }

// Returns the flow at which the duct takes `pressure`.
pub fn Duct.flow_at(self, pressure: F64) -> F64 {
  require pressure >= @fixed

  ((pressure - @fixed) / @resistance()).sqrt()
}

// The straight line between two neighboring states of a branch, as the duct sees it.
type Segment { from: Point, to: Point }

// A place on a segment. The steps are as fine as a float can count.
const last_step = 1 << 53
type Step = Int where 0 <= it <= last_step

fn part_at(step: Step) -> F64 {
  claim result == F64(step) / F64(1 << 53)

  F64(step) / F64(last_step)
}

fn Segment.at(self, step: Step) -> Point { @from.toward(@to, part_at(step)) }

// Returns how far the fit's rounding may have moved a pressure: a millionth of the highest.
fn rounding_slack(branches: [Branch]) -> F64 {
  claim result == 0.0 or any branch in branches {
    any state in branch.states { result == 1e-6 * state.total.pressure }
  }

  claim every branch in branches {
    every state in branch.states { not (1e-6 * state.total.pressure > result) }
  }

  var slack = 0.0
  for branch in branches {
    for state in branch.states {
      if 1e-6 * state.total.pressure > slack { slack = 1e-6 * state.total.pressure }
    }
  }

  slack
}

// Returns the pressure that the fans have to spare.
fn Duct.surplus(self, point: Point) -> F64 { point.pressure - @pressure_at(point.flow) }

type Side = below | on | above

// A point is on the duct's curve if only rounding could tell them apart, so that a touch, or a
// crossing at the very end of a curve, isn't lost.
fn Duct.side(self, point: Point, slack: F64) -> Side {
  surplus = @surplus(point)
  if surplus.abs() <= slack { :on } else if surplus > 0.0 { :above } else { :below }
}

// A segment is straight and the duct's curve is a parabola, so they can cross twice. This returns
// the step between the crossings, where the two have the same slope, or else the last step.
fn Duct.turning_step(self, segment: Segment) -> Step {
  run = segment.to.flow - segment.from.flow
  if run == 0.0 { return last_step }
  slope = (segment.to.pressure - segment.from.pressure) / run
  part = (slope / (2.0 * @resistance()) - segment.from.flow) / run
  if 0.0 < part < 1.0 { (part * F64(last_step)).to_int_clamped(0, last_step) } else { last_step }
}

// Returns the step just before the one crossing between two steps on opposite sides of the duct.
fn Duct.bisect(self, segment: Segment, start: Step, end: Step) -> Step {
  proved require start < end and are_across(self, segment.at(start), segment.at(end))
  claim result < end and are_across(self, segment.at(result), segment.at(result + 1))

  starts_above = @surplus(segment.at(start)) > 0.0
  var low = start, high = end
  while high - low > 1 {
    invariant (height(self, segment.at(low)) > 0.0) == starts_above
    invariant (height(self, segment.at(high)) > 0.0) != starts_above

    middle = (low + high) / 2
    if (@surplus(segment.at(middle)) > 0.0) == starts_above { low = middle } else { high = middle }
  }

  low
}

// Returns where the fans reach the duct's curve, after `start` and up to `end`. If they're on it
// already, that's still the crossing that came before.
fn Duct.arrival(self, segment: Segment, start: Step, end: Step, slack: F64) -> Step? {
  proved require start <= end
  claim if result is some(step) { meets(self, segment.from, segment.to, step, slack) }
  claim (result is not none) == reaches(self, segment.at(start), segment.at(end), slack)

  (before, after) = (@side(segment.at(start), slack), @side(segment.at(end), slack))
  if before == :on or before == after { return none }
  if after == :on { end } else { @bisect(segment, start, end) }
}

fn Duct.segment_crossings(self, from: State, to: State, slack: F64) -> List<State> {
  claim every crossing in result { is_crossing(self, crossing, from, to, slack) }
  claim if reaches(self, from.total, to.total, slack) { result.size > 0 }

  segment = Segment { from: from.total, to: to.total }
  turn = @turning_step(segment)
  var found = List<State>()
  if @arrival(segment, 0, turn, slack) is some(step) { found.push(from.toward(to, part_at(step))) }
  if @arrival(segment, turn, last_step, slack) is some(step) {
    found.push(from.toward(to, part_at(step)))
  }

  found
}

fn Duct.branch_crossings(self, branch: Branch, slack: F64) -> List<State> {
  claim every crossing in result { is_on_branch(self, crossing, branch, slack) }
  claim every i in 1..branch.states.size {
    if must_cross(self, branch, i, slack) {
      any crossing in result {
        is_crossing(self, crossing, branch.states[i - 1], branch.states[i], slack)
      }
    }
  }

  states = branch.states
  var found = List<State>()
  if @side(states[0].total, slack) == :on { found.push(states[0].toward(states[1], part_at(0))) }
  prove if touches(self, states[0].total, slack) {
    is_crossing(self, found[0], states[0], states[1], slack)
  }

  for i in 1..states.size {
    invariant if touches(self, states[0].total, slack) {
      found.size > 0 and is_crossing(self, found[0], states[0], states[1], slack)
    }

    invariant every j in 1..i {
      if reaches(self, states[j - 1].total, states[j].total, slack) {
        any crossing in found { is_crossing(self, crossing, states[j - 1], states[j], slack) }
      }
    }

    found.append(@segment_crossings(states[i - 1], states[i], slack))
  }

  found
}

// Branches share their ends, so two of them may find the same crossing.
fn in_order_once(states: [State]) -> List<State> {
  claim every kept in result {
    any state in states { identical(kept, state) }
  }

  claim every state in states { lists(result, state) }

  var found = List<State>()
  for state in states { found.push_unique(state) }
  found.sorted_by(state => state.total.flow)
}

// Returns every state in which the fans give just the pressure that the duct takes, by flow.
pub fn Duct.crossings(self, branches: [Branch]) -> List<State> {
  // No crossing is false: each is on both the fans' curve and the duct's.
  claim every crossing in result {
    any branch in branches {
      is_on_branch(self, crossing, branch, rounding_slack(branches))
    }
  }

  // None is lost where the fans' curve reaches the duct's or passes through it. Two crossings on
  // one segment, whose ends are then on the same side, are only tested.
  claim every branch in branches { covers(self, result, branch, rounding_slack(branches)) }

  slack = rounding_slack(branches)
  in_order_once(branches.flat_map(branch => @branch_crossings(branch, slack)))
}
