// A duct's resistance, and the points where it crosses a rig's curve.
import ./point { Amount, Positive }
import ./rig { Branch, State }

// The duct takes `pressure` to carry `flow`. `fixed` is the part of that pressure which doesn't
// depend on the flow, and the rest goes with the flow's square.
pub data Duct { flow: Positive, pressure: Positive, fixed: Amount = 0.0 } where fixed < pressure

fn Duct.resistance(self) -> F64 { (@pressure - @fixed) / (@flow * @flow) }

pub fn Duct.pressure_at(self, flow: F64) -> F64 { @fixed + @resistance() * flow * flow }

// Returns the flow at which the duct takes `pressure`.
pub fn Duct.flow_at(self, pressure: F64) -> F64 {
  require pressure >= @fixed

  ((pressure - @fixed) / @resistance()).sqrt()
}

// Returns the pressure that the fans have to spare. It's zero if only rounding could tell them
// from the duct, so that a touch, or a crossing at the very end of a curve, isn't lost.
fn Duct.surplus(self, state: State) -> F64 {
  needed = @pressure_at(state.total.flow)
  surplus = state.total.pressure - needed
  if surplus.abs() <= 1e-9 * needed { 0.0 } else { surplus }
}

// The fans' line is straight between two states and the duct's is a parabola, so they can cross
// twice there. This returns the state between the crossings: where the two have the same slope.
fn Duct.turning_state(self, from: State, to: State) -> State? {
  run = to.total.flow - from.total.flow
  if run == 0.0 { return none }
  slope = (to.total.pressure - from.total.pressure) / run
  part = (slope / (2.0 * @resistance()) - from.total.flow) / run
  if 0.0 < part < 1.0 { from.toward(to, part) } else { none }
}

// Finds the one crossing between a state that's below the duct's curve and one that's above it.
fn Duct.bisect(self, below: State, above: State) -> State {
  var low = copy below, high = copy above
  for _ in 0..100 {
    middle = low.toward(high, 0.5)
    if middle.total.pressure < @pressure_at(middle.total.flow) {
      low = middle
    } else {
      high = middle
    }
  }

  high
}

// Adds the crossing that's strictly between two states, if the surplus changes its sign there.
fn Duct.add_crossing(self, edit found: List<State>, from: State, to: State) {
  (before, after) = (@surplus(from), @surplus(to))
  if before < 0.0 < after { found.push(@bisect(from, to)) }
  if after < 0.0 < before { found.push(@bisect(to, from)) }
}

fn Duct.branch_crossings(self, states: [State]) -> List<State> {
  var found = states.filter(state => @surplus(state) == 0.0)
  for i in 1..states.size {
    if @turning_state(states[i - 1], states[i]) is some(turn) {
      if @surplus(turn) == 0.0 { found.push(turn) }
      @add_crossing(edit found, states[i - 1], turn)
      @add_crossing(edit found, turn, states[i])
    } else {
      @add_crossing(edit found, states[i - 1], states[i])
    }
  }

  found
}

// Returns every state in which the fans give just the pressure that the duct takes, by flow.
pub fn Duct.crossings(self, branches: [Branch]) -> List<State> {
  var found = List<State>()
  for branch in branches {
    // Branches share their ends, so two of them may find the same crossing.
    for crossing in @branch_crossings(branch.states) { found.push_unique(crossing) }
  }

  found.sorted_by(crossing => crossing.total.flow)
}
