// What the claims about a rig's states mean. None of this runs.
part of rig

spec fn first_flow(curve: Curve) -> F64 { curve.points[0].flow }

spec fn last_flow(curve: Curve) -> F64 { curve.points[curve.points.size - 1].flow }

spec fn spans(curve: Curve, flow: F64) -> Bool { first_flow(curve) <= flow <= last_flow(curve) }

// The fan is between the ends of its curve, and is judged by that curve's unstable stretch.
spec fn Share.is_within(self, curve: Curve) -> Bool {
  spans(curve, @point.flow) and identical(@stall_flow, curve.stall_flow)
}

spec fn is_part_of(piece: [Share], curve: Curve) -> Bool {
  every share in piece { share.is_within(curve) }
}

spec fn runs_alone(curve: Curve, state: State) -> Bool {
  state.shares is [share] and share.is_within(curve) and identical(state.total, share.point)
}

// The prover can only add floats that it knows to be finite. No file gives a flow over 1e16.
spec fn is_finite(curve: Curve) -> Bool { 0.0 <= first_flow(curve) and last_flow(curve) <= 1e50 }

spec fn Arrangement.allows(self, first: Curve, second: Curve, state: State) -> Bool {
  [a, b] = state.shares else return false
  flow = state.total.flow
  a.is_within(first) and b.is_within(second) and match self {
    :series => spans(first, flow) and spans(second, flow)
    :parallel => if is_finite(first) and is_finite(second) {
      first_flow(first) + first_flow(second) <= flow <= last_flow(first) + last_flow(second)
    } else {
      true
    }
  }
}

// Each fan is within its own curve at this speed, and the duct gets a flow that they could give.
pub spec fn Rig.allows(self, rpm: Rpm, state: State) -> Bool {
  match self {
    :one(only) => runs_alone(only.at(rpm), state)
    :two(arrangement, first, second) => arrangement.allows(first.at(rpm), second.at(rpm), state)
  }
}

spec fn Arrangement.adds_up(self, state: State) -> Bool {
  [a, b] = state.shares else return false
  identical(state.total.power, a.point.power + b.point.power) and match self {
    :parallel => identical(state.total.flow, a.point.flow + b.point.flow)
    :series => identical(state.total.pressure, a.point.pressure + b.point.pressure)
  }
}

// These are the ends of the curve's segment that leads to its point at `i`.
spec fn is_segment(curve: Curve, i: Int, from: Point, to: Point) -> Bool {
  1 <= i < curve.points.size
    and identical(from, curve.points[i - 1])
    and identical(to, curve.points[i])
}

spec fn is_segment_of(curve: Curve, from: Point, to: Point) -> Bool {
  any i in 1..curve.points.size { is_segment(curve, i, from, to) }
}

spec fn has_segment(piece: [Share], curve: Curve, i: Int) -> Bool {
  any j in 1..piece.size { is_segment(curve, i, piece[j - 1].point, piece[j].point) }
}

spec fn Branch.has_segment(self, curve: Curve, i: Int) -> Bool {
  any j in 1..@states.size { is_segment(curve, i, @states[j - 1].total, @states[j].total) }
}

spec fn retraces(branches: [Branch], curve: Curve) -> Bool {
  (every i in 1..curve.points.size {
    any branch in branches { branch.has_segment(curve, i) }
  })
    and every branch in branches {
      every j in 1..branch.states.size {
        is_segment_of(curve, branch.states[j - 1].total, branch.states[j].total)
      }
    }
}
