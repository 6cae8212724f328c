// What the claims about a rig's states mean. None of this runs.
part of rig

spec fn span(curve: Curve) -> (F64, F64) {
  (curve.points[0].flow, curve.points[curve.points.size - 1].flow)
}

spec fn spans(curve: Curve, flow: F64) -> Bool { span(curve).0 <= flow <= span(curve).1 }

// The fan is between the ends of its curve, and is judged by that curve's unstable stretch.
spec fn Share.is_within(self, curve: Curve) -> Bool {
  spans(curve, @point.flow) and identical(@stall_flow, curve.stall_flow)
}

spec fn is_part_of(piece: [Share], curve: Curve) -> Bool {
  every share in piece { share.is_within(curve) }
}

spec fn runs_alone(curve: Curve, state: State) -> Bool {
  state.shares is [share] and share.is_within(curve) and identical(state.total, share.point)
}

spec fn Arrangement.allows(self, first: Curve, second: Curve, state: State) -> Bool {
  [a, b] = state.shares else return false
  flow = state.total.flow
  a.is_within(first) and b.is_within(second) and match self {
    :series => spans(first, flow) and spans(second, flow)
    :parallel => is_in_sum(span(first), span(second), flow)
  }
}

// Each fan is within its own curve at this speed, and the duct gets a flow that they could give.
pub spec fn Rig.allows(self, rpm: Rpm, state: State) -> Bool {
  match self {
    :one(only) => runs_alone(only.at(rpm), state)
    :two(arrangement, first, second) => arrangement.allows(first.at(rpm), second.at(rpm), state)
  }
}

// Each fan's flow is inside its own measured range, scaled to this speed. So is the duct's flow, or
// in parallel it's inside the sum of the two ranges.
pub spec fn Rig.was_measured(self, rpm: Rpm, state: State) -> Bool {
  flow = state.total.flow
  match self {
    :one(only) => state.shares is [share]
      and only.was_measured(rpm, share.point.flow)
      and only.was_measured(rpm, flow)
    :two(arrangement, first, second) => {
      [a, b] = state.shares else return false
      first.was_measured(rpm, a.point.flow)
        and second.was_measured(rpm, b.point.flow)
        and match arrangement {
          :series => first.was_measured(rpm, flow) and second.was_measured(rpm, flow)
          :parallel => is_in_sum(first.measured_range(rpm), second.measured_range(rpm), flow)
        }
    }
  }
}

// The prover can only add floats that it knows to be finite. No file gives a flow over 1e16.
spec fn is_in_sum(a: (F64, F64), b: (F64, F64), flow: F64) -> Bool {
  are_finite = 0.0 <= a.0 and a.1 <= 1e50 and 0.0 <= b.0 and b.1 <= 1e50
  not are_finite or a.0 + b.0 <= flow <= a.1 + b.1
}

pub proof fn allowed_was_measured(rig: Rig, rpm: Rpm, state: State) {
  about rig.was_measured(rpm, state)

  require rig.allows(rpm, state)

  claim rig.was_measured(rpm, state)

  match rig {
    :one(only) => span_was_measured(only, rpm)
    :two(arrangement, first, second) => {
      // Each curve is inside its measured range, and so their sum is inside the ranges' sum.
      span_was_measured(first, rpm)
      span_was_measured(second, rpm)
      if arrangement == :parallel {
        wider_sum(
          span(first.at(rpm)),
          span(second.at(rpm)),
          first.measured_range(rpm),
          second.measured_range(rpm),
          state.total.flow,
        )
      }
    }
  }
}

spec fn is_inside(inner: (F64, F64), outer: (F64, F64)) -> Bool {
  outer.0 <= inner.0 <= inner.1 <= outer.1
}

proof fn span_was_measured(fan: Fan, rpm: Rpm) {
  claim is_inside(span(fan.at(rpm)), fan.measured_range(rpm))
}

proof fn wider_sum(
  a: (F64, F64),
  b: (F64, F64),
  wide_a: (F64, F64),
  wide_b: (F64, F64),
  flow: F64,
) {
  require is_inside(a, wide_a), is_inside(b, wide_b), is_in_sum(a, b, flow)
  claim is_in_sum(wide_a, wide_b, flow)
}

spec fn is_past_rises(curve: Curve, flow: F64) -> Bool {
  every i in 1..curve.points.size {
    if curve.points[i].pressure > curve.points[i - 1].pressure { flow > curve.points[i].flow }
  }
}

// Each fan is beyond the last peak of its own curve at this speed, whatever its share says.
pub spec fn Rig.is_past_peaks(self, rpm: Rpm, state: State) -> Bool {
  match self {
    :one(only) => is_past_rises(only.at(rpm), state.total.flow)
    :two(_, first, second) => state.shares is [a, b]
      and is_past_rises(first.at(rpm), a.point.flow)
      and is_past_rises(second.at(rpm), b.point.flow)
  }
}

spec fn Arrangement.adds_up(self, state: State) -> Bool {
  [a, b] = state.shares else return false
  identical(state.total.power, a.point.power + b.point.power) and match self {
    :parallel => identical(state.total.flow, a.point.flow + b.point.flow)
    :series => identical(state.total.pressure, a.point.pressure + b.point.pressure)
  }
}

// These are the ends of the curve's segment that leads to its point at `i`.
spec fn is_segment(curve: Curve, i: Int, from: Point, to: Point) -> Bool {
  1 <= i < curve.points.size
    and identical(from, curve.points[i - 1])
    and identical(to, curve.points[i])
}

spec fn is_segment_of(curve: Curve, from: Point, to: Point) -> Bool {
  any i in 1..curve.points.size { is_segment(curve, i, from, to) }
}

spec fn has_segment(piece: [Share], curve: Curve, i: Int) -> Bool {
  any j in 1..piece.size { is_segment(curve, i, piece[j - 1].point, piece[j].point) }
}

spec fn Branch.has_segment(self, curve: Curve, i: Int) -> Bool {
  any j in 1..@states.size { is_segment(curve, i, @states[j - 1].total, @states[j].total) }
}

spec fn retraces(branches: [Branch], curve: Curve) -> Bool {
  (every i in 1..curve.points.size {
    any branch in branches { branch.has_segment(curve, i) }
  })
    and every branch in branches {
      every j in 1..branch.states.size {
        is_segment_of(curve, branch.states[j - 1].total, branch.states[j].total)
      }
    }
}

spec fn is_denser(point: Point, standard: Point, ratio: F64) -> Bool {
  identical(point.flow, standard.flow)
    and identical(point.pressure, standard.pressure * ratio)
    and identical(point.power, standard.power * ratio)
}

// Pressures and powers go with the density. Airflows and the unstable stretch don't change.
spec fn State.follows_density(self, standard: State, ratio: F64) -> Bool {
  is_denser(@total, standard.total, ratio)
    and @shares.size == standard.shares.size
    and every i, share in @shares {
      is_denser(share.point, standard.shares[i].point, ratio)
        and identical(share.stall_flow, standard.shares[i].stall_flow)
    }
}

spec fn Branch.follows_density(self, standard: Branch, ratio: F64) -> Bool {
  @states.size == standard.states.size
    and every i, state in @states { state.follows_density(standard.states[i], ratio) }
}

spec fn follow_density(branches: [Branch], standard: [Branch], ratio: F64) -> Bool {
  branches.size == standard.size
    and every i, branch in branches { branch.follows_density(standard[i], ratio) }
}
