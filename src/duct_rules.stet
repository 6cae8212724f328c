// What the claims about crossings mean. None of this runs.
part of duct

// How far a point is above the duct's curve.
spec fn height(duct: Duct, point: Point) -> F64 {
  resistance = duct.relative_density * (duct.pressure - duct.fixed) / (duct.flow * duct.flow)
  point.pressure - (duct.fixed + resistance * point.flow * point.flow)
}

spec fn touches(duct: Duct, point: Point, slack: F64) -> Bool { height(duct, point).abs() <= slack }

spec fn are_across(duct: Duct, a: Point, b: Point) -> Bool {
  (height(duct, a) > 0.0) != (height(duct, b) > 0.0)
}

// At this step the segment is on the duct's curve, or else it has passed through by the next.
spec fn meets(duct: Duct, from: Point, to: Point, step: Step, slack: F64) -> Bool {
  point = from.toward(to, part_at(step))
  touches(duct, point, slack)
    or (step < last_step and are_across(duct, point, from.toward(to, part_at(step + 1))))
}

// The state is on the line between two others, at a place where that meets the duct's curve.
spec fn is_crossing(duct: Duct, state: State, from: State, to: State, slack: F64) -> Bool {
  any step: Step {
    state.is_along(from, to, part_at(step)) and meets(duct, from.total, to.total, step, slack)
  }
}

// A line starts clear of the duct's curve, and ends on it or on its other side.
spec fn reaches(duct: Duct, from: Point, to: Point, slack: F64) -> Bool {
  not touches(duct, from, slack) and (touches(duct, to, slack) or are_across(duct, from, to))
}

// One of the crossings is this state. Only `==` takes -0 for 0, and only `identical` matches a NaN.
spec fn lists(crossings: [State], state: State) -> Bool {
  any crossing in crossings { crossing == state or identical(crossing, state) }
}

spec fn is_on_branch(duct: Duct, state: State, branch: Branch, slack: F64) -> Bool {
  any i in 1..branch.states.size {
    is_crossing(duct, state, branch.states[i - 1], branch.states[i], slack)
  }
}

// One of the crossings is on the line between these two states.
spec fn shows(duct: Duct, crossings: [State], from: State, to: State, slack: F64) -> Bool {
  any state: State {
    is_crossing(duct, state, from, to, slack) and lists(crossings, state)
  }
}

// The segment that ends at state `i` reaches the duct's curve, or the branch starts on that curve.
spec fn must_cross(duct: Duct, branch: Branch, i: Int, slack: F64) -> Bool {
  1 <= i < branch.states.size
    and (reaches(duct, branch.states[i - 1].total, branch.states[i].total, slack)
      or (i == 1 and touches(duct, branch.states[0].total, slack)))
}

spec fn covers(duct: Duct, crossings: [State], branch: Branch, slack: F64) -> Bool {
  every i in 1..branch.states.size {
    if must_cross(duct, branch, i, slack) {
      shows(duct, crossings, branch.states[i - 1], branch.states[i], slack)
    }
  }
}
