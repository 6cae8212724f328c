// What's installed in the duct, and all the ways that it can run at one speed.
part rig_rules

import ./air { Air }
import ./curve { Curve }
import ./fan { Fan }
import ./point { Point, Rpm }

// Fans in parallel share a pressure and add their flows. In series it's the other way around.
pub type Arrangement = parallel | series

pub type Rig = one(Fan) | two(Arrangement, Fan, Fan)

pub fn Rig.fans(self) -> List<Fan> {
  match self {
    :one(only) => [only]
    :two(_, first, second) => [first, second]
  }
}

// Where one fan is running, and the last flow of its unstable stretch at that speed.
pub data Share { point: Point, stall_flow: F64? }

pub fn Share.is_stable(self) -> Bool {
  if @stall_flow is some(stall_flow) { @point.flow > stall_flow } else { true }
}

fn Share.toward(self, other: Share, part: F64) -> Share {
  Share { ..self, point: @point.toward(other.point, part) }
}

// One way to run. `total` is what the duct sees, and there's a share for each fan.
pub data State { total: Point, shares: List<Share> }

pub fn State.is_stable(self) -> Bool { @shares.all(share => share.is_stable()) }

// The total and each fan's share are all `part` of the way from one state to another.
pub spec fn State.is_along(self, from: State, to: State, part: F64) -> Bool {
  @total.is_along(from.total, to.total, part)
    and @shares.size == from.shares.size <= to.shares.size
    and every i, share in @shares {
      share.point.is_along(from.shares[i].point, to.shares[i].point, part)
        and identical(share.stall_flow, from.shares[i].stall_flow)
    }
}

pub fn State.toward(self, other: State, part: F64) -> State {
  claim result.is_along(self, other, part)

  State {
    total: @total.toward(other.total, part),
    shares: List.filled_by(@shares.size, i => @shares[i].toward(other.shares[i], part)),
  }
}

fn State.make_denser(edit self, ratio: F64) {
  claim @follows_density(old self, ratio)

  @total = @total.denser(ratio)
  for edit share in @shares { share.point = share.point.denser(ratio) }
}

// A line of states along which each fan's pressure only rises or only falls. A rig has at most one
// stable branch, which is in order of flow. Its first state may be the last unstable one.
pub data Branch { states: List<State> } where states.size >= 2

pub fn Branch.is_stable(self) -> Bool { @states.any(state => state.is_stable()) }

pub fn Branch.totals(self) -> List<Point> { @states.map(state => state.total) }

fn Branch.make_denser(edit self, ratio: F64) {
  claim @follows_density(old self, ratio)

  for edit state in @states { state.make_denser(ratio) }
}

pub fn Branch.most_efficient(self) -> Point {
  @totals().max_by(point => point.efficiency()) else panic("a branch has states")
}

// Cuts a curve at each peak and valley, and where it becomes stable. The pieces on both sides have
// the point at the cut.
fn pieces(curve: Curve) -> List<List<Share>> {
  claim every piece in result { is_part_of(piece, curve) }
  claim every piece in result {
    every j in 1..piece.size { is_segment_of(curve, piece[j - 1].point, piece[j].point) }
  }

  claim every i in 1..curve.points.size {
    any piece in result { has_segment(piece, curve, i) }
  }

  shares = curve.points.map(point => Share { point, stall_flow: curve.stall_flow })
  var found = List<List<Share>>(), start = 0
  for i in 1..shares.size {
    invariant 0 <= start < i and (i < shares.size or start == i - 1)
    invariant every k in 1..=start {
      any piece in found { has_segment(piece, curve, k) }
    }

    is_end = i == shares.size - 1
      or rises_to(curve.points, i) != rises_to(curve.points, i + 1)
      or shares[i].is_stable() != shares[i + 1].is_stable()
    if is_end {
      found.push(copy shares[start..i + 1])
      start = i
    }
  }

  found
}

fn rises_to(points: [Point], i: Int) -> Bool { points[i].pressure > points[i - 1].pressure }

// Returns the quantity that's the same for both fans.
fn Arrangement.common(self, share: Share) -> F64 {
  match self {
    :parallel => share.point.pressure
    :series => share.point.flow
  }
}

// Returns where a fan runs when the common quantity is `value`, which the sorted piece must cover.
fn Arrangement.share_at(self, piece: [Share], value: F64) -> Share {
  claim every curve: Curve {
    if is_part_of(piece, curve) { result.is_within(curve) }
  }

  next = piece.partition_point(share => @common(share) < value)
  high = @common(piece[next])
  if high == value { return piece[next] }
  low = @common(piece[next - 1])
  piece[next - 1].toward(piece[next], (value - low) / (high - low))
}

fn Arrangement.state_at(self, first: [Share], second: [Share], value: F64) -> State {
  claim @adds_up(result)
  claim every one: Curve {
    every other: Curve {
      if is_part_of(first, one)
          and is_part_of(second, other)
          and (self == :parallel or (spans(one, value) and spans(other, value))) {
        @allows(one, other, result)
      }
    }
  }

  shares: List<Share> = [@share_at(first, value), @share_at(second, value)]
  (a, b) = (shares[0].point, shares[1].point)
  total = match self {
    :parallel => Point { flow: a.flow + b.flow, pressure: value, power: a.power + b.power }
    :series => Point { flow: value, pressure: a.pressure + b.pressure, power: a.power + b.power }
  }

  State { total, shares }
}

// Joins a piece of each fan's curve, as far as both were measured.
fn Arrangement.join(self, first: [Share], second: [Share]) -> Branch? {
  claim if result is some(branch) {
    every state in branch.states { @adds_up(state) }
  }

  claim every one: Curve {
    every other: Curve {
      if is_part_of(first, one) and is_part_of(second, other) and result is some(branch) {
        every state in branch.states { @allows(one, other, state) }
      }
    }
  }

  (a, b) = (first.sorted_by(share => @common(share)), second.sorted_by(share => @common(share)))
  low = max(@common(a[0]), @common(b[0]))
  high = min(@common(a[a.size - 1]), @common(b[b.size - 1]))
  if low >= high { return none }

  var corners = (a + b).map(share => @common(share)).filter(value => low <= value <= high).sorted()
  corners.dedup()

  // Along a stable branch, flow rises as pressure falls.
  if self == :parallel { corners.reverse() }
  Branch { states: corners.map(value => @state_at(a, b, value)) }
}

// In parallel, one fan can be stalled while the other isn't, even if they're the same model. So
// every piece of one curve is tried with every piece of the other.
fn Arrangement.branches(self, first: Curve, second: Curve) -> List<Branch> {
  claim every branch in result {
    every state in branch.states { @adds_up(state) }
  }

  claim every branch in result {
    every state in branch.states { @allows(first, second, state) }
  }

  are_alike = first == second
  second_pieces = pieces(second)
  var found = List<Branch>()
  for i, a in pieces(first) {
    for j, b in second_pieces {
      // Swapping two fans that are alike gives nothing new.
      if are_alike and j < i { continue }
      if @join(a, b) is some(branch) { found.push(branch) }
    }
  }

  found
}

fn branches_alone(curve: Curve) -> List<Branch> {
  claim retraces(result, curve)
  claim every branch in result {
    every state in branch.states { runs_alone(curve, state) }
  }

  pieces(curve).map(piece => {
    Branch { states: piece.map(share => State { total: share.point, shares: [share] }) }
  })
}

// Returns the branches in standard air. There are none if two fans' curves have no pressure, or no
// flow, that they could share.
pub fn Rig.branches(self, rpm: Rpm) -> List<Branch> {
  // One fan's branches are its curve, with no segment added or left out.
  claim if self is :one(only) { retraces(result, only.at(rpm)) }

  // Two fans' shares add up. That each is on its own curve, and that no pair is missed, is only
  // tested.
  claim if self is :two(arrangement, _, _) {
    every branch in result {
      every state in branch.states { arrangement.adds_up(state) }
    }
  }

  claim every branch in result {
    every state in branch.states { @allows(rpm, state) }
  }

  match self {
    :one(only) => branches_alone(only.at(rpm))
    :two(arrangement, first, second) => arrangement.branches(first.at(rpm), second.at(rpm))
  }
}

// The air is applied last, so that its rounding can't move a peak or part two fans' curves.
pub fn Rig.branches_in(self, air: Air, rpm: Rpm) -> List<Branch> {
  claim follow_density(result, @branches(rpm), air.relative_density())
  claim every branch in result {
    every state in branch.states { @allows(rpm, state) }
  }

  ratio = air.relative_density()
  var branches = @branches(rpm)
  spec standard = branches
  for i, edit branch in branches {
    invariant branches.size == standard.size
    invariant every j in 0..i { branches[j].follows_density(standard[j], ratio) }
    invariant every j in i..branches.size { identical(branches[j], standard[j]) }

    branch.make_denser(ratio)
  }

  branches
}

// Returns the common quantity of each of a fan's readings, sorted, and scaled to 1 rpm.
fn Arrangement.measured(self, fan: Fan) -> List<F64> {
  points = fan.bench.readings.map(reading => reading.scaled(1.0 / fan.bench.rpm))
  points.map(point => @common(Share { point, stall_flow: none })).sorted()
}

// Readings can overlap where the curves don't, since a curve may miss them or end early.
pub fn Rig.readings_overlap(self) -> Bool {
  :two(arrangement, first, second) = self else return true
  (a, b) = (arrangement.measured(first), arrangement.measured(second))
  max(a[0], b[0]) < min(a[a.size - 1], b[b.size - 1])
}
