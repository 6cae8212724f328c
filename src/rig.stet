// What's installed in the duct, and all the ways that it can run at one speed.
import ./fan { Curve, Fan }
import ./point { Point, Rpm }

pub type Rig = one(Fan)

pub fn Rig.fans(self) -> List<Fan> {
  match self {
    :one(only) => [only]
  }
}

// Where one fan is running, and the last flow of its unstable stretch at that speed.
pub data Share { point: Point, stall_flow: F64? }

pub fn Share.is_stable(self) -> Bool {
  if @stall_flow is some(stall_flow) { @point.flow > stall_flow } else { true }
}

fn Share.toward(self, other: Share, part: F64) -> Share {
  Share { ..self, point: @point.toward(other.point, part) }
}

// One way to run. `total` is what the duct sees, and there's a share for each fan.
pub data State { total: Point, shares: List<Share> }

pub fn State.is_stable(self) -> Bool { @shares.all(share => share.is_stable()) }

pub fn State.toward(self, other: State, part: F64) -> State {
  State {
    total: @total.toward(other.total, part),
    shares: List.filled_by(@shares.size, i => @shares[i].toward(other.shares[i], part)),
  }
}

// A line of states along which each fan's pressure only rises or only falls. A rig has at most one
// stable branch, which is in order of flow. Its first state may be the peak, which isn't stable.
pub data Branch { states: List<State> } where states.size >= 2

pub fn Branch.is_stable(self) -> Bool { @states.any(state => state.is_stable()) }

// Cuts a curve at each peak and valley. The pieces on both sides have the point at the cut.
fn pieces(curve: Curve) -> List<List<Share>> {
  shares = curve.points.map(point => Share { point, stall_flow: curve.stall_flow })
  var found = List<List<Share>>(), start = 0
  for i in 1..shares.size {
    if i == shares.size - 1 or rises_to(curve.points, i) != rises_to(curve.points, i + 1) {
      found.push(copy shares[start..i + 1])
      start = i
    }
  }

  found
}

fn rises_to(points: [Point], i: Int) -> Bool { points[i].pressure > points[i - 1].pressure }

pub fn Rig.branches(self, rpm: Rpm) -> List<Branch> {
  match self {
    :one(only) => pieces(only.at(rpm)).map(piece => {
      Branch { states: piece.map(share => State { total: share.point, shares: [share] }) }
    })
  }
}
