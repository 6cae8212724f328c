// All that's worked out for one run of the command. The report and the chart both show a Study.
import ./advice { Advice, Demand }
import ./fan { Fan }
import ./point { Point, Rpm }
import ./rig { Branch, Rig }

pub data Speed { rpm: Rpm, branches: List<Branch> }

// `names` has one name for each of the rig's fans. `speeds` go from the slowest to the fastest.
pub data Study { names: List<Text>, rig: Rig, speeds: List<Speed>, advice: Advice? }

pub fn Study.new(take names: List<Text>, take rig: Rig, offered: [Rpm], demand: Demand?) -> Study {
  claim if result.advice is some(given) and given.best is some(best) { offered.has(best.rpm) }

  var rpms = offered.sorted()
  rpms.dedup()
  speeds = rpms.map(rpm => Speed { rpm, branches: rig.branches(rpm) })
  given = demand.map(asked => advice.advise(rig, rpms, asked))
  Study { names, rig, speeds, advice: given }
}

pub fn Speed.stable_branch(self) -> read Branch? {
  @branches.first_where(branch => branch.is_stable())
}

pub fn Study.recommends(self, speed: Speed) -> Bool {
  @advice is some(given) and given.best?.rpm == speed.rpm
}

pub fn Study.fastest(self) -> read Speed { @speeds[@speeds.size - 1] }

// Returns the speed that's closest to the one at which a fan was measured.
pub fn Study.speed_nearest(self, fan: Fan) -> Rpm {
  nearest = @speeds.min_by(speed => (F64(speed.rpm) - fan.bench.rpm).abs())
    else panic("a motor has a speed")
  nearest.rpm
}

// One of two fans by itself: the stable part of its own curve, and where on that it would run.
pub data Solo { letters: Text, curve: List<Point>, duty: Point }

// Returns each of two fans at the recommended speed. Two that are alike are returned as one.
pub fn Study.solos(self) -> List<Solo> {
  :two(_, first, second) = @rig else return []
  best = @advice?.best else return []
  (a, b) = (best.duty.shares[0].point, best.duty.shares[1].point)
  if first.points == second.points { return [solo("A, B", first, best.rpm, a)] }
  [solo("A", first, best.rpm, a), solo("B", second, best.rpm, b)]
}

fn solo(letters: Str, fan: Fan, rpm: Rpm, duty: Point) -> Solo {
  alone = Speed { rpm, branches: Rig.one(fan).branches(rpm) }
  stable = alone.stable_branch() else panic("a recommended fan is on its stable branch")
  Solo { letters, curve: stable.totals(), duty }
}
