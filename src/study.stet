// All that's worked out for one run of the command. The report and the chart both show a Study.
import ./advice {
  Advice, Demand, Outcome, does_no_harm, has_true_crossings, is_backed_by, is_not_passed_over,
}
import ./air { Air, standard_air }
import ./drive
import ./fan { Fan }
import ./point { Point, Rpm }
import ./rig { Branch, Rig, State }

pub data Speed { rpm: Rpm, branches: List<Branch> }

// `names` has one name for each of the rig's fans. `speeds` go from the slowest to the fastest.
// They and the advice are in the running air, which is standard unless there's a `given_air`.
pub type Study {
  pub readonly names: List<Text>,
  pub readonly rig: Rig,
  pub readonly given_air: Air?,
  pub readonly speeds: List<Speed>,
  pub readonly advice: Advice?,
}
  // No curve or crossing claims an airflow beyond what was measured, scaled to its speed.
  claim every speed in @speeds {
    every branch in speed.branches {
      every state in branch.states { @rig.was_measured(speed.rpm, state) }
    }
  }

  claim if @advice is some(given) {
    every outcome in given.outcomes {
      (every crossing in outcome.crossings { @rig.was_measured(outcome.rpm, crossing) })
        and every crossing in outcome.cold_crossings { @rig.was_measured(outcome.rpm, crossing) }
    }
  }

  // Wherever the fans settle at the recommended speed, there's enough air. None of them stalls or
  // overloads its motor, running or at the cold start.
  claim if @advice is some(given) and given.best is some(best) {
    any outcome in given.outcomes {
      is_backed_by(best, outcome, given.demand) and does_no_harm(@rig, outcome, given.demand)
    }
  }

  // No adequate speed is passed over for nothing, a dearer one or a faster one that's no cheaper.
  claim if @advice is some(given) {
    every outcome in given.outcomes { is_not_passed_over(outcome, given.demand, given.best) }
  }

pub fn Study.new(
  take names: List<Text>,
  take rig: Rig,
  listed: [Rpm],
  demand: Demand?,
  given_air: Air?,
) -> Study {
  claim identical(result.rig, rig) and identical(result.advice?.demand, demand)
  claim identical(result.given_air, given_air)

  // Each speed that's listed is shown and judged. So is a drive's recommended one, and no other.
  claim every rpm in listed {
    any speed in result.speeds { speed.rpm == rpm }
  }

  claim every speed in result.speeds {
    (listed.has(speed.rpm) or (result.has_drive() and result.recommends(speed)))
      and identical(speed.branches, result.rig.branches_in(result.air(), speed.rpm))
  }

  claim if result.advice is some(given) and given.best is some(best) {
    if given.demand.has_drive { drive.offers(listed, best.rpm) } else { listed.has(best.rpm) }
  }

  // None of a drive's speeds is passed over, even if it isn't shown.
  claim if result.advice is some(given) and given.demand.has_drive {
    every rpm: Rpm {
      if drive.offers(listed, rpm) {
        is_not_passed_over(
          Outcome(result.rig, rpm, given.demand, result.air()),
          given.demand,
          given.best,
        )
      }
    }
  }

  // Each speed that's shown has its own outcome.
  claim if result.advice is some(given) {
    given.outcomes.size == result.speeds.size and every i, outcome in given.outcomes {
      outcome.rpm == result.speeds[i].rpm
        and has_true_crossings(outcome, result.rig, given.demand, result.air())
    }
  }

  var rpms = listed.sorted()
  rpms.dedup()
  prove every rpm in listed { rpms.has(rpm) }
  prove every rpm in rpms { listed.has(rpm) }
  prove every rpm: Rpm { drive.offers(rpms, rpm) == drive.offers(listed, rpm) }
  running = given_air else standard_air
  given = demand.map(asked => {
    if asked.has_drive {
      drive.advise(rig, rpms, asked, running)
    } else {
      advice.advise(rig, rpms, asked, running)
    }
  })

  shown = if given is some(judged) { judged.outcomes.map(outcome => outcome.rpm) } else { rpms }
  prove every rpm in listed { shown.has(rpm) }
  prove every rpm in shown {
    listed.has(rpm)
      or (given is some(judged) and judged.demand.has_drive and judged.best?.rpm == rpm)
  }

  speeds = shown.map(rpm => Speed { rpm, branches: rig.branches_in(running, rpm) })
  Study { names, rig, given_air, speeds, advice: given }
}

// Returns the running air.
pub fn Study.air(self) -> Air { @given_air else standard_air }

pub fn Study.has_drive(self) -> Bool { @advice is some(given) and given.demand.has_drive }

pub fn Speed.stable_branch(self) -> read Branch? {
  @branches.first_where(branch => branch.is_stable())
}

pub fn Study.recommends(self, speed: Speed) -> Bool {
  @advice is some(given) and given.best?.rpm == speed.rpm
}

pub fn Study.fastest(self) -> read Speed { @speeds[@speeds.size - 1] }

// Returns the speed that's closest to the one at which a fan was measured.
pub fn Study.speed_nearest(self, fan: Fan) -> Rpm {
  nearest = @speeds.min_by(speed => (F64(speed.rpm) - fan.bench.rpm).abs())
    else panic("a motor has a speed")
  nearest.rpm
}

// The recommended speed at the cold start.
pub data ColdStart { branches: List<Branch>, crossings: List<State> }

pub fn Study.cold_start(self) -> ColdStart? {
  // The cold curve stays within the measurements too.
  claim if result is some(start) and @advice?.best is some(best) {
    every branch in start.branches {
      every state in branch.states { @rig.was_measured(best.rpm, state) }
    }
  }

  given = try @advice
  (best, cold) = (try given.best, try given.demand.cold)
  outcome = given.outcomes.first_where(outcome => outcome.rpm == best.rpm)
    else panic("the recommended speed was judged")
  ColdStart { branches: @rig.branches_in(cold, best.rpm), crossings: outcome.cold_crossings }
}

// One of two fans by itself: the stable part of its own curve, and where on that it would run.
pub data Solo { letters: Text, curve: List<Point>, duty: Point }

// Returns each of two fans at the recommended speed. Two that are alike are returned as one.
pub fn Study.solos(self) -> List<Solo> {
  :two(_, first, second) = @rig else return []
  best = @advice?.best else return []
  (a, b) = (best.duty.shares[0].point, best.duty.shares[1].point)
  if first.at(best.rpm) == second.at(best.rpm) { return [@solo("A, B", first, best.rpm, a)] }
  [@solo("A", first, best.rpm, a), @solo("B", second, best.rpm, b)]
}

fn Study.solo(self, letters: Str, fan: Fan, rpm: Rpm, duty: Point) -> Solo {
  alone = Speed { rpm, branches: Rig.one(fan).branches_in(@air(), rpm) }
  stable = alone.stable_branch() else panic("a recommended fan is on its stable branch")
  Solo { letters, curve: stable.totals(), duty }
}
