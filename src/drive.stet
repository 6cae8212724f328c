// A variable drive, which offers every whole rpm from the slowest listed speed to the fastest.
import ./advice { Advice, Demand, Outcome, has_true_crossings, is_backed_by, is_not_passed_over }
import ./air { Air }
import ./point { Rpm }
import ./rig { Rig }

// The most that the fastest speed may be above the slowest, in rpm.
pub const widest_range = 5000

pub type RangeProblem = one_speed | too_wide

// Returns why a drive can't cover these speeds, or none if it can.
pub fn range_problem(listed: [Rpm]) -> RangeProblem? {
  rpms = listed.sorted()
  range = rpms[rpms.size - 1] - rpms[0]
  if range == 0 { :one_speed } else if range > widest_range { :too_wide } else { none }
}

pub spec fn offers(listed: [Rpm], rpm: Rpm) -> Bool {
  (any slower in listed { slower <= rpm }) and any faster in listed { rpm <= faster }
}

// Judges every speed that the drive offers, but keeps only the outcomes of the listed ones and the
// recommended one. No bisection would do: a stall, an overload or the end of a curve can rule out
// speeds on either side of a good one, and a faster speed can use less power.
pub fn advise(rig: Rig, listed: [Rpm], demand: Demand, air: Air) -> Advice {
  // The customer is never sent to a speed that's outside the listed ones.
  claim if result.best is some(best) { offers(listed, best.rpm) }

  // None that the drive offers is passed over, whether or not it's shown.
  claim every rpm: Rpm {
    if offers(listed, rpm) {
      is_not_passed_over(Outcome(rig, rpm, demand, air), demand, result.best)
    }
  }

  // The listed speeds are shown, and only the recommended one is added.
  claim every rpm in listed {
    any outcome in result.outcomes { outcome.rpm == rpm }
  }

  claim every outcome in result.outcomes {
    listed.has(outcome.rpm) or result.best?.rpm == outcome.rpm
  }

  // What's kept is judged as a listed speed is, and includes the recommended speed.
  claim identical(result.demand, demand)
  claim every outcome in result.outcomes { has_true_crossings(outcome, rig, demand, air) }
  claim every outcome in result.outcomes { is_not_passed_over(outcome, demand, result.best) }
  claim if result.best is some(best) {
    any outcome in result.outcomes { is_backed_by(best, outcome, demand) }
  }

  slowest = listed.min() else panic("a motor has a speed")
  fastest = listed.max() else panic("a motor has a speed")
  offered = List.filled_by(fastest - slowest + 1, i => Rpm(slowest + i))
  var given = advice.advise(rig, offered, demand, air)
  prove every rpm: Rpm {
    if slowest <= rpm <= fastest {
      given.outcomes[rpm - slowest].rpm == rpm
        and identical(given.outcomes[rpm - slowest], Outcome(rig, rpm, demand, air))
        and is_not_passed_over(given.outcomes[rpm - slowest], demand, given.best)
    }
  }

  chosen = given.best?.rpm
  given.outcomes.retain(outcome => listed.has(outcome.rpm) or outcome.rpm == chosen)
  given
}
