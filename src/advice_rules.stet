// What the claims about the advice mean. None of this runs.
part of advice

// These are the crossings of this duct with this rig at this speed, both in this air.
spec fn are_crossings(found: [State], rig: Rig, rpm: Rpm, duct: Duct, air: Air) -> Bool {
  identical(found, duct.filled_with(air).crossings(rig.branches_in(air, rpm)))
    and every crossing in found { rig.allows(rpm, crossing) }
}

// The outcome has its speed's crossings in the running air, and those of any cold start in its own.
pub spec fn has_true_crossings(outcome: Outcome, rig: Rig, demand: Demand, air: Air) -> Bool {
  are_crossings(outcome.crossings, rig, outcome.rpm, demand.duct, air)
    and if demand.cold is some(cold) {
      are_crossings(outcome.cold_crossings, rig, outcome.rpm, demand.duct, cold)
    } else {
      outcome.cold_crossings.size == 0
    }
}

// The flow is short of the need by at most 0.01% of it. Near that limit, neither step rounds.
spec fn is_enough(flow: F64, need: Positive) -> Bool { flow >= need or (need - flow) * 1e4 <= need }

// The power is over the rating by at most 0.01% of it.
spec fn is_bearable(power: F64, rating: Positive) -> Bool {
  power <= rating or (power - rating) * 1e4 <= rating
}

// Every fan is past the end of its unstable stretch, and none overloads its motor.
spec fn is_safe(duty: State, motor: Positive?) -> Bool {
  every share in duty.shares {
    (if share.stall_flow is some(stall_flow) { share.point.flow > stall_flow })
      and if motor is some(rating) { is_bearable(share.point.power, rating) }
  }
}

spec fn is_good(duty: State, demand: Demand) -> Bool {
  is_enough(duty.total.flow, demand.need) and is_safe(duty, demand.motor)
}

// A cold start needn't give enough air.
spec fn can_start(outcome: Outcome, demand: Demand) -> Bool {
  demand.cold is none
    or (outcome.cold_crossings.size > 0
      and every crossing in outcome.cold_crossings { is_safe(crossing, demand.motor) })
}

// The fans may settle at any of the crossings, so all of them have to be good.
spec fn is_adequate(outcome: Outcome, demand: Demand) -> Bool {
  outcome.crossings.size > 0
    and can_start(outcome, demand)
    and every crossing in outcome.crossings { is_good(crossing, demand) }
}

// If the outcome is adequate, a speed is recommended that uses no more power. If that speed is
// faster, it uses less.
pub spec fn is_not_passed_over(outcome: Outcome, demand: Demand, best: Recommendation?) -> Bool {
  if is_adequate(outcome, demand) {
    best is some(chosen)
      and not (outcome.crossings[0].total.power < chosen.duty.total.power)
      and not (outcome.rpm < chosen.rpm
        and outcome.crossings[0].total.power == chosen.duty.total.power)
  }
}

// Some fan takes just `load` in one of the states, or else it's 0, and none takes more.
spec fn is_highest_load(load: F64, states: [State]) -> Bool {
  (every state in states {
    every share in state.shares { not (share.point.power > load) }
  })
    and (load == 0.0 or any state in states {
      any share in state.shares { share.point.power == load }
    })
}

// The recommendation is of this outcome, which is adequate, and has its first running crossing and
// its highest load.
pub spec fn is_backed_by(best: Recommendation, outcome: Outcome, demand: Demand) -> Bool {
  outcome.rpm == best.rpm
    and is_adequate(outcome, demand)
    and identical(outcome.crossings[0], best.duty)
    and is_highest_load(best.highest_load, outcome.crossings + outcome.cold_crossings)
}

// Whatever counts as an overload, no fan takes over 100.01% of the rating. The last digit is for
// rounding.
spec fn spares_motors(crossings: [State], rating: Positive) -> Bool {
  every crossing in crossings {
    every share in crossing.shares { share.point.power <= 1.000_100_000_001 * rating }
  }
}

// No fan is before its last peak or overloads its motor, running or cold, whatever the checks say.
pub spec fn does_no_harm(rig: Rig, outcome: Outcome, demand: Demand) -> Bool {
  (every crossing in outcome.crossings { rig.is_past_peaks(outcome.rpm, crossing) })
    and (demand.cold is none or outcome.cold_crossings.size > 0)
    and (every crossing in outcome.cold_crossings { rig.is_past_peaks(outcome.rpm, crossing) })
    and if demand.motor is some(rating) {
      spares_motors(outcome.crossings, rating) and spares_motors(outcome.cold_crossings, rating)
    }
}

proof fn adequate_spares_motors(outcome: Outcome, demand: Demand) {
  require is_adequate(outcome, demand)
  claim if demand.motor is some(rating) {
    spares_motors(outcome.crossings, rating)
      and (demand.cold is none or spares_motors(outcome.cold_crossings, rating))
  }
}

proof fn enough_is_nearly_all(flow: F64, need: Positive) {
  claim if is_enough(flow, need) { flow >= 0.999_899_999_999 * need }
}

pub proof fn adequate_does_no_harm(rig: Rig, outcome: Outcome, demand: Demand) {
  about does_no_harm(rig, outcome, demand)

  require is_adequate(outcome, demand)
  require demand.cold is not none or outcome.cold_crossings.size == 0
  require every crossing in outcome.crossings { rig.allows(outcome.rpm, crossing) }
  require every crossing in outcome.cold_crossings { rig.allows(outcome.rpm, crossing) }

  claim does_no_harm(rig, outcome, demand)

  adequate_spares_motors(outcome, demand)
}
