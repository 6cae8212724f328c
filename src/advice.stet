// Judges each speed that the motor offers, and recommends the most economical adequate one.
part advice_rules

import ./air { Air, standard_air }
import ./duct { Duct }
import ./point { Positive, Rpm }
import ./rig { Rig, State }

// The customer's duct, and the airflow that's needed through it. `motor` is the rating of each
// fan's own motor, in W, and `cold` is the air at start-up. With a variable drive, the motor offers
// the speeds between the listed ones too.
pub data Demand {
  duct: Duct,
  need: Positive,
  motor: Positive? = none,
  cold: Air? = none,
  has_drive: Bool = false,
}

pub fn Demand.has_checks(self) -> Bool { @motor is not none or @cold is not none }

pub type Verdict =
  | no_crossing
  | unstable
  | too_little_air
  | overloaded
  | fails_cold_start
  | adequate

// What would happen at one speed, in the running air and at the cold start if there is one.
pub data Outcome { rpm: Rpm, crossings: List<State>, cold_crossings: List<State> = [] }

// `highest_load` is the most that one fan takes at any of the speed's crossings, running or cold.
pub data Recommendation { rpm: Rpm, duty: State, highest_load: F64 }

pub data Advice { demand: Demand, outcomes: List<Outcome>, best: Recommendation? }

// Returns all the airflow that's missing, or none if that's at most 0.01% of the need.
pub fn shortfall(crossing: State, need: Positive) -> F64? {
  claim (result is none) == is_enough(crossing.total.flow, need)

  missing = need - crossing.total.flow
  if missing * 1e4 <= need { none } else { missing }
}

// Returns the most power that one fan takes in any of these states.
fn highest_load(states: [State]) -> F64 {
  claim is_highest_load(result, states)

  var highest = 0.0
  for state in states {
    for share in state.shares {
      if share.point.power > highest { highest = share.point.power }
    }
  }

  highest
}

// Returns the whole excess of the fan that takes more, or none if that's at most 0.01% of the
// rating.
pub fn overload(crossing: State, motor: Positive?) -> F64? {
  claim (result is none) == every share in crossing.shares {
    if motor is some(rating) { is_bearable(share.point.power, rating) }
  }

  rating = try motor
  if crossing.shares.all(share => (share.point.power - rating) * 1e4 <= rating) { return none }
  highest_load([crossing]) - rating
}

fn Outcome.survives_cold(self, motor: Positive?) -> Bool {
  not @cold_crossings.is_empty()
    and @cold_crossings.all(crossing => crossing.is_stable() and overload(crossing, motor) is none)
}

pub fn Outcome.verdict(self, demand: Demand) -> Verdict {
  claim (result == :adequate) == is_adequate(self, demand)

  if @crossings.is_empty() { return :no_crossing }
  if not @crossings.all(crossing => crossing.is_stable()) { return :unstable }
  if @crossings.any(crossing => shortfall(crossing, demand.need) is not none) {
    return :too_little_air
  }

  if @crossings.any(crossing => overload(crossing, demand.motor) is not none) { return :overloaded }
  if demand.cold is not none and not @survives_cold(demand.motor) { return :fails_cold_start }
  :adequate
}

// Of two speeds that use the same power, the slower is better.
fn is_better(rpm: Rpm, duty: State, other: Recommendation) -> Bool {
  (power, other_power) = (duty.total.power, other.duty.total.power)
  power < other_power or (power == other_power and rpm < other.rpm)
}

fn most_economical(outcomes: [Outcome], demand: Demand) -> Recommendation? {
  claim (result is none) == every outcome in outcomes { not is_adequate(outcome, demand) }
  claim if result is some(best) {
    any outcome in outcomes { is_backed_by(best, outcome, demand) }
  }

  claim every outcome in outcomes { is_not_passed_over(outcome, demand, result) }

  var best: Recommendation? = none
  for outcome in outcomes {
    if outcome.verdict(demand) != :adequate { continue }
    duty = outcome.crossings[0]
    if best is some(so_far) and not is_better(outcome.rpm, duty, so_far) { continue }
    load = highest_load(outcome.crossings + outcome.cold_crossings)
    best = Recommendation { rpm: outcome.rpm, duty, highest_load: load }
  }

  best
}

fn crossings_in(air: Air, rig: Rig, rpm: Rpm, duct: Duct) -> List<State> {
  claim are_crossings(result, rig, rpm, duct, air)

  duct.filled_with(air).crossings(rig.branches_in(air, rpm))
}

pub fn Outcome.new(rig: Rig, rpm: Rpm, demand: Demand, air: Air) -> Outcome {
  Outcome {
    rpm,
    crossings: crossings_in(air, rig, rpm, demand.duct),
    cold_crossings: if demand.cold is some(cold) {
      crossings_in(cold, rig, rpm, demand.duct)
    } else {
      []
    },
  }
}

pub fn advise(rig: Rig, speeds: [Rpm], demand: Demand, air: Air = standard_air) -> Advice {
  // The customer is never sent to a speed that the motor lacks, that starves the duct of air, that
  // stalls a fan or that overloads a motor.
  claim if result.best is some(best) { speeds.has(best.rpm) and is_good(best.duty, demand) }

  // Whatever counts as enough air, the customer gets 99.99% of it. The last digit is for rounding.
  claim if result.best is some(best) { best.duty.total.flow >= 0.999_899_999_999 * demand.need }

  // Every speed is considered, and none that's adequate is passed over.
  claim result.outcomes.size == speeds.size
  claim every i, outcome in result.outcomes { outcome.rpm == speeds[i] }
  claim every outcome in result.outcomes { is_not_passed_over(outcome, demand, result.best) }

  // What's judged is the crossings of this duct with this rig, in this air and at any cold start.
  claim identical(result.demand, demand)
  claim every i, outcome in result.outcomes {
    identical(outcome, Outcome(rig, speeds[i], demand, air))
  }

  claim every outcome in result.outcomes { has_true_crossings(outcome, rig, demand, air) }

  // The recommendation is one of those outcomes.
  claim if result.best is some(best) {
    any outcome in result.outcomes { is_backed_by(best, outcome, demand) }
  }

  outcomes = speeds.map(rpm => Outcome(rig, rpm, demand, air))
  best = most_economical(outcomes, demand)
  if best is some(chosen) {
    proof enough_is_nearly_all(chosen.duty.total.flow, demand.need)
  }

  Advice { demand, outcomes, best }
}
