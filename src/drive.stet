// A variable drive, which offers every whole rpm from the slowest listed speed to the fastest.
import ./advice { Advice, Demand }
import ./air { Air }
import ./point { Rpm }
import ./rig { Rig }

pub spec fn offers(listed: [Rpm], rpm: Rpm) -> Bool {
  (any slower in listed { slower <= rpm }) and any faster in listed { rpm <= faster }
}

// Judges every speed that the drive offers, but keeps only the outcomes of the listed ones and the
// recommended one. No bisection would do: a stall, an overload or the end of a curve can rule out
// speeds on either side of a good one, and a faster speed can use less power.
pub fn advise(rig: Rig, listed: [Rpm], demand: Demand, air: Air) -> Advice {
  slowest = listed.min() else panic("a motor has a speed")
  fastest = listed.max() else panic("a motor has a speed")
  offered = List.filled_by(fastest - slowest + 1, i => Rpm(slowest + i))
  var given = advice.advise(rig, offered, demand, air)
  chosen = given.best?.rpm
  given.outcomes.retain(outcome => listed.has(outcome.rpm) or outcome.rpm == chosen)
  given
}
