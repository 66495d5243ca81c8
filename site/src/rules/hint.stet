// Advice for a moth that has gone astray. It tells only what the moth itself has felt.
import ./flight { Flight }
import ./puff { ticks_per_second }
import ./touch { reaches_either }

const patience = 2 * ticks_per_second

// Upwind of this line, the antennae are past anything that the admirer says.
const far_end = 60.0

pub table Hint | text: Str {
  cast         | "You’ve lost the thread. Cast from side to side, wider each time."
  wrong_scent  | "That isn’t gold. Somebody else is talking."
  overshot     | "You’ve reached the far hedge. Drop back a little, and cast."
}

pub fn hint_for(flight: Flight) -> Hint? {
  // Nobody is steered away while Luna's scent is on an antenna.
  claim every puff in flight.garden.air_at(flight.tick()) {
    if puff.is_from_luna() and reaches_either(puff, flight.trail[flight.tick()].moth) {
      result is none
    }
  }

  // There's a hint just when no gold has lit an antenna for a while, and it says whether anything
  // else has.
  spec lately = flight.trail[max(flight.trail.size - patience, 0)..]
  claim (result is none)
    == (flight.tick() < patience or any instant in lately {
      any touch in instant.touches { touch.puff.is_from_luna() }
    })

  claim if result == :cast {
    every instant in lately { instant.touches.is_empty() }
  }

  claim if result == :wrong_scent {
    any instant in lately { not instant.touches.is_empty() }
  }

  if flight.tick() < patience { return none }
  recent = flight.trail[flight.trail.size - patience..].flat_map(instant => instant.touches)
  if recent.any(touch => touch.puff.id.speaker.role == :admirer) { return none }
  if flight.trail[flight.tick()].moth.at.y < far_end { return :overshot }
  if recent.is_empty() { :cast } else { :wrong_scent }
}
