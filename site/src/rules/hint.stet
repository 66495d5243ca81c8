// Advice for a moth that has gone astray. It tells only what the moth itself has felt.
import ./flight { Flight }
import ./puff { ticks_per_second }

const patience = 2 * ticks_per_second

// Upwind of this line, the antennae are past anything that the admirer says.
const far_end = 60.0

pub table Hint | text: Str {
  cast         | "You’ve lost the thread. Cast from side to side, wider each time."
  wrong_scent  | "That isn’t gold. Somebody else is talking."
  overshot     | "You’ve reached the far hedge. Drop back a little, and cast."
}

pub fn hint_for(flight: Flight) -> Hint? {
  recent = flight.hearing.touches.filter(touch => flight.tick() - touch.tick < patience)
  if flight.tick() < patience or recent.any(touch => touch.puff.id.speaker.role == :admirer) {
    return none
  }

  if flight.trail[flight.tick()].moth.at.y < far_end { return :overshot }
  if recent.is_empty() { :cast } else { :wrong_scent }
}
