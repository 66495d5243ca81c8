// The most that the player has understood on each night.
import json { Json }

import ./flight { Flight }
import ./letter { Letter }

pub type Percent = Int where 0 <= it <= 100

// A night is here, by its name, once the player has arrived on it.
pub data Bests { percents: Map<Text, Int> = Map() }
pub Bests is Json

// Only an arrival counts, for its own night and with its own score.
pub fn Bests.add_flight(edit self, flight: Flight) {
  spec night = flight.garden.night.name
  spec earned = Letter(flight).score().percent()
  claim if flight.ending() == :arrived {
    @percents.get(night) == max(earned, (old @percents).get(night) else earned)
  } else {
    identical(self, old self)
  }

  claim every other: Text {
    other == night or @percents.get(other) == (old @percents).get(other)
  }

  if flight.ending() == :arrived {
    @add(flight.garden.night.name, Letter(flight).score().percent())
  }
}

fn Bests.add(edit self, night: Str, percent: Int) {
  claim @percents.get(night) is some(best) and best >= percent
  claim every other, before in old @percents { @percents.get(other) is some(now) and now >= before }

  // A best is never made up, and no other night gains or changes one.
  claim @percents.get(night) == percent or @percents.get(night) == (old @percents).get(night)
  claim every other, now in @percents { other == night or (old @percents).get(other) == now }

  @percents[night] = max(@percents.get(night) else percent, percent)
}
