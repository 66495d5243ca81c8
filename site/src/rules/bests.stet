// The most that the player has understood on each night.
import json { Json }

import ./comparison { Comparison }
import ./flight { Flight }

pub type Percent = Int where 0 <= it <= 100

// A night is here, by its name, once the player has arrived on it. Anyone may have edited what's
// saved, so a number is only believed by way of `best_on`.
pub type Bests { percents: Map<Text, Int> = Map() }
pub Bests is Json { is_saved = true }

pub fn Bests.new() -> Bests { Bests {} }

pub fn Bests.from_json(text: Str) -> Bests? { json.try_decode<Bests>(text) else salvage(text) }

// Saved bests, before any night's has been read.
data Unread is Json { percents: Map<Text, json.RawJson> = Map() }

// Reads each night by itself, so that one that isn't an Int costs the others nothing.
fn salvage(text: Str) -> Bests? {
  unread = try json.try_decode<Unread>(text)
  var bests = Bests()
  for night, value in unread.percents {
    if json.try_decode<Int>(value.text()) is some(number) { bests.percents[night] = number }
  }

  bests
}

// An impossible best counts as no arrival.
pub fn Bests.best_on(self, night: Str) -> Percent? {
  spec saved = @percents.get(night)
  claim result == if saved is some(number) and 0 <= number <= 100 { saved } else { none }

  Percent.of(try @percents.get(night))
}

// Only an arrival counts, for its own night and with its own score.
pub fn Bests.add_flight(edit self, flight: Flight) {
  spec night = flight.garden.night.name
  spec earned = Comparison(flight).score().percent()
  claim if flight.ending() == :arrived {
    @best_on(night) == max(earned, (old @best_on(night)) else earned)
  } else {
    identical(self, old self)
  }

  claim every other: Text {
    other == night or @percents.get(other) == (old @percents).get(other)
  }

  if flight.ending() == :arrived {
    @add(flight.garden.night.name, Comparison(flight).score().percent())
  }
}

fn Bests.add(edit self, night: Str, percent: Percent) {
  claim @best_on(night) is some(best) and best >= percent

  // A real best is never lowered or lost.
  claim every other, before in old @percents {
    if 0 <= before <= 100 { @best_on(other) is some(now) and now >= before }
  }

  // A best is never made up, and no other night gains or changes one.
  claim @percents.get(night) == percent or @percents.get(night) == (old @percents).get(night)
  claim every other, now in @percents { other == night or (old @percents).get(other) == now }

  @percents[night] = max(@best_on(night) else percent, percent)
}
