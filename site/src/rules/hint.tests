import ./garden { Garden }
import ./moth { Steering }
import ./outings { flown_straight }

fn hovering_in(garden: Garden) -> Hint? {
  var flight = Flight(garden)
  for _ in 0..200 { flight.step(Steering {}) }
  hint_for(flight)
}

test "there's no hint at the start, or in the admirer's plume" {
  expect hint_for(Flight(Garden(:hello, 1))) is none
  expect hovering_in(Garden(:hello, 1)) is none
}

test "the hint fits the way that the moth is lost" {
  expect hint_for(flown_straight(:hello, 1, Steering { cast: 1.0 })) == :cast
  expect hint_for(flown_straight(:hello, 1, Steering { cast: 1.0, surge: 1.0 })) == :overshot
  var garden = Garden(:hello, 1)
  garden.start = garden.meddlers[0].middle_at(0, 30)
  expect hovering_in(garden) == :wrong_scent
}

test "a moth that drifts back inside one golden puff isn't told that it's lost" {
  var flight = Flight(Garden(:hello, 1))
  for _ in 0..420 { flight.step(Steering { surge: 1.0 }) }
  for _ in 0..210 { flight.step(Steering { surge: -1.0 }) }
  expect flight.trail[flight.tick()].touches.map(touch => touch.puff.id.speaker) == [:luna]
  expect hint_for(flight) is none
}

test "the hint comes two seconds after the last gold" {
  var flight = Flight(Garden(:hello, 1))
  for _ in 0..60 { flight.step(Steering {}) }
  while hint_for(flight) is none and flight.tick() < 600 { flight.step(Steering { cast: 1.0 }) }
  expect flight.trail.find_last_where(it => not it.touches.is_empty()) == flight.tick() - 120
}
