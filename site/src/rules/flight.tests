import ./flying { flown_by_instinct, flown_straight }
import ./instinct { Instinct }
import ./night { Night }
import ./puff { Puff, PuffId }

// Works the transcript out again from the moth's path, without the code that finds or hears
// touches.
fn plain_transcript(flight: Flight) -> List<PuffId> {
  var seen = Set<PuffId>(), groups = List<List<Puff>>(), group_start = -100
  for tick in 1..=flight.tick() {
    for puff in flight.garden.air_at(tick) {
      if seen.has(puff.id) or not is_brushed(flight.trail[tick].moth, puff) { continue }
      seen.add(puff.id)
      if tick - group_start >= 15 {
        groups.push([])
        group_start = tick
      }

      groups[groups.size - 1].push(puff)
    }
  }

  groups.map(group => group.sorted_by(puff => -puff.strength)[0].id)
}

fn is_brushed(moth: Moth, puff: Puff) -> Bool {
  for tip in [moth.antenna(:left), moth.antenna(:right)] {
    for knot in puff.knots {
      if (knot.x - tip.x).hypot(knot.y - tip.y) <= puff.radius + 11.0 { return true }
    }
  }

  false
}

fn heard_ids(flight: Flight) -> List<PuffId> {
  flight.transcript().map(whiff => whiff.strongest.puff.id)
}

test "a whole flight's transcript matches a plain model" {
  flight = flown_by_instinct(each(Night.all), each(0..2))
  expect flight.transcript().size > 25
  expect heard_ids(flight) == plain_transcript(flight)
}

test "a moth that drops back and weaves through the same puffs reads each once" {
  var flight = Flight(Garden(:question, 3)), instinct = Instinct()
  for _ in 0..600 { instinct.fly(edit flight) }
  for tick in 0..300 {
    flight.step(Steering { cast: (F64(tick) / 15.0).cos(), surge: -1.0 })
  }

  while flight.ending() is none { instinct.fly(edit flight) }
  expect heard_ids(flight) == plain_transcript(flight)
}

test "a word that has been shown is never changed" {
  var flight = Flight(Garden(:question, 1)), instinct = Instinct()
  while flight.ending() is none {
    before = heard_ids(flight)
    instinct.fly(edit flight)
    expect heard_ids(flight)[..before.size] == before
  }
}

test "the first word reaches a moth that hovers or surges" (night: Night, seed: Int) {
  var flight = Flight(Garden(night, seed))
  surge = each(0.0, 1.0)
  for _ in 0..120 { flight.step(Steering { surge }) }
  expect flight.hearing.has_felt(PuffId { speaker: :luna, number: 0 })
}

test "dawn ends a flight after 90 seconds, and nothing happens after that" {
  var flight = flown_straight(:hello, 1, Steering {})
  expect flight.ending() == :dawn and flight.tick() == 5400
  flight.step(Steering { surge: 1.0 })
  expect flight.tick() == 5400
}

test "between two ticks the moth is between two places, and outside the flight it's at an end" {
  var flight = Flight(Garden(:hello, 1))
  for _ in 0..2 { flight.step(Steering { surge: 1.0 }) }
  places = flight.trail.map(instant => instant.moth.at)
  expect flight.moth_at(1.5).at.distance_to((places[1] + places[2]) / 2.0) < 1e-9
  expect flight.moth_at(-3.0).at == places[0] and flight.moth_at(9.0).at == places[2]
}

test "flying straight upwind doesn't find the admirer" {
  expect flown_straight(:hello, each(0..8), Steering { surge: 1.0 }).ending() == :dawn
}
