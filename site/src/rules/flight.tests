import ./garden { dead_heat }
import ./instinct { Instinct }
import ./moth { Antenna }
import ./night { Night }
import ./outings { Outing, flown_by_instinct, flown_straight }
import ./point { Point }
import ./puff { Puff, PuffId }

// Works the transcript out again from the moth's path, without the code that finds or hears
// touches.
fn plain_transcript(flight: Flight) -> List<PuffId> {
  var seen = Set<PuffId>(), groups = List<List<Puff>>(), group_start = -100
  for tick in 0..=flight.tick() {
    moth = flight.trail[tick].moth
    for puff in flight.garden.air_at(tick) {
      if seen.has(puff.id) or not Antenna.all.any(it => is_brushed(moth, it, puff)) { continue }
      seen.add(puff.id)
      if tick - group_start >= 15 {
        groups.push([])
        group_start = tick
      }

      groups[groups.size - 1].push(puff)
    }
  }

  groups.map(group => group.sorted_by(puff => -puff.strength)[0].id)
}

fn is_brushed(moth: Moth, antenna: Antenna, puff: Puff) -> Bool {
  tip = moth.antenna(antenna)
  puff.knots.any(knot => (knot.x - tip.x).hypot(knot.y - tip.y) <= puff.radius + 11.0)
}

fn heard_ids(flight: Flight) -> List<PuffId> {
  flight.transcript().map(whiff => whiff.strongest.puff.id)
}

test "a whole flight's transcript matches a plain model" {
  flight = flown_by_instinct(each(Night.all), each(0..2))
  expect flight.transcript().size > 25
  expect heard_ids(flight) == plain_transcript(flight)
}

test "however it's steered, the words that are shown on the way match that model" (outing: Outing) {
  var shown = List<PuffId>()
  flight = outing.watched(now => shown.extend(heard_ids(now)[shown.size..]))
  expect shown == heard_ids(flight)
  expect heard_ids(flight) == plain_transcript(flight)
}

test "each antenna is lit by just the puffs that brush it, new or not" (outing: Outing) {
  flight = outing.flown()
  for tick, instant in flight.trail {
    air = flight.garden.air_at(tick)
    for antenna in Antenna.all {
      lighting = instant.touches.filter(touch => touch.side.includes(antenna))
      expect lighting.map(it => it.puff) == air.filter(it => is_brushed(instant.moth, antenna, it))
    }
  }
}

test "a moth that starts inside a puff feels it at once" {
  var garden = Garden(:hello, 1)
  garden.start = garden.air_at(0)[0].knots[0]
  expect Flight(garden).hearing.touches.map(it => (it.puff.word, it.tick)) == [("Dearest", 0)]
}

test "a moth that drops back and weaves through the same puffs reads each once" {
  var flight = Flight(Garden(:question, 3)), instinct = Instinct()
  for _ in 0..600 { instinct.fly(edit flight) }
  for tick in 0..300 {
    flight.step(Steering { cast: (F64(tick) / 15.0).cos(), surge: -1.0 })
  }

  while flight.ending() is none { instinct.fly(edit flight) }
  expect heard_ids(flight) == plain_transcript(flight)
}

test "Luna wins a tie at the same instant, and loses to a puff that's any stronger" {
  (nearer, strength, word) = each((0.0, 360, "moon"), (6.0, 361, "mulch"))
  var flight = Flight(dead_heat(nearer))
  for _ in 0..15 { flight.step(Steering {}) }
  felt = flight.hearing.touches.map(it => (it.puff.word, it.tick, it.puff.strength))
  expect felt.sorted() == [("moon", 0, 360), ("mulch", 0, strength)]
  expect flight.transcript().map(it => Text(it.word())) == [word]
}

test "a word that has been shown is never changed" {
  var flight = Flight(Garden(:question, 1)), instinct = Instinct()
  while flight.ending() is none {
    before = heard_ids(flight)
    instinct.fly(edit flight)
    expect heard_ids(flight)[..before.size] == before
  }
}

test "a word is shown on the last tick of its whiff, and no sooner" {
  var flight = Flight(dead_heat(0.0))
  for _ in 0..13 { flight.step(Steering {}) }
  expect flight.hearing.whiffs.size == 1 and flight.transcript().is_empty()
  flight.step(Steering {})
  expect flight.transcript().size == 1
}

test "arriving shows a word whose whiff is still open" {
  var garden = dead_heat(0.0)
  garden.start = garden.admirer.home + Point(21.0, 60.0)
  flight = Flight(garden)
  expect flight.ending() == :arrived
  expect flight.transcript().map(it => Text(it.word())) == ["moon"]
}

test "the first word reaches a moth that hovers or surges" (night: Night, seed: Int) {
  var flight = Flight(Garden(night, seed))
  surge = each(0.0, 1.0)
  for _ in 0..120 { flight.step(Steering { surge }) }
  expect flight.hearing.has_felt(PuffId { speaker: :luna, number: 0 })
}

test "the first word reaches a hovering moth in gardens where a gust once carried it off" {
  (night, seed) = each((Night.question, 2146121006), (Night.hello, 2694), (Night.poem, 220))
  var flight = Flight(Garden(night, seed))
  for _ in 0..120 { flight.step(Steering {}) }
  expect heard_ids(flight).first() == PuffId { speaker: :luna, number: 0 }
}

test "the moth arrives within 70 of Luna, and no farther" {
  (distance, ending) = each((70.0, some(Ending.arrived)), (70.5, none))
  var garden = dead_heat(0.0)
  garden.start = garden.admirer.home + each(Point(distance, 0.0), Point(0.0, -distance))
  expect Flight(garden).ending() == ending
}

test "dawn ends a flight after 90 seconds, and nothing happens after that" {
  var flight = flown_straight(:hello, 1, Steering {})
  expect flight.ending() == :dawn and flight.tick() == 5400
  flight.step(Steering { surge: 1.0 })
  expect flight.tick() == 5400
}

test "between two ticks the moth is between two places, and outside the flight it's at an end" {
  var flight = Flight(Garden(:hello, 1))
  for _ in 0..2 { flight.step(Steering { surge: 1.0 }) }
  places = flight.trail.map(instant => instant.moth.at)
  expect flight.moth_at(1.5).at.distance_to((places[1] + places[2]) / 2.0) < 1e-9
  expect flight.moth_at(-3.0).at == places[0] and flight.moth_at(9.0).at == places[2]
}

test "flying straight upwind doesn't find the admirer" {
  expect flown_straight(:hello, each(0..8), Steering { surge: 1.0 }).ending() == :dawn
}
