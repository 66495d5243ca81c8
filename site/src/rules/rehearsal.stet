// The endless flight behind the title, which instinct flies.
import ./flight { Flight }
import ./garden { Garden }
import ./instinct { Instinct }

// It opens this many ticks into a flight, where two plumes cross.
const head_start = 400.0

pub type Rehearsal { pub readonly flight: Flight, pub readonly time: F64, instinct: Instinct }

pub fn Rehearsal.new(seed: Int) -> Rehearsal {
  var garden = Garden(:hello, seed)
  garden.make_small_talk()
  var rehearsal = Rehearsal { flight: Flight(garden), time: 0.0, instinct: Instinct() }
  rehearsal.fly_for(head_start)
  rehearsal
}

pub fn Rehearsal.advance(edit self, ticks: F64) {
  @fly_for(ticks)

  // The two moths have a moment together before it starts again.
  if @time > F64(@flight.tick()) + 120.0 { self = Rehearsal(@flight.garden.seed + 1) }
}

fn Rehearsal.fly_for(edit self, ticks: F64) {
  @time += ticks
  while @flight.is_behind(@time) { @instinct.fly(edit @flight) }
}

test "a rehearsal gives none of the message away, and starts again when it's over" {
  var rehearsal = Rehearsal(0)
  expect rehearsal.flight.transcript()[0].word() == "Follow"
  for _ in 0..20 { rehearsal.advance(60.0) }
  expect rehearsal.flight.garden.seed == 1 and rehearsal.flight.ending() is none
}
