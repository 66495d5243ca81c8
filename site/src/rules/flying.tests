// Whole flights, for other tests to look at.
import ./flight { Flight }
import ./garden { Garden }
import ./instinct { Instinct }
import ./moth { Steering }
import ./night { Night }

pub fn flown_by_instinct(night: Night, seed: Int) -> Flight {
  var flight = Flight(Garden(night, seed)), instinct = Instinct()
  while flight.ending() is none { instinct.fly(edit flight) }
  flight
}

pub fn flown_straight(night: Night, seed: Int, steering: Steering) -> Flight {
  var flight = Flight(Garden(night, seed))
  while flight.ending() is none { flight.step(steering) }
  flight
}
