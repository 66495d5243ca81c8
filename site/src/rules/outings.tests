// Whole flights, for other tests to look at.
import ./flight { Flight }
import ./garden { Garden }
import ./instinct { Instinct }
import ./moth { Steering }
import ./night { Night }

pub fn flown_by_instinct(night: Night, seed: Int) -> Flight {
  var flight = Flight(Garden(night, seed)), instinct = Instinct()
  while flight.ending() is none { instinct.fly(edit flight) }
  flight
}

pub fn flown_straight(night: Night, seed: Int, steering: Steering) -> Flight {
  var flight = Flight(Garden(night, seed))
  while flight.ending() is none { flight.step(steering) }
  flight
}

pub table Push | amount: F64 {
  back         | -1.0
  idle         | 0.0
  half         | 0.5
  full         | 1.0
}

// Instinct flies for two seconds, and then the player takes over for `ticks`.
pub data Detour { cast: Push, surge: Push, ticks: u8 }
pub type Detours = List<Detour> where it.size <= 8

// A flight for tests to generate. Instinct finishes it, so that it gets among the other plumes.
pub data Outing { night: Night, seed: Int, detours: Detours }

// Calls `watch` after each tick.
pub fn Outing.watched(self, watch: fn(Flight)) -> Flight {
  var turns = List<Steering?>()
  for detour in @detours {
    turns.grow_by(120, none)
    turns.grow_by(detour.ticks, Steering { cast: detour.cast.amount, surge: detour.surge.amount })
  }

  var flight = Flight(Garden(@night, @seed)), instinct = Instinct()
  while flight.ending() is none {
    if turns.get(flight.tick()) is some(some(steering)) {
      flight.step(steering)
    } else {
      instinct.fly(edit flight)
    }

    watch(flight)
  }

  flight
}

pub fn Outing.flown(self) -> Flight {
  @watched(_ => {})
}
