// Flies as a real moth does, by its antennae alone. It surges when it smells the admirer, and casts
// ever wider when it doesn't.
import ./flight { Flight }
import ./moth { Steering }
import ./touch { Touch }

// These are all in ticks.
const turn_time = 7
const surge_time = 42
const first_cast_time = 22
const cast_growth = 22

// At the start, the first word is already on its way.
const opening_patience = 50

pub type Instinct {
  ticks_since_scent: Int = -opening_patience,
  is_centered: Bool = true,
  // This is -1 for the left and 1 for the right.
  direction: F64 = 1.0,
  cast_time: Int = first_cast_time,
  cast_time_used: Int = 0,
}

pub fn Instinct.new() -> Instinct { Instinct {} }

// Flies one tick.
pub fn Instinct.fly(edit self, edit flight: Flight) {
  flight.step(@steer(flight.trail[flight.tick()].touches))
}

fn Instinct.steer(edit self, touches: [Touch]) -> Steering {
  @ticks_since_scent += 1
  if touches.first_where(touch => touch.puff.id.speaker.role == :admirer) is some(touch) {
    direction = if touch.side == :both { @direction } else { touch.side.sign }

    self = Instinct { ticks_since_scent: 0, is_centered: touch.side == :both, direction }
  }

  if @ticks_since_scent >= surge_time { return @cast() }
  is_turning = not @is_centered and @ticks_since_scent < turn_time
  Steering { cast: if is_turning { 0.6 * @direction } else { 0.0 }, surge: 1.0 }
}

fn Instinct.cast(edit self) -> Steering {
  @cast_time_used += 1
  if @cast_time_used > @cast_time {
    @direction = -@direction
    @cast_time += cast_growth
    @cast_time_used = 0
  }

  Steering { cast: @direction, surge: 0.15 }
}
