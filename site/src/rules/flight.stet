// One flight up the garden, a tick at a time.
import ./garden { Garden, garden_size }
import ./hearing { Hearing, Whiff }
import ./moth { Moth, Steering }
import ./puff { ticks_per_second }
import ./touch { Touch, are_just_the_real_touches, find_touches, is_real, reaches_either }

pub const dawn_tick = 90 * ticks_per_second

// The moth has arrived once it's this near the admirer.
const arrival_distance = 70.0

pub type Ending = arrived | dawn

// Where the moth was at one tick, and every puff that was touching it, whether new or not.
pub data Instant { moth: Moth, touches: List<Touch> }

// `trail` has an instant for each tick so far.
pub type Flight {
  pub readonly garden: Garden,
  pub readonly trail: List<Instant>,
  pub readonly hearing: Hearing,
}
  claim 0 < @trail.size <= dawn_tick + 1
  // What lights the antennae at each tick is just what was touching them.
  claim every tick, instant in @trail {
    are_just_the_real_touches(instant.touches, @garden.air_at(tick), instant.moth, tick)
  }
  // A puff is felt as soon as it touches.
  claim every tick, instant in @trail {
    every touch in instant.touches { @hearing.had_felt(touch.puff.id, tick) }
  }
  // Whatever is felt or heard was in the garden's air, and within reach of the moth's antennae at
  // that very tick.
  claim every touch in @hearing.touches { happened(touch, @garden, @trail) }
  claim every whiff in @hearing.whiffs { happened(whiff.strongest, @garden, @trail) }
  // Luna wins a tie with a puff that touched at the same instant.
  claim @hearing.favors_luna()

spec fn happened(touch: Touch, garden: Garden, trail: [Instant]) -> Bool {
  0 <= touch.tick < trail.size and is_real(touch, garden.air_at(touch.tick), trail[touch.tick].moth)
}

pub fn Flight.new(garden: Garden) -> Flight {
  claim identical(result.garden, garden) and result.tick() == 0

  moth = Moth { at: garden.start }
  touches = find_touches(garden.air_at(0), moth, 0)
  var hearing = Hearing()
  hearing.feel_all(touches, proof_only(0))
  Flight { garden, trail: [Instant { moth, touches }], hearing }
}

pub fn Flight.tick(self) -> Int { @trail.size - 1 }

// How long it has lasted, in whole seconds.
pub fn Flight.seconds(self) -> Int { @tick() / ticks_per_second }

pub fn Flight.ending(self) -> Ending? {
  if @trail[@tick()].moth.at.distance_to(@garden.admirer.home) <= arrival_distance {
    return :arrived
  }

  if @tick() >= dawn_tick { return :dawn }
  none
}

// Whether it needs another step before this time can be drawn.
pub fn Flight.is_behind(self, time: F64) -> Bool { F64(@tick()) < time and @ending() is none }

pub fn Flight.step(edit self, steering: Steering) {
  // The past is never rewritten, and nothing happens after the end.
  claim identical(@garden, old @garden) and identical(@trail[..old @trail.size], old @trail)
  claim if old @ending() is not none { identical(self, old self) }

  claim if old @ending() is none {
    identical(@trail[@tick()].moth, (old @trail[@tick()].moth).flown(steering, garden_size))
  }

  // A word that has been shown is never changed, or taken back.
  claim (old @transcript()).size <= @transcript().size
  claim every i, shown in old @transcript() { identical(@transcript()[i], shown) }

  // What has been felt is never forgotten.
  claim identical(@hearing.touches[..old @hearing.touches.size], old @hearing.touches)

  // No puff slips past an antenna unfelt.
  claim if old @ending() is none {
    @trail.size == old @trail.size + 1 and every puff in @garden.air_at(@tick()) {
      if reaches_either(puff, @trail[@tick()].moth) { @hearing.has_felt(puff.id) }
    }
  }

  if @ending() is not none { return }
  tick = @trail.size
  moth = @trail[tick - 1].moth.flown(steering, garden_size)
  touches = find_touches(@garden.air_at(tick), moth, tick)
  @hearing.feel_all(touches, proof_only(tick))
  @trail.push(Instant { moth, touches })
}

// The words heard so far. A whiff is held back while a stronger puff could still join it.
pub fn Flight.transcript(self) -> [Whiff] {
  claim identical(result, @hearing.whiffs[..result.size])
  claim result.size >= @hearing.whiffs.size - if @ending() is none { 1 } else { 0 }
  claim every i, whiff in @hearing.whiffs {
    (i < result.size) == (@ending() is not none or whiff.ends_before(@trail.size))
  }

  whiffs = @hearing.whiffs
  is_waiting = @ending() is none and whiffs.last() is some(last) and last.covers(@trail.size)
  if is_waiting { whiffs[..whiffs.size - 1] } else { whiffs }
}

// The moth at any time, even between two ticks, so that it moves smoothly on any screen.
pub fn Flight.moth_at(self, time: F64) -> Moth {
  tick = time.to_int_clamped(0, @tick())
  (before, after) = (@trail[tick].moth, @trail[min(tick + 1, @tick())].moth)
  share = (time - F64(tick)).clamp(0.0, 1.0)
  Moth { at: before.at + (after.at - before.at) * share, velocity: before.velocity }
}
