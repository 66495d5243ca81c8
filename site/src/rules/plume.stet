// One speaker's plume. Where its puffs are is a function of the tick alone, so any moment of a
// flight can be shown again exactly as it was.
import ./noise { jitter }
import ./point { Point }
import ./puff { Puff, PuffId, scatter_at, strength_at }
import ./speaker { Role, Speaker }

// In garden units for each tick.
pub const wind_speed = 2.0

pub const ticks_per_word = 66
const knots_per_puff = 5
const ticks_per_knot = 8

// Everyone's first word crosses this line at tick 0. That keeps the plumes in step, so puffs that
// drift side by side carry the same place in their speakers' sentences.
pub const front_line = 2230.0

table fresh_strength(role: Role) -> u16 {
  :admirer => 1000
  :flower  => 860
  :rival   => 780
}

// How many ticks a puff lasts.
pub table lifetime(role: Role) -> u16 {
  :admirer          => 1260
  :flower or :rival => 620
}

// Rivals are casting too, so their plumes zigzag.
table patrol_width(role: Role) -> F64 {
  :admirer or :flower => 0.0
  :rival              => 70.0
}

// The plume drifts sideways by `slant` for each unit that it goes downwind.
pub data Plume {
  speaker: Speaker,
  words: List<Text>,
  home: Point,
  slant: F64,
  gustiness: F64,
  seed: Int,
} where words.size > 0

pub fn Plume.source_at(self, tick: Int) -> Point {
  @home + Point(patrol_width(@speaker.role) * (F64(tick) / 75.0 + @phase(0)).sin(), 0.0)
}

// The middle of the plume at this tick, for scent that was let go `age` ticks before.
pub fn Plume.middle_at(self, tick: Int, age: Int) -> Point {
  birth = tick - age
  distance = F64(age) * wind_speed
  sweep = 170.0 * (distance / 380.0 + F64(birth) / 1100.0 + @phase(1)).sin()
  ripple = 62.0 * (distance / 120.0 + F64(birth) / 420.0 + @phase(2)).sin()

  // Close to its source, the wind hasn't had time to bend it.
  swing = (sweep + ripple) * @gustiness * distance / (distance + 300.0)
  @source_at(birth) + Point(@slant * distance + swing, distance)
}

fn Plume.phase(self, wave: Int) -> F64 { 3.0 * jitter(@seed, -1 - wave) }

// The puffs that are in the air, oldest first.
pub fn Plume.puffs_at(self, tick: Int) -> List<Puff> {
  first_age = tick + ((front_line - @home.y) / wind_speed).to_int_clamped()
  var puffs = List<Puff>()
  for number in 0..=first_age / ticks_per_word {
    age = first_age - number * ticks_per_word
    if 0 <= age <= lifetime(@speaker.role) { puffs.push(@puff(number, u16(age), tick)) }
  }

  puffs
}

fn Plume.puff(self, number: Int, age: u16, tick: Int) -> Puff {
  // A puff is let go a knot at a time.
  knot_count = min(knots_per_puff, Int(age) / ticks_per_knot + 1)
  scatter = F64(scatter_at(age)) / 1000.0
  Puff {
    id: PuffId { speaker: @speaker, number },
    word: @words[number % @words.size],
    age,
    strength: strength_at(fresh_strength(@speaker.role), age),
    knots: List.filled_by(knot_count, knot => {
      @middle_at(tick, Int(age) - knot * ticks_per_knot) + @straying(number, knot) * scatter
    }),
    radius: 8.0 + 30.0 * scatter,
  }
}

// How far a knot would be from the middle of the plume, if it were completely scattered.
fn Plume.straying(self, number: Int, knot: Int) -> Point {
  curl = (F64(knot) * 1.1 + 9.0 * jitter(@seed + 1, number)).sin()
  Point(42.0 * jitter(@seed, number) + 17.0 * curl, 10.0 * jitter(@seed + 2, number))
}
