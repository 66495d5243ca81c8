// One speaker's plume. Where its puffs are is a function of the tick alone, so any moment of a
// flight can be shown again exactly as it was.
import ./noise { jitter }
import ./point { Point }
import ./puff {
  Puff, PuffId, a_second_shows, age_fades_and_scatters, radius_at, scatter_at, strength_at,
}
import ./speaker { Role, Speaker }

// In garden units for each tick.
pub const wind_speed = 2.0

pub const ticks_per_word = 66
const knots_per_puff = 5
const ticks_per_knot = 8

// Everyone's first word crosses this line at tick 0. That keeps the plumes in step, so puffs that
// drift side by side carry the same place in their speakers' sentences.
pub const front_line = 2230.0

table fresh_strength(role: Role) -> u16 {
  :admirer => 1000
  :flower  => 860
  :rival   => 780
}

// How many ticks a puff lasts.
pub table lifetime(role: Role) -> u16 {
  :admirer          => 1260
  :flower or :rival => 620
}

// Rivals are casting too, so their plumes zigzag.
table patrol_width(role: Role) -> F64 {
  :admirer or :flower => 0.0
  :rival              => 70.0
}

// The plume drifts sideways by `slant` for each unit that it goes downwind.
pub data Plume {
  speaker: Speaker,
  words: List<Text>,
  home: Point,
  slant: F64,
  gustiness: F64,
  seed: Int,
} where words.size > 0

pub fn Plume.source_at(self, tick: Int) -> Point {
  @home + Point(patrol_width(@speaker.role) * (F64(tick) / 75.0 + @phase(0)).sin(), 0.0)
}

// The middle of the plume at this tick, for scent that was let go `age` ticks before.
pub fn Plume.middle_at(self, tick: Int, age: Int) -> Point {
  birth = tick - age
  distance = F64(age) * wind_speed
  sweep = 170.0 * (distance / 380.0 + F64(birth) / 1100.0 + @phase(1)).sin()
  ripple = 62.0 * (distance / 120.0 + F64(birth) / 420.0 + @phase(2)).sin()

  // Close to its source, the wind hasn't had time to bend it.
  swing = (sweep + ripple) * @gustiness * distance / (distance + 300.0)
  @source_at(birth) + Point(@slant * distance + swing, distance)
}

fn Plume.phase(self, wave: Int) -> F64 { 3.0 * jitter(@seed, -1 - wave) }

// How old the first word is at tick 0.
fn Plume.head_start(self) -> Int { ((front_line - @home.y) / wind_speed).to_int_clamped() }

// The tick at which a puff is let go.
spec fn Plume.birth(self, number: Int) -> Int { number * ticks_per_word - @head_start() }

spec fn Plume.lasts(self, number: Int, tick: Int) -> Bool {
  0 <= tick - @birth(number) <= lifetime(@speaker.role)
}

// Whether the puff is this speaker's, and has the word that comes at its place in their speech.
pub spec fn Plume.says(self, puff: Puff) -> Bool {
  puff.id.speaker == @speaker
    and puff.id.number >= 0
    and puff.word == @words[puff.id.number % @words.size]
}

// Whether it also has the age, the strength and the width that it should at this tick.
pub spec fn Plume.gives(self, puff: Puff, tick: Int) -> Bool {
  @says(puff)
    and puff.age == tick - @birth(puff.id.number)
    and 0 <= puff.age <= lifetime(@speaker.role)
    and puff.strength == strength_at(fresh_strength(@speaker.role), u16(puff.age))
    and puff.radius == radius_at(u16(puff.age))
}

// Whether this air has every one of its puffs that lasts at this tick.
pub spec fn Plume.is_all_in(self, air: [Puff], tick: Int) -> Bool {
  every number: Size {
    if @lasts(number, tick) {
      any puff in air { puff.id.speaker == @speaker and puff.id.number == number }
    }
  }
}

// The puffs that are in the air, oldest first.
pub fn Plume.puffs_at(self, tick: Int) -> List<Puff> {
  claim every puff in result { @gives(puff, tick) }
  claim every later in 0..result.size {
    every earlier in 0..later { result[earlier].id.number < result[later].id.number }
  }

  // No puff is left out while it lasts.
  claim every number: Size {
    if @lasts(number, tick) {
      any puff in result { puff.id.number == number }
    }
  }

  first_age = tick + @head_start()
  var puffs = List<Puff>()
  for number in 0..first_age / ticks_per_word + 1 {
    invariant every done in 0..number {
      if @lasts(done, tick) {
        any puff in puffs { puff.id.number == done }
      }
    }

    age = first_age - number * ticks_per_word
    if 0 <= age <= lifetime(@speaker.role) { puffs.push(@puff(number, u16(age), tick)) }
  }

  puffs
}

fn Plume.puff(self, number: Int, age: u16, tick: Int) -> Puff {
  // A puff is let go a knot at a time.
  knot_count = min(knots_per_puff, Int(age) / ticks_per_knot + 1)
  scatter = F64(scatter_at(age)) / 1000.0
  Puff {
    id: PuffId { speaker: @speaker, number },
    word: @words[number % @words.size],
    age,
    strength: strength_at(fresh_strength(@speaker.role), age),
    knots: List.filled_by(knot_count, knot => {
      @middle_at(tick, Int(age) - knot * ticks_per_knot) + @straying(number, knot) * scatter
    }),
    radius: radius_at(age),
  }
}

// How far a knot would be from the middle of the plume, if it were completely scattered.
fn Plume.straying(self, number: Int, knot: Int) -> Point {
  curl = (F64(knot) * 1.1 + 9.0 * jitter(@seed +% 1, number)).sin()
  Point(42.0 * jitter(@seed, number) + 17.0 * curl, 10.0 * jitter(@seed +% 2, number))
}

// Scent that was let go at one moment has one id and one word for as long as it lasts, and no other
// scent ever has that id.
pub proof fn a_puff_keeps_its_id_and_word(plume: Plume, tick: Int, other_tick: Int) {
  claim every puff in plume.puffs_at(tick) {
    every other in plume.puffs_at(other_tick) {
      if tick - puff.age == other_tick - other.age {
        puff.id == other.id and puff.word == other.word
      } else {
        puff.id != other.id
      }
    }
  }
}

// This covers any two of a plume's puffs, and one puff at two ticks.
pub proof fn no_puff_grows_stronger_or_narrower(plume: Plume, tick: Int, other_tick: Int) {
  claim every younger in plume.puffs_at(tick) {
    every older in plume.puffs_at(other_tick) {
      if older.age >= younger.age {
        older.strength <= younger.strength and older.radius >= younger.radius
      }
    }
  } by {
    age_fades_and_scatters(fresh_strength(plume.speaker.role), u16(younger.age), u16(older.age))
  }
}

pub proof fn older_puffs_are_fainter_and_wider(plume: Plume, tick: Int) {
  claim every younger in plume.puffs_at(tick) {
    every older in plume.puffs_at(tick) {
      if older.age > younger.age {
        older.strength < younger.strength and older.radius > younger.radius
      }
    }
  } by {
    a_second_shows(fresh_strength(plume.speaker.role), u16(younger.age), u16(older.age))
  }
}

// What the player sees of a puff in the dark is its clarity, so age has to show in that too.
pub proof fn older_puffs_are_shown_less_boldly(plume: Plume, tick: Int) {
  claim every younger in plume.puffs_at(tick) {
    every older in plume.puffs_at(tick) {
      if older.age > younger.age { 0.5 < older.clarity() < younger.clarity() <= 1.0 }
    }
  }

  older_puffs_are_fainter_and_wider(plume, tick)
}
