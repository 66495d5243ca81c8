// Lays out a night's garden, with the admirer at its upwind end.
import random

import ./moth { Moth }
import ./night { Night, Part }
import ./plume { Plume, front_line, wind_speed }
import ./point { Point }
import ./puff { Puff, has_luna_first, ticks_per_second }
import ./scripts { small_talk }
import ./touch { find_touches }

pub const garden_size = Point(1600.0, 2440.0)

const admirer_line = 30.0
const start_line = 2370.0

// The first word reaches the antennae at about this line.
const greeting_line = 2290.0

// Even if the moth hovers, the first word reaches it within this time.
const greeting_ticks = 2 * ticks_per_second
const winds_to_try = 20

// About how far upwind a player gets in a tick.
const usual_pace = 1.4

// `message` has the admirer's lines of words.
pub type Garden {
  pub readonly night: Night,
  pub readonly seed: Int,
  pub readonly message: List<List<Text>>,
  pub readonly admirer: Plume,
  pub readonly meddlers: List<Plume>,
  pub start: Point,
}
  // What she means is what her puffs say.
  claim @admirer.words == @message.flat_map(line => line)
  // Nobody has two plumes, or their puffs would share ids.
  claim @admirer.speaker == :luna and every plume in @meddlers { plume.speaker != :luna }
  claim every later in 0..@meddlers.size {
    every earlier in 0..later { @meddlers[earlier].speaker != @meddlers[later].speaker }
  }

pub fn Garden.new(night: Night, seed: Int) -> Garden {
  claim result.night == night and result.seed == seed
  claim result.message == night.script().message.lines()

  var rng = random.new(seed)
  script = night.script()

  // The moth starts well to one side of the admirer, so flying straight never finds her.
  aside = (if rng.chance(0.5) { 1.0 } else { -1.0 }) * (110.0 + 80.0 * rng.float())
  start = Point(garden_size.x / 2.0 + aside, start_line)
  home = Point(garden_size.x / 2.0 - aside, admirer_line)
  admirer = admirer_plume(night, home, start, rng.below(1_000_000))

  var meddlers = List<Plume>()
  var side = if rng.chance(0.5) { 1.0 } else { -1.0 }
  for i, part in script.meddlers {
    y = 1250.0 - 1170.0 * (F64(i) + 0.4 * rng.float()) / (F64(script.meddlers.size) - 0.6)
    slant = side * (0.5 + 0.16 * rng.float())
    meddlers.push(meddler_plume(part, admirer, y, slant, rng.below(1_000_000)))
    side = -side
  }

  Garden { night, seed, message: script.message.lines(), admirer, meddlers, start }
}

// `seed` is drawn at random, and so may be this garden's own.
pub fn Garden.in_new_wind(self, seed: Int) -> Garden {
  claim result.night == @night and result.seed != @seed

  Garden(@night, if seed == @seed { seed + 1 } else { seed })
}

// Gives everyone a line to say in place of their part.
pub fn Garden.make_small_talk(edit self) {
  @message = [small_talk(:admirer)]
  @admirer.words = small_talk(:admirer)
  for edit plume in @meddlers { plume.words = small_talk(plume.speaker.role) }
}

// In about one wind in eighty, a gust would carry the first word past a moth that hovers. The next
// wind is taken in its place.
fn admirer_plume(night: Night, home: Point, start: Point, seed: Int) -> Plume {
  claim result.speaker == :luna and result.words == night.script().message.words()

  for wind in seed..seed + winds_to_try {
    plume = aimed_plume(night, home, start, wind)
    if greets(plume, Moth { at: start }) { return plume }
  }

  panic("no wind brings the first word to the start")
}

fn greets(plume: Plume, moth: Moth) -> Bool {
  any tick in 0..=greeting_ticks {
    find_touches(plume.puffs_at(tick), moth, tick).any(touch => touch.puff.id.number == 0)
  }
}

// Slants the plume so that its first word comes straight to a moth that surges.
fn aimed_plume(night: Night, home: Point, start: Point, seed: Int) -> Plume {
  part = night.script().message
  straight = Plume {
    speaker: part.speaker,
    words: part.words(),
    home,
    slant: 0.0,
    gustiness: night.gustiness,
    seed,
  }

  greeting = course_at(straight, greeting_line, ticks_to_go(greeting_line - front_line, wind_speed))
  Plume { ..straight, slant: (start.x - greeting.x) / (greeting.y - home.y) }
}

// Stands to one side of the admirer's plume, and aims to cross it as the player goes by.
fn meddler_plume(part: Part, admirer: Plume, y: F64, slant: F64, seed: Int) -> Plume {
  // The admirer's scent is stronger upwind, so a meddler there has to stand closer to compete.
  distance = 330.0 + 0.16 * y
  crossing_line = y + distance
  crossing = course_at(admirer, crossing_line, ticks_to_go(start_line - crossing_line, usual_pace))
  Plume {
    speaker: part.speaker,
    words: part.words(),
    home: Point(crossing.x - slant * distance, y),
    slant,
    gustiness: admirer.gustiness * 0.4,
    seed,
  }
}

// Where the middle of a plume crosses the line `y` at this tick.
fn course_at(plume: Plume, y: F64, tick: Int) -> Point {
  plume.middle_at(tick, ticks_to_go(y - plume.home.y, wind_speed))
}

fn ticks_to_go(distance: F64, speed: F64) -> Int { (distance / speed).to_int_clamped() }

pub fn Garden.plumes(self) -> List<Plume> { @meddlers + [@admirer] }

pub spec fn Garden.gives(self, puff: Puff, tick: Int) -> Bool {
  @admirer.gives(puff, tick) or any plume in @meddlers { plume.gives(puff, tick) }
}

// Every puff that's in the air. The admirer's come first, and so win an exact tie.
pub fn Garden.air_at(self, tick: Int) -> List<Puff> {
  claim every puff in result { @gives(puff, tick) }
  claim has_no_id_twice(result) and has_luna_first(result)

  // Nobody's puff is left out while it lasts.
  claim @admirer.is_all_in(result, tick)
    and every plume in @meddlers { plume.is_all_in(result, tick) }

  var air = @admirer.puffs_at(tick)
  for done, plume in @meddlers {
    // The plumes that are still to come have other speakers, and so other ids.
    invariant every puff in air {
      every later in done..@meddlers.size { puff.id.speaker != @meddlers[later].speaker }
    }

    invariant @admirer.is_all_in(air, tick)
      and every i in 0..done { @meddlers[i].is_all_in(air, tick) }

    air.append(plume.puffs_at(tick))
  }

  air
}

spec fn has_no_id_twice(air: [Puff]) -> Bool {
  every later in 0..air.size {
    every earlier in 0..later { air[earlier].id != air[later].id }
  }
}

// Whenever an id is met again, it's on the same scent: one word, that was let go at one moment.
pub proof fn an_id_names_one_puff(garden: Garden, tick: Int, other_tick: Int) {
  claim every puff in garden.air_at(tick) {
    every other in garden.air_at(other_tick) {
      if puff.id == other.id {
        puff.word == other.word and tick - puff.age == other_tick - other.age
      }
    }
  }
}
