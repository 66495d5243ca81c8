// Turns touches into words. The brief's rules about the transcript are the claims on `Hearing`.
import ./puff { PuffId }
import ./speaker { Speaker }
import ./touch { Touch, starts_with_luna }

// A whiff begins when a new puff touches an antenna, and lasts for a quarter of a second. Puffs
// that first touch during the same whiff have arrived together.
pub const whiff_ticks = 15

// One word of the transcript, which is the word that `strongest` carries.
pub data Whiff { start: Int, strongest: Touch }

pub fn Whiff.word(self) -> Str { @strongest.puff.word }

pub fn Whiff.speaker(self) -> Speaker { @strongest.puff.id.speaker }

pub fn Whiff.covers(self, tick: Int) -> Bool { @start <= tick < @start + whiff_ticks }

// Whether it's too late for a puff that touches at this tick to join it.
pub spec fn Whiff.ends_before(self, tick: Int) -> Bool { @start + whiff_ticks <= tick }

// `touches` has the first touch of each puff, whether it was heard or drowned out.
pub type Hearing { pub readonly touches: List<Touch>, pub readonly whiffs: List<Whiff> }
  // Every word comes from a touch that was made during its whiff.
  claim every whiff in @whiffs {
    any touch in @touches { identical(touch, whiff.strongest) }
  }
  claim every whiff in @whiffs { is_during(whiff.strongest, whiff) }
  // A whiff begins with a touch, and no touch is left out of one.
  claim every whiff in @whiffs {
    any touch in @touches { touch.tick == whiff.start }
  }
  claim every touch in @touches {
    any whiff in @whiffs { is_during(touch, whiff) }
  }
  // Whiffs don't overlap, so the words are in the order that their puffs touched.
  claim every later in 0..@whiffs.size {
    every earlier in 0..later { @whiffs[earlier].start + whiff_ticks <= @whiffs[later].start }
  }
  claim every i in 1..@whiffs.size { @whiffs[i - 1].strongest.tick < @whiffs[i].strongest.tick }
  // No puff is felt twice, or read twice.
  claim every later in 0..@touches.size {
    every earlier in 0..later { @touches[earlier].puff.id != @touches[later].puff.id }
  }
  claim every later in 0..@whiffs.size {
    every earlier in 0..later {
      @whiffs[earlier].strongest.puff.id != @whiffs[later].strongest.puff.id
    }
  }
  // Of the puffs that arrive together, the strongest supplies the word.
  claim every whiff in @whiffs {
    every touch in @touches {
      if is_during(touch, whiff) { touch.puff.strength <= whiff.strongest.puff.strength }
    }
  }
  // A tie goes to the puff that touched first.
  claim every whiff in @whiffs {
    every touch in @touches {
      if is_tied(touch, whiff) { whiff.strongest.tick <= touch.tick }
    }
  }

// Whether Luna has won each tie with a puff that touched at the same instant as hers.
pub spec fn Hearing.favors_luna(self) -> Bool {
  every whiff in @whiffs {
    every touch in @touches {
      if touch.puff.is_from_luna()
          and is_tied(touch, whiff)
          and touch.tick == whiff.strongest.tick {
        whiff.strongest.puff.is_from_luna()
      }
    }
  }
}

spec fn is_tied(touch: Touch, whiff: Whiff) -> Bool {
  is_during(touch, whiff) and touch.puff.strength == whiff.strongest.puff.strength
}

spec fn is_during(touch: Touch, whiff: Whiff) -> Bool {
  0 <= touch.tick - whiff.start < whiff_ticks
}

pub fn Hearing.new() -> Hearing { Hearing { touches: [], whiffs: [] } }

pub fn Hearing.has_felt(self, id: PuffId) -> Bool { @touches.any(touch => touch.puff.id == id) }

// Takes in a touch, unless its puff has touched before. Of two equally strong puffs, the one that
// was felt first keeps the word.
pub fn Hearing.feel(edit self, touch: Touch) {
  proved require every earlier in @touches { earlier.tick <= touch.tick }
  claim if old @has_felt(touch.puff.id) {
    identical(self, old self)
  } else {
    identical(@touches, old @touches + [touch])
  }

  claim @keeps_words(old self, touch.tick)

  // Luna wins her ties by being felt before the others.
  spec is_in_turn = every earlier in old @touches {
    if earlier.tick == touch.tick and touch.puff.is_from_luna() { earlier.puff.is_from_luna() }
  }

  claim if is_in_turn and old @favors_luna() { @favors_luna() }

  if @has_felt(touch.puff.id) { return }
  @touches.push(touch)
  last = @whiffs.size - 1
  if last < 0 or not @whiffs[last].covers(touch.tick) {
    @whiffs.push(Whiff { start: touch.tick, strongest: touch })
  } else if touch.puff.strength > @whiffs[last].strongest.puff.strength {
    @whiffs[last].strongest = touch
  }
}

// Takes in all that's touching at one tick.
pub fn Hearing.feel_all(edit self, touching: [Touch], tick: ProofOnly<Int>) {
  proved require every earlier in @touches { earlier.tick < tick }
  proved require every touch in touching { touch.tick == tick }
  claim @adds_only(touching, old self) and @keeps_words(old self, tick)
  claim every touch in touching { @had_felt(touch.puff.id, tick) }
  claim if starts_with_luna(touching) and old @favors_luna() { @favors_luna() }

  for done, touch in touching {
    invariant @adds_only(touching[..done], old self) and @keeps_words(old self, tick)

    @feel(touch)
  }
}

// Whether it has all the touches that it had before, and then only some of these.
pub spec fn Hearing.adds_only(self, touching: [Touch], before: Hearing) -> Bool {
  before.touches.size <= @touches.size
    and identical(@touches[..before.touches.size], before.touches)
    and every i in before.touches.size..@touches.size {
      any touch in touching { identical(touch, @touches[i]) }
    }
}

// Whether each whiff that had ended before this tick is still as it was.
pub spec fn Hearing.keeps_words(self, before: Hearing, tick: Int) -> Bool {
  before.whiffs.size <= @whiffs.size and every i, whiff in before.whiffs {
    if whiff.ends_before(tick) { identical(@whiffs[i], whiff) }
  }
}

// Whether this puff was felt at this tick, or sooner.
pub spec fn Hearing.had_felt(self, id: PuffId, tick: Int) -> Bool {
  any touch in @touches { touch.puff.id == id and touch.tick <= tick }
}

pub spec fn Whiff.drowns(self, touch: Touch) -> Bool {
  is_during(touch, self)
    and touch.puff.id != @strongest.puff.id
    and touch.puff.strength <= @strongest.puff.strength
}

// The weaker puffs that arrived in this whiff. They're spent, and are never heard.
pub fn Hearing.drowned_by(self, whiff: Whiff) -> List<Touch> {
  claim if any heard in @whiffs { identical(heard, whiff) } {
    identical(result, @touches.filter(touch => whiff.drowns(touch)))
  }

  @touches.filter(touch => whiff.covers(touch.tick) and touch.puff.id != whiff.strongest.puff.id)
}
