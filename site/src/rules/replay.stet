// Looks back over a finished flight: plays it, scrubs through it, or stops on one word.
import ./hearing { Whiff }

// The arrival is shown for this many ticks before the replay starts by itself.
const opening_pause = 300.0

// One word on the page, in what was heard or in what was meant. Several can mention one whiff.
pub type Mention = received(line: Int, place: Int) | meant(line: Int, place: Int)

type State = waiting(ticks_left: F64) | playing | stopped | on_word(Whiff, Mention)

// `time` is in ticks, from 0 to `end`.
pub type Replay { pub readonly time: F64, end: F64, state: State }

pub fn Replay.new(last_tick: Int, starts_by_itself: Bool) -> Replay {
  end = F64(last_tick)
  Replay {
    time: end,
    end,
    state: if starts_by_itself { :waiting(opening_pause) } else { :stopped },
  }
}

pub fn Replay.is_playing(self) -> Bool { @state is :playing }

pub fn Replay.chosen(self) -> Whiff? {
  if @state is :on_word(whiff, _) { whiff } else { none }
}

pub fn Replay.advance(edit self, ticks: F64) {
  match @state {
    :waiting(left) => if left > ticks { @state = :waiting(left - ticks) } else { @toggle() }
    :playing => {
      @time = min(@time + ticks, @end)
      if @time == @end { @state = :stopped }
    }
    :stopped | :on_word(_, _) => {}
  }
}

// Plays or stops. From the end, it plays from the beginning.
pub fn Replay.toggle(edit self) {
  if @time == @end { @time = 0.0 }
  @state = if @is_playing() { :stopped } else { :playing }
}

pub fn Replay.seek(edit self, tick: Int) {
  @time = F64(tick).clamp(0.0, @end)
  @state = :stopped
}

// Goes to the tick when the mentioned word touched, or was drowned out.
pub fn Replay.choose(edit self, whiff: Whiff, mention: Mention) {
  // It shows that word's whiff, unless this is a second press in a row on the very same mention.
  claim if old @is_on(mention) {
    @chosen() is none
  } else {
    @is_on(mention) and identical(@chosen(), some(whiff))
  }

  was_chosen = @is_on(mention)
  @seek(whiff.strongest.tick)
  if not was_chosen { @state = :on_word(whiff, mention) }
}

fn Replay.is_on(self, mention: Mention) -> Bool {
  @state is :on_word(_, chosen) and chosen == mention
}
