// The player's answer, which is made of words that were heard on one flight: picking them, sending
// it, and the reply.
import json { Json }

import ./comparison { Comparison }
import ./favorite { favorite_of, is_favorite }
import ./flight { Flight, dawn_tick }
import ./hearing { Whiff }
import ./night { Night }
import ./puff { ticks_per_second }
import ./speaker { Speaker }

part say_again, word_counts

// A word belongs to the speaker whose puff supplied it.
pub data Word { speaker: Speaker, text: Text }
pub Word is Json

fn word_of(whiff: Whiff) -> Word { Word { speaker: whiff.speaker(), text: whiff.word() } }

const seconds_to_dawn = dawn_tick / ticks_per_second
const seconds_per_word = 8

// `garden` is the garden's number, `seconds` is how long the flight took, and `lines` is what was
// heard. Each pick is the place of a word in `heard()`, and they're in the order of the answer.
pub type Answer {
  pub readonly night: Night,
  pub readonly garden: Int,
  pub readonly seconds: Int,
  pub readonly lines: List<List<Word>>,
  pub readonly picks: List<Int>,
  pub readonly is_sent: Bool,
}
  claim 0 <= @seconds <= 90
  // There's time for one word, and for more only if they can all be said by dawn.
  claim @picks.size <= 1 or @seconds + 8 * @picks.size <= 90
  // Every pick was heard, and none is made twice.
  // allow(slow-guard): the claim above leaves 11 picks at most.
  claim every place in @picks { 0 <= place < @lines.flat_map(line => line).size }
  // allow(slow-guard): the same holds here.
  claim every later in 0..@picks.size {
    every earlier in 0..later { @picks[earlier] != @picks[later] }
  }
  claim if @is_sent { @picks.size > 0 }

// A night's letter is kept as the answer that was sent. One that breaks a claim above can't be
// read.
pub Answer is Json { is_saved = true }

// After dawn it has no words to offer.
pub fn Answer.new(flight: Flight) -> Answer {
  claim result.night == flight.garden.night and result.garden == flight.garden.seed
  claim result.seconds == flight.tick() / 60
  claim result.picks.is_empty() and not result.is_sent
  claim result.heard().size
    == if flight.ending() == :arrived { flight.transcript().size } else { 0 }
  claim every place, word in result.heard() {
    puff = flight.transcript()[place].strongest.puff
    word.text == puff.word and word.speaker == puff.id.speaker
  }

  received = if flight.ending() == :arrived { Comparison(flight).received_lines() } else { [] }
  var lines = List<List<Word>>()
  for done, line in received {
    invariant lines.flat_map(it => it) == received[..done].flat_map(it => it).map(word_of)

    lines.push(line.map(word_of))
  }

  Answer {
    night: flight.garden.night,
    garden: flight.garden.seed,
    seconds: flight.seconds(),
    lines,
    picks: [],
    is_sent: false,
  }
}

pub fn Answer.heard(self) -> List<Word> { @lines.flat_map(line => line) }

pub fn Answer.words(self) -> List<Word> {
  claim result.size == @picks.size and every i, word in result { word == @heard()[@picks[i]] }

  heard = @heard()
  @picks.map(place => heard[place])
}

pub fn Answer.text(self) -> Text { @words().map(word => word.text).join(" ") }

pub fn Answer.words_allowed(self) -> Int { max(1, (seconds_to_dawn - @seconds) / seconds_per_word) }

// How many more words there's time for.
pub fn Answer.words_left(self) -> Int {
  claim result >= 0 and result + @picks.size == max(1, (90 - @seconds) / 8)

  @words_allowed() - @picks.size
}

pub fn Answer.pick(edit self, place: Int) {
  require 0 <= place < @heard().size
  spec is_allowed = not old @is_sent and old @words_left() > 0 and not (old @picks).has(place)
  claim identical(self, Answer { ..old self, picks: @picks })
  claim @picks == if is_allowed { old @picks + [place] } else { old @picks }

  if not @is_sent and @words_left() > 0 and not @picks.has(place) { @picks.push(place) }
}

pub fn Answer.take_back(edit self, place: Int) {
  claim identical(self, Answer { ..old self, picks: @picks })
  claim @picks == if @is_sent { old @picks } else { (old @picks).filter(it => it != place) }

  if not @is_sent { @picks.retain(it => it != place) }
}

pub fn Answer.can_be_sent(self) -> Bool { not @is_sent and not @picks.is_empty() }

// Returns false if there's nothing to send, or it has gone already.
pub fn Answer.send(edit self) -> Bool {
  claim result == (not old @is_sent and old @picks.size > 0)
  claim identical(self, Answer { ..old self, is_sent: result or old @is_sent })

  if not @can_be_sent() { return false }
  @is_sent = true
  true
}

// Whoever thinks that it's meant for them, once it has been sent.
pub fn Answer.replier(self) -> Speaker? {
  claim (result is none) == not @is_sent
  claim if result is some(speaker) { is_favorite(speaker, @words().map(word => word.speaker)) }

  if not @is_sent { return none }
  favorite_of(@words().map(word => word.speaker))
}

pub data Reply { speaker: Speaker, text: Text }

pub fn Answer.reply(self) -> Reply? {
  claim if result is some(reply) { @replier() == reply.speaker } else { not @is_sent }

  part = @night.script().part_of(try @replier()) else panic("the replier has no part that night")
  Reply { speaker: part.speaker, text: part.reply.replace("\n", " ") }
}
