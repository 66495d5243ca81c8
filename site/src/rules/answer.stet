// The player's answer, which is made of words that were heard on one flight.
import json { Json }

import ./comparison { Comparison }
import ./favorite { favorite_of, is_favorite }
import ./flight { Flight, dawn_tick }
import ./hearing { Whiff }
import ./night { Night }
import ./puff { ticks_per_second }
import ./speaker { Speaker }

// A word belongs to the speaker whose puff supplied it.
pub data Word { speaker: Speaker, text: Text }
pub Word is Json

fn word_of(whiff: Whiff) -> Word { Word { speaker: whiff.speaker(), text: whiff.word() } }

const seconds_to_dawn = dawn_tick / ticks_per_second
const seconds_per_word = 8

// `garden` is the garden's number, `seconds` is how long the flight took, and `lines` is what was
// heard. Each pick is the place of a word in `heard()`, and they're in the order of the answer.
pub type Answer {
  pub readonly night: Night,
  pub readonly garden: Int,
  pub readonly seconds: Int,
  pub readonly lines: List<List<Word>>,
  pub readonly picks: List<Int>,
  pub readonly is_sent: Bool,
}
  claim 0 <= @seconds <= 90
  // There's time for one word, and for more only if they can all be said by dawn.
  claim @picks.size <= 1 or @seconds + 8 * @picks.size <= 90
  // Every pick was heard, and none is made twice.
  // allow(slow-guard): the claim above leaves 11 picks at most.
  claim every place in @picks { 0 <= place < @lines.flat_map(line => line).size }
  // allow(slow-guard): the same holds here.
  claim every later in 0..@picks.size {
    every earlier in 0..later { @picks[earlier] != @picks[later] }
  }
  claim if @is_sent { @picks.size > 0 }

// A night's letter is kept as the answer that was sent. One that breaks a claim above can't be
// read.
pub Answer is Json { is_saved = true }

// After dawn it has no words to offer.
pub fn Answer.new(flight: Flight) -> Answer {
  claim result.night == flight.garden.night and result.garden == flight.garden.seed
  claim result.seconds == flight.tick() / 60
  claim result.picks.is_empty() and not result.is_sent
  claim result.heard().size
    == if flight.ending() == :arrived { flight.transcript().size } else { 0 }
  claim every place, word in result.heard() {
    puff = flight.transcript()[place].strongest.puff
    word.text == puff.word and word.speaker == puff.id.speaker
  }

  received = if flight.ending() == :arrived { Comparison(flight).received_lines() } else { [] }
  var lines = List<List<Word>>()
  for done, line in received {
    invariant lines.flat_map(it => it) == received[..done].flat_map(it => it).map(word_of)

    lines.push(line.map(word_of))
  }

  Answer {
    night: flight.garden.night,
    garden: flight.garden.seed,
    seconds: flight.seconds(),
    lines,
    picks: [],
    is_sent: false,
  }
}

pub fn Answer.heard(self) -> List<Word> { @lines.flat_map(line => line) }

pub fn Answer.words(self) -> List<Word> {
  claim result.size == @picks.size and every i, word in result { word == @heard()[@picks[i]] }

  heard = @heard()
  @picks.map(place => heard[place])
}

pub fn Answer.text(self) -> Text { @words().map(word => word.text).join(" ") }

pub fn Answer.words_allowed(self) -> Int { max(1, (seconds_to_dawn - @seconds) / seconds_per_word) }

// How many more words there's time for.
pub fn Answer.words_left(self) -> Int {
  claim result >= 0 and result + @picks.size == max(1, (90 - @seconds) / 8)

  @words_allowed() - @picks.size
}

pub fn Answer.pick(edit self, place: Int) {
  require 0 <= place < @heard().size
  spec is_allowed = not old @is_sent and old @words_left() > 0 and not (old @picks).has(place)
  claim identical(self, Answer { ..old self, picks: @picks })
  claim @picks == if is_allowed { old @picks + [place] } else { old @picks }

  if not @is_sent and @words_left() > 0 and not @picks.has(place) { @picks.push(place) }
}

pub fn Answer.take_back(edit self, place: Int) {
  claim identical(self, Answer { ..old self, picks: @picks })
  claim @picks == if @is_sent { old @picks } else { (old @picks).filter(it => it != place) }

  if not @is_sent { @picks.retain(it => it != place) }
}

// The picks that say as much of `words` as this flight allows. An earlier flight's words may not
// all have been heard on this one, and there may be less time for them.
pub fn Answer.picks_for(self, words: [Word]) -> List<Int> {
  claim are_earliest_places(result, @heard())
  claim result.size == min(sayable(words, @heard()).size, max(1, (90 - @seconds) / 8))
  claim result.map(place => @heard()[place]) == sayable(words, @heard())[..result.size]

  heard = @heard()
  var picks = List<Int>()
  for done, word in words {
    invariant are_earliest_places(picks, heard)
    invariant picks.size == min(sayable(words[..done], heard).size, @words_allowed())
    invariant picks.map(place => heard[place]) == sayable(words[..done], heard)[..picks.size]

    if picks.size == @words_allowed() { continue }
    if first_unpicked(word, heard, picks) is some(place) {
      picks.push(place)
      proof picks_use_up_words(heard, picks, word)
    } else {
      proof none_left(heard, picks, word)
    }
  }

  picks
}

// `words` in their order, leaving out each one that has already been used as often as it was heard.
spec fn sayable(words: [Word], heard: [Word]) -> [Word] {
  last = words.last() else return []
  before = sayable(words[..words.size - 1], heard)
  if before.count(it => it == last) < heard.count(it => it == last) {
    before + [last]
  } else {
    before
  }
}

// No place comes twice, or before an earlier place that has the same word.
spec fn are_earliest_places(picks: [Int], heard: [Word]) -> Bool {
  every i, place in picks {
    0 <= place < heard.size
      and (every j in 0..i { picks[j] != place })
      and every earlier in 0..place {
        if heard[earlier] == heard[place] { picks[..i].has(earlier) }
      }
  }
}

fn first_unpicked(word: Word, heard: [Word], picks: [Int]) -> Int? {
  claim if result is some(place) {
    0 <= place < heard.size and heard[place] == word and not picks.has(place)
  }

  claim every place in 0..(result else heard.size) { heard[place] != word or picks.has(place) }

  for place, offered in heard {
    if offered == word and not picks.has(place) { return place }
  }

  none
}

pub fn Answer.say_again(edit self, words: [Word]) {
  claim identical(self, Answer { ..old self, picks: @picks })
  claim @picks == if @is_sent { old @picks } else { (old self).picks_for(words) }

  if not @is_sent { @picks = @picks_for(words) }
}

pub fn Answer.can_be_sent(self) -> Bool { not @is_sent and not @picks.is_empty() }

// Returns false if there's nothing to send, or it has gone already.
pub fn Answer.send(edit self) -> Bool {
  claim result == (not old @is_sent and old @picks.size > 0)
  claim identical(self, Answer { ..old self, is_sent: result or old @is_sent })

  if not @can_be_sent() { return false }
  @is_sent = true
  true
}

// Whoever thinks that it's meant for them, once it has been sent.
pub fn Answer.replier(self) -> Speaker? {
  claim (result is none) == not @is_sent
  claim if result is some(speaker) { is_favorite(speaker, @words().map(word => word.speaker)) }

  if not @is_sent { return none }
  favorite_of(@words().map(word => word.speaker))
}

pub data Reply { speaker: Speaker, text: Text }

pub fn Answer.reply(self) -> Reply? {
  claim if result is some(reply) { @replier() == reply.speaker } else { not @is_sent }

  part = @night.script().part_of(try @replier()) else panic("the replier has no part that night")
  Reply { speaker: part.speaker, text: part.reply.replace("\n", " ") }
}

// However the picks are made, no word is used more often than it was heard.
pub proof fn no_word_is_used_too_often(answer: Answer, word: Word) {
  claim answer.words().count(it => it == word) <= answer.heard().count(it => it == word)

  picks_use_up_words(answer.heard(), answer.picks, word)
}

// Each pick crosses out a word, which the others can't then use.
proof fn picks_use_up_words(heard: [Word], picks: [Int], word: Word) {
  require every place in picks { 0 <= place < heard.size }
  require every later in 0..picks.size {
    every earlier in 0..later { picks[earlier] != picks[later] }
  }

  claim picks.count(place => heard[place] == word) <= heard.count(it => it == word)

  if picks.size > 0 {
    others = picks[..picks.size - 1]
    other_word = Word { speaker: if word.speaker == :luna { :gerald } else { :luna }, text: "" }
    crossed_out = heard.with_item_at(picks[picks.size - 1], other_word)
    picks_use_up_words(crossed_out, others, word)
  }
}

// Once each place that has a word is picked, it has been used as often as it was heard.
proof fn none_left(heard: [Word], picks: [Int], word: Word) {
  require every place in picks { 0 <= place < heard.size }
  require every place in 0..heard.size { heard[place] != word or picks.has(place) }
  claim picks.count(place => heard[place] == word) >= heard.count(it => it == word)

  if picks.size > 0 {
    other_word = Word { speaker: if word.speaker == :luna { :gerald } else { :luna }, text: "" }
    crossed_out = heard.with_item_at(picks[picks.size - 1], other_word)
    none_left(crossed_out, picks[..picks.size - 1], word)
  }
}

// An answer comes back whole if this flight heard all of it, and there's time for it.
pub proof fn nothing_is_left_out_needlessly(answer: Answer, words: [Word]) {
  require every word in words {
    words.count(it => it == word) <= answer.heard().count(it => it == word)
  }

  require words.size <= answer.words_allowed()
  claim answer.picks_for(words).map(place => answer.heard()[place]) == words

  all_are_sayable(words, answer.heard())
}

proof fn all_are_sayable(words: [Word], heard: [Word]) {
  require every word in words {
    words.count(it => it == word) <= heard.count(it => it == word)
  }

  claim sayable(words, heard) == words

  if words.size > 0 { all_are_sayable(words[..words.size - 1], heard) }
}
