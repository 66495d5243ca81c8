// "Say it again", which picks the words of an earlier answer. The code comes first, and then what
// its claims mean, and their proofs.
part of answer

pub fn Answer.say_again(edit self, words: [Word]) {
  claim identical(self, Answer { ..old self, picks: @picks })
  claim @picks == if @is_sent { old @picks } else { (old self).picks_for(words) }

  if not @is_sent { @picks = @picks_for(words) }
}

// The picks that say as much of `words` as this flight allows. An earlier flight's words may not
// all have been heard on this one, and there may be less time for them.
pub fn Answer.picks_for(self, words: [Word]) -> List<Int> {
  claim are_earliest_places(result, @heard())
  claim result.size == min(sayable(words, @heard()).size, max(1, (90 - @seconds) / 8))
  claim result.map(place => @heard()[place]) == sayable(words, @heard())[..result.size]

  heard = @heard()
  var picks = List<Int>()
  for done, word in words {
    invariant are_earliest_places(picks, heard)
    invariant picks.size == min(sayable(words[..done], heard).size, @words_allowed())
    invariant picks.map(place => heard[place]) == sayable(words[..done], heard)[..picks.size]

    if picks.size == @words_allowed() { continue }
    if first_unpicked(word, heard, picks) is some(place) {
      picks.push(place)
      proof picks_use_up_words(heard, picks, word)
    } else {
      proof none_left(heard, picks, word)
    }
  }

  picks
}

fn first_unpicked(word: Word, heard: [Word], picks: [Int]) -> Int? {
  claim if result is some(place) {
    0 <= place < heard.size and heard[place] == word and not picks.has(place)
  }

  claim every place in 0..(result else heard.size) { heard[place] != word or picks.has(place) }

  for place, offered in heard {
    if offered == word and not picks.has(place) { return place }
  }

  none
}

// `words` in their order, leaving out each one that has already been used as often as it was heard.
spec fn sayable(words: [Word], heard: [Word]) -> [Word] {
  last = words.last() else return []
  before = sayable(words[..words.size - 1], heard)
  if before.count(it => it == last) < heard.count(it => it == last) {
    before + [last]
  } else {
    before
  }
}

// No place comes twice, or before an earlier place that has the same word.
spec fn are_earliest_places(picks: [Int], heard: [Word]) -> Bool {
  every i, place in picks {
    0 <= place < heard.size
      and (every j in 0..i { picks[j] != place })
      and every earlier in 0..place {
        if heard[earlier] == heard[place] { picks[..i].has(earlier) }
      }
  }
}

// An answer comes back whole if this flight heard all of it, and there's time for it.
pub proof fn nothing_is_left_out_needlessly(answer: Answer, words: [Word]) {
  require every word in words {
    words.count(it => it == word) <= answer.heard().count(it => it == word)
  }

  require words.size <= answer.words_allowed()
  claim answer.picks_for(words).map(place => answer.heard()[place]) == words

  all_are_sayable(words, answer.heard())
}

proof fn all_are_sayable(words: [Word], heard: [Word]) {
  require every word in words {
    words.count(it => it == word) <= heard.count(it => it == word)
  }

  claim sayable(words, heard) == words

  if words.size > 0 { all_are_sayable(words[..words.size - 1], heard) }
}
