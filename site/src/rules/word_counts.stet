// Proofs that compare how often an answer uses a word with how often it was heard.
part of answer

// However the picks are made, no word is used more often than it was heard.
pub proof fn no_word_is_used_too_often(answer: Answer, word: Word) {
  claim answer.words().count(it => it == word) <= answer.heard().count(it => it == word)

  picks_use_up_words(answer.heard(), answer.picks, word)
}

// Each pick crosses out a word, which the others can't then use.
proof fn picks_use_up_words(heard: [Word], picks: [Int], word: Word) {
  require every place in picks { 0 <= place < heard.size }
  require every later in 0..picks.size {
    every earlier in 0..later { picks[earlier] != picks[later] }
  }

  claim picks.count(place => heard[place] == word) <= heard.count(it => it == word)

  if picks.size > 0 {
    last = picks.size - 1
    picks_use_up_words(crossed_out(heard, picks[last], word), picks[..last], word)
  }
}

// Once each place that has a word is picked, it has been used as often as it was heard.
proof fn none_left(heard: [Word], picks: [Int], word: Word) {
  require every place in picks { 0 <= place < heard.size }
  require every place in 0..heard.size { heard[place] != word or picks.has(place) }
  claim picks.count(place => heard[place] == word) >= heard.count(it => it == word)

  if picks.size > 0 {
    last = picks.size - 1
    none_left(crossed_out(heard, picks[last], word), picks[..last], word)
  }
}

// Both proofs go by induction, crossing out the last pick so that `word` isn't counted there. Any
// other word would do in its place. It takes two speakers to be sure that one isn't `word`'s own,
// and there's nothing special about these two.
spec fn crossed_out(heard: [Word], place: Int, word: Word) -> [Word] {
  other_word = Word { speaker: if word.speaker == :luna { :gerald } else { :luna }, text: "" }
  heard.with_item_at(place, other_word)
}
