// A few words that are easily confused, so that generated answers repeat and miss some.
table Sample | speaker: Speaker | text: Str {
  her_i      | :luna            | "I"
  his_i      | :gerald          | "I"
  have       | :luna            | "have"
  bees       | :lavender        | "bees"
}

fn words_of(samples: [Sample]) -> List<Word> {
  samples.map(sample => Word { speaker: sample.speaker, text: sample.text })
}

fn offering(heard: [Sample], seconds: Int) -> Answer {
  Answer { ..answer_after(seconds), lines: [words_of(heard)] }
}

fn said_again(last: [Sample], seconds: Int) -> List<Int> {
  var answer = offering([:his_i, :her_i, :have, :her_i], seconds)
  answer.pick(3)
  answer.say_again(words_of(last))
  answer.picks
}

test "saying it again takes the earlier of two words, and never another speaker's" {
  expect said_again([:have, :her_i], 21) == [2, 1]
  expect said_again([:her_i, :his_i, :her_i], 21) == [1, 0, 3]
}

test "saying it again skips what wasn't heard, or not that often, and stops at dawn" {
  expect said_again([:have, :bees, :have, :his_i, :his_i], 21) == [2, 0]
  expect said_again([:bees], 21).is_empty()
  expect said_again([:bees, :have, :her_i, :his_i], 74) == [2, 1]
  expect said_again([:bees, :have, :her_i, :his_i], 90) == [2]
}

test "a sent answer can't be said over" {
  var answer = offering([:her_i, :have], 21)
  answer.pick(1)
  expect answer.send()
  answer.say_again(words_of([:her_i]))
  expect answer.text() == "have"
}

type Seconds = Int where 0 <= it <= 90

test "saying it again is like picking by hand" (
  heard: List<Sample>,
  last: List<Sample>,
  seconds: Seconds,
) {
  var by_hand = offering(heard, seconds)
  for wanted in last {
    for place, sample in heard {
      if sample == wanted and not by_hand.picks.has(place) {
        by_hand.pick(place)
        break
      }
    }
  }

  var answer = offering(heard, seconds)
  if not heard.is_empty() { answer.pick(heard.size - 1) }
  for _ in 0..2 {
    answer.say_again(words_of(last))
    expect answer == by_hand
  }
}
