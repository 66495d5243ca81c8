import ../playing { route_flight }
import ./moth { Steering }
import ./outings { flown_straight }

// An answer with nothing picked, to a flight that heard the words "0" to "11".
fn answer_after(seconds: Int) -> Answer {
  words = List.filled_by(12, i => Word { speaker: :luna, text: "{i}" })
  lines: List<List<Word>> = [words[..5], words[5..]]
  Answer { night: :hello, garden: 1, seconds, lines, picks: [], is_sent: false }
}

test "an arrival offers each word that was heard, with its speaker" {
  answer = Answer(route_flight())
  expect answer.heard().size == 31 and answer.words_left() == 8
  expect answer.heard().filter(word => word.text == "I").size == 2
  strays = answer.heard().filter(word => word.speaker != :luna)
  expect strays.map(word => "{word.speaker.title} {word.text}") == [
    "Lavender This",
    "Lavender offer",
    "Lavender expires",
    "Lavender whenever",
    "Gerald forehead",
    "Gerald with",
  ]
}

test "a flight that dawn ends offers nothing, whatever it heard" {
  flight = flown_straight(:hello, 1, Steering {})
  var answer = Answer(flight)
  expect not flight.transcript().is_empty() and answer.heard().is_empty() and not answer.send()
}

test "there's a word for every 8 seconds left, and always one" {
  (seconds, words) = each((0, 11), (18, 9), (19, 8), (74, 2), (75, 1), (82, 1), (83, 1), (90, 1))
  var answer = answer_after(seconds)
  expect answer.words_left() == words
  for place in 0..12 { answer.pick(place) }
  expect answer.words().size == words and answer.words_left() == 0
}

type Place = Int where 0 <= it < 12
type Move = pick(Place) | take_back(Place) | send

test "picking, taking back and sending match a plain model" (moves: List<Move>) {
  var answer = answer_after(60), said = List<Text>(), has_gone = false
  for move in moves {
    match move {
      :pick(place) => {
        answer.pick(place)
        if not has_gone and said.size < 3 and not said.has("{place}") { said.push("{place}") }
      }
      :take_back(place) => {
        answer.take_back(place)
        if not has_gone and said.find("{place}") is some(at) { _ = said.remove(at) }
      }
      :send => {
        expect answer.send() == (not has_gone and said.size > 0)
        has_gone = said.size > 0
      }
    }

    expect answer.text() == said.join(" ") and answer.words_left() == 3 - said.size
  }
}

test "the reply is from whoever has the most words, then from Luna, then from the first" {
  (text, speaker, opening) = each(
    ("forehead with This offer", Speaker.gerald, "Say no more, pal."),
    ("I offer forehead with This", Speaker.lavender, "Thank you for your order."),
    ("forehead with you pass.", Speaker.luna, "You answered!"),
    ("whenever", Speaker.lavender, "Thank you for your order."),
  )
  var answer = Answer(route_flight())
  for word in text.split(' ') {
    answer.pick(answer.heard().find_where(it => it.text == word) else panic("{word} wasn't heard"))
  }

  expect answer.reply() is none and answer.send()
  expect answer.reply() is some(reply)
    and reply.speaker == speaker
    and reply.text.starts_with(opening)
}

// A few words that are easily confused, so that generated answers repeat and miss some.
table Sample | speaker: Speaker | text: Str {
  her_i      | :luna            | "I"
  his_i      | :gerald          | "I"
  have       | :luna            | "have"
  bees       | :lavender        | "bees"
}

fn words_of(samples: [Sample]) -> List<Word> {
  samples.map(sample => Word { speaker: sample.speaker, text: sample.text })
}

fn offering(heard: [Sample], seconds: Int) -> Answer {
  Answer { ..answer_after(seconds), lines: [words_of(heard)] }
}

fn said_again(last: [Sample], seconds: Int) -> List<Int> {
  var answer = offering([:his_i, :her_i, :have, :her_i], seconds)
  answer.pick(3)
  answer.say_again(words_of(last))
  answer.picks
}

test "saying it again takes the earlier of two words, and never another speaker's" {
  expect said_again([:have, :her_i], 21) == [2, 1]
  expect said_again([:her_i, :his_i, :her_i], 21) == [1, 0, 3]
}

test "saying it again skips what wasn't heard, or not that often, and stops at dawn" {
  expect said_again([:have, :bees, :have, :his_i, :his_i], 21) == [2, 0]
  expect said_again([:bees], 21).is_empty()
  expect said_again([:bees, :have, :her_i, :his_i], 74) == [2, 1]
  expect said_again([:bees, :have, :her_i, :his_i], 90) == [2]
}

test "a sent answer can't be said over" {
  var answer = offering([:her_i, :have], 21)
  answer.pick(1)
  expect answer.send()
  answer.say_again(words_of([:her_i]))
  expect answer.text() == "have"
}

type Seconds = Int where 0 <= it <= 90

test "saying it again is like picking by hand" (
  heard: List<Sample>,
  last: List<Sample>,
  seconds: Seconds,
) {
  var by_hand = offering(heard, seconds)
  for wanted in last {
    for place, sample in heard {
      if sample == wanted and not by_hand.picks.has(place) {
        by_hand.pick(place)
        break
      }
    }
  }

  var answer = offering(heard, seconds)
  if not heard.is_empty() { answer.pick(heard.size - 1) }
  for _ in 0..2 {
    answer.say_again(words_of(last))
    expect answer == by_hand
  }
}
