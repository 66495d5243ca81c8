import ../playing { route_flight }
import ./moth { Steering }
import ./outings { flown_straight }

// An answer with nothing picked, to a flight that heard the words "0" to "11".
fn answer_after(seconds: Int) -> Answer {
  words = List.filled_by(12, i => Word { speaker: :luna, text: "{i}" })
  lines: List<List<Word>> = [words[..5], words[5..]]
  Answer { night: :hello, garden: 1, seconds, lines, picks: [], is_sent: false }
}

test "an arrival offers each word that was heard, with its speaker" {
  answer = Answer(route_flight())
  expect answer.heard().size == 31 and answer.words_left() == 8
  expect answer.heard().filter(word => word.text == "I").size == 2
  strays = answer.heard().filter(word => word.speaker != :luna)
  expect strays.map(word => "{word.speaker.title} {word.text}") == [
    "Lavender This",
    "Lavender offer",
    "Lavender expires",
    "Lavender whenever",
    "Gerald forehead",
    "Gerald with",
  ]
}

test "a flight that dawn ends offers nothing, whatever it heard" {
  flight = flown_straight(:hello, 1, Steering {})
  var answer = Answer(flight)
  expect not flight.transcript().is_empty() and answer.heard().is_empty() and not answer.send()
}

test "there's a word for every 8 seconds left, and always one" {
  (seconds, words) = each((0, 11), (18, 9), (19, 8), (74, 2), (75, 1), (82, 1), (83, 1), (90, 1))
  var answer = answer_after(seconds)
  expect answer.words_left() == words
  for place in 0..12 { answer.pick(place) }
  expect answer.words().size == words and answer.words_left() == 0
}

type Place = Int where 0 <= it < 12
type Move = pick(Place) | take_back(Place) | send

test "picking, taking back and sending match a plain model" (moves: List<Move>) {
  var answer = answer_after(60), said = List<Text>(), has_gone = false
  for move in moves {
    match move {
      :pick(place) => {
        answer.pick(place)
        if not has_gone and said.size < 3 and not said.has("{place}") { said.push("{place}") }
      }
      :take_back(place) => {
        answer.take_back(place)
        if not has_gone and said.find("{place}") is some(at) { _ = said.remove(at) }
      }
      :send => {
        expect answer.send() == (not has_gone and said.size > 0)
        has_gone = said.size > 0
      }
    }

    expect answer.text() == said.join(" ") and answer.words_left() == 3 - said.size
  }
}

test "the reply is from whoever has the most words, then from Luna, then from the first" {
  (text, speaker, opening) = each(
    ("forehead with This offer", Speaker.gerald, "Say no more, pal."),
    ("I offer forehead with This", Speaker.lavender, "Thank you for your order."),
    ("forehead with you pass.", Speaker.luna, "You answered!"),
    ("whenever", Speaker.lavender, "Thank you for your order."),
  )
  var answer = Answer(route_flight())
  for word in text.split(' ') {
    answer.pick(answer.heard().find_where(it => it.text == word) else panic("{word} wasn't heard"))
  }

  expect answer.reply() is none and answer.send()
  expect answer.reply() is some(reply)
    and reply.speaker == speaker
    and reply.text.starts_with(opening)
}
