import ./hearing { Hearing }
import ./puff { Puff, PuffId }

// Its words have the places 0 1, 2 3 4 and 5.
const message: List<List<Text>> = [["Hello", "you."], ["Will", "you", "dance?"], ["Luna."]]

fn said(speaker: Speaker, number: Int, word: Str, tick: Int, strength: Int = 100) -> Touch {
  puff = Puff { id: PuffId { speaker, number }, word, age: 0, strength, knots: [], radius: 1.0 }
  Touch { puff, side: :left, tick }
}

fn letter_of(touches: [Touch]) -> Letter {
  var hearing = Hearing()
  for touch in touches { hearing.feel(touch) }
  Letter { message, transcript: hearing.whiffs, touches: hearing.touches }
}

fn text_of(line: [Whiff]) -> Text { line.map(whiff => Text(whiff.word())).join(" ") }

fn marked(meant: MeantWord) -> Text {
  match meant.fate {
    :heard(_) => meant.word
    :drowned(whiff) => "({meant.word} under {whiff.word()})"
    :missed => "_"
  }
}

fn muddled() -> Letter {
  letter_of([
    said(:luna, 1, "you.", 0),
    said(:luna, 2, "Will", 40),
    said(:gerald, 3, "you", 80),
    said(:luna, 4, "dance?", 120),
    said(:gerald, 4, "flex?", 125, strength: 200),
  ])
}

test "the received lines break where the speakers' lines do" {
  expect muddled().received_lines().map(text_of) == ["you.", "Will you flex?"]
  expect text_of(muddled().received_question()) == "Will you flex?"
}

test "a meant word is heard, drowned or missed, and a rival's same word doesn't stand in for it" {
  lines = muddled().meant_lines().map(line => line.map(marked).join(" "))
  expect lines == ["_ you.", "Will _ (dance? under flex?)", "_"]
  expect muddled().score() == Score { caught: 2, total: 6, strays: 2 }
  expect muddled().score().percent() == 25
  expect muddled().words_from(:gerald) == 2 and muddled().words_from(:rose) == 0
}

test "a second telling starts new lines and fills gaps, but no word counts twice" {
  letter = letter_of([
    said(:luna, 2, "Will", 0),
    said(:luna, 3, "you", 40),
    said(:luna, 6, "Hello", 80),
    said(:luna, 8, "Will", 120),
  ])
  expect letter.received_lines().map(text_of) == ["Will you", "Hello", "Will"]
  expect text_of(letter.received_question()) == "Will you"
  expect letter.score() == Score { caught: 3, total: 6, strays: 0 }
}

test "a late word from an earlier line stays where it was heard" {
  letter =
    letter_of([said(:luna, 2, "Will", 0), said(:rose, 1, "me.", 20), said(:luna, 3, "you", 40)])
  expect letter.received_lines().map(text_of) == ["Will me. you"]
}

test "with nothing heard, there are no lines, no question and no score" {
  letter = letter_of([])
  expect letter.received_lines().is_empty() and letter.received_question().is_empty()
  expect letter.score().percent() == 0
}

test "a line whose end was missed trails off" {
  letter = letter_of([said(:luna, 0, "Hello", 0), said(:luna, 4, "dance?", 40)])
  expect letter.received_lines().map(line_text) == ["Hello…", "dance?"]
}
