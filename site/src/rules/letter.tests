import ./flying { Outing }
import ./puff { PuffId }

// Its words have the places 0 1, 2 3 4 and 5.
const message: List<List<Text>> = [["Hello", "you."], ["Will", "you", "dance?"], ["Luna."]]

fn said(speaker: Speaker, number: Int, word: Str, tick: Int, strength: Int = 100) -> Touch {
  puff = Puff { id: PuffId { speaker, number }, word, age: 0, strength, knots: [], radius: 1.0 }
  Touch { puff, side: :left, tick }
}

fn letter_of(touches: [Touch]) -> Letter {
  var hearing = Hearing()
  for touch in touches { hearing.feel(touch) }
  Letter { message, hearing }
}

fn text_of(line: [Whiff]) -> Text { line.map(whiff => Text(whiff.word())).join(" ") }

fn marked(meant: MeantWord) -> Text {
  match meant.fate {
    :heard(_) => meant.word
    :drowned(whiff) => "({meant.word} under {whiff.word()})"
    :missed => "_"
  }
}

fn muddled() -> Letter {
  letter_of([
    said(:luna, 1, "you.", 0),
    said(:luna, 2, "Will", 40),
    said(:gerald, 3, "you", 80),
    said(:luna, 4, "dance?", 120),
    said(:gerald, 4, "flex?", 125, strength: 200),
  ])
}

test "the received lines break where the speakers' lines do" {
  expect muddled().received_lines().map(text_of) == ["you.", "Will you flex?"]
  expect text_of(muddled().received_question()) == "Will you flex?"
}

test "a meant word is heard, drowned or missed, and a rival's same word doesn't stand in for it" {
  lines = muddled().meant_lines().map(line => line.map(marked).join(" "))
  expect lines == ["_ you.", "Will _ (dance? under flex?)", "_"]
  expect muddled().score() == Score { caught: 2, total: 6, strays: 2 }
  expect muddled().score().percent() == 25
  expect muddled().words_from(:gerald) == 2 and muddled().words_from(:rose) == 0
  expect muddled().words_from(:tiger) == 0
}

test "a second telling starts new lines and fills gaps, but no word counts twice" {
  letter = letter_of([
    said(:luna, 2, "Will", 0),
    said(:luna, 3, "you", 40),
    said(:luna, 6, "Hello", 80),
    said(:luna, 8, "Will", 120),
  ])
  expect letter.received_lines().map(text_of) == ["Will you", "Hello", "Will"]
  expect text_of(letter.received_question()) == "Will you"
  expect letter.score() == Score { caught: 3, total: 6, strays: 0 }
}

test "understanding rounds down, so one missed or stray word isn't perfect" {
  expect Score { caught: 300, total: 300, strays: 0 }.percent() == 100
  expect Score { caught: 299, total: 300, strays: 0 }.percent() == 99
  expect Score { caught: 300, total: 300, strays: 1 }.percent() == 99
}

test "a late word from an earlier line stays where it was heard" {
  letter =
    letter_of([said(:luna, 2, "Will", 0), said(:rose, 1, "me.", 20), said(:luna, 3, "you", 40)])
  expect letter.received_lines().map(text_of) == ["Will me. you"]
}

test "with nothing heard, there are no lines, no question and no score" {
  letter = letter_of([])
  expect letter.received_lines().is_empty() and letter.received_question().is_empty()
  expect letter.score().percent() == 0
}

test "a line whose end was missed trails off" {
  letter = letter_of([said(:luna, 0, "Hello", 0), said(:luna, 4, "dance?", 40)])
  expect letter.received_lines().map(line_text) == ["Hello…", "dance?"]
  expect line_text(letter_of([said(:tiger, 1, "aisle!", 0)]).transcript()) == "aisle!"
}

test "a word that's drowned out once and heard once counts as heard, in either order" {
  (drowned, heard) = each((0, 6), (6, 0))
  touches = [
    said(:luna, drowned, "Hello", 10 * drowned),
    said(:rose, drowned, "Prune", 10 * drowned + 1, strength: 200),
    said(:luna, heard, "Hello", 10 * heard),
  ]
  expect marked(letter_of(touches.sorted_by(it => it.tick)).meant_lines()[0][0]) == "Hello"
}

test "Luna can drown out a word of her own, which isn't a stray" {
  letter = letter_of([said(:luna, 0, "Hello", 0), said(:luna, 1, "you.", 14, strength: 101)])
  expect letter.meant_lines()[0].map(marked) == ["(Hello under you.)", "you."]
  expect letter.score() == Score { caught: 1, total: 6, strays: 0 }
}

test "of two askings of the question that are as full, the later is answered" {
  letter = letter_of([said(:luna, 2, "Will", 0), said(:gerald, 8, "Shall", 40)])
  expect text_of(letter.received_question()) == "Shall"
}

// This works from the script's text and from every touch in the trail, which Letter doesn't read.
test "any flight's letter agrees with what touched the moth" (outing: Outing) {
  flight = outing.flown()
  text = outing.night.script().message.text
  var fates = List<Text>.filled(text.words().list().size, "missed")
  for touch in flight.trail.flat_map(instant => instant.touches) {
    if touch.puff.id.speaker == :luna { fates[touch.puff.id.number % fates.size] = "drowned" }
  }

  var strays = 0
  for whiff in flight.transcript() {
    id = whiff.strongest.puff.id
    if id.speaker == :luna { fates[id.number % fates.size] = "heard" } else { strays += 1 }
  }

  letter = Letter(flight)
  meant = letter.meant_lines()
  expect letter.received_lines().flat_map(line => line) == flight.transcript()
  expect meant.map(line => line.map(it => it.word).join(" ")).join("\n") == text
  expect meant.flat_map(line => line.map(it => name_of(it.fate))) == fates
  expect letter.score()
    == Score { caught: fates.count(it => it == "heard"), total: fates.size, strays }
}

table name_of(fate: Fate) -> Text {
  :heard(_)   => "heard"
  :drowned(_) => "drowned"
  :missed     => "missed"
}
