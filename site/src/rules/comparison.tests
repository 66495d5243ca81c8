import ./hearing { hearing_of }
import ./outings { Outing }
import ./touch { touch_of }

// Its words have the places 0 1, 2 3 4 and 5.
const message: List<List<Text>> = [["Hello", "you."], ["Will", "you", "dance?"], ["Luna."]]

fn comparison_of(touches: [Touch]) -> Comparison {
  Comparison { message, hearing: hearing_of(touches) }
}

fn text_of(line: [Whiff]) -> Text { line.map(whiff => Text(whiff.word())).join(" ") }

fn marked(meant: MeantWord) -> Text {
  match meant.fate {
    :heard(_) => meant.word
    :drowned(whiff) => "({meant.word} under {whiff.word()})"
    :missed => "_"
  }
}

fn muddled() -> Comparison {
  comparison_of([
    touch_of(:luna, 1, 0, word: "you."),
    touch_of(:luna, 2, 40, word: "Will"),
    touch_of(:gerald, 3, 80, word: "you"),
    touch_of(:luna, 4, 120, word: "dance?"),
    touch_of(:gerald, 4, 125, strength: 200, word: "flex?"),
  ])
}

test "the received lines break where the speakers' lines do" {
  expect muddled().received_lines().map(text_of) == ["you.", "Will you flex?"]
  expect text_of(muddled().received_question()) == "Will you flex?"
}

test "a meant word is heard, drowned or missed, and a rival's same word doesn't stand in for it" {
  lines = muddled().meant_lines().map(line => line.map(marked).join(" "))
  expect lines == ["_ you.", "Will _ (dance? under flex?)", "_"]
  expect muddled().score() == Score { caught: 2, total: 6, strays: 2 }
  expect muddled().score().percent() == 25
  expect muddled().words_from(:gerald) == 2 and muddled().words_from(:rose) == 0
  expect muddled().words_from(:tiger) == 0
}

test "a second telling starts new lines and fills gaps, but no word counts twice" {
  comparison = comparison_of([
    touch_of(:luna, 2, 0, word: "Will"),
    touch_of(:luna, 3, 40, word: "you"),
    touch_of(:luna, 6, 80, word: "Hello"),
    touch_of(:luna, 8, 120, word: "Will"),
  ])
  expect comparison.received_lines().map(text_of) == ["Will you", "Hello", "Will"]
  expect text_of(comparison.received_question()) == "Will you"
  expect comparison.score() == Score { caught: 3, total: 6, strays: 0 }
}

test "understanding rounds down, so one missed or stray word isn't perfect" {
  expect Score { caught: 300, total: 300, strays: 0 }.percent() == 100
  expect Score { caught: 299, total: 300, strays: 0 }.percent() == 99
  expect Score { caught: 300, total: 300, strays: 1 }.percent() == 99
}

test "a late word from an earlier line stays where it was heard" {
  comparison = comparison_of([
    touch_of(:luna, 2, 0, word: "Will"),
    touch_of(:rose, 1, 20, word: "me."),
    touch_of(:luna, 3, 40, word: "you"),
  ])
  expect comparison.received_lines().map(text_of) == ["Will me. you"]
}

test "with nothing heard, there are no lines, no question and no score" {
  comparison = comparison_of([])
  expect comparison.received_lines().is_empty() and comparison.received_question().is_empty()
  expect comparison.score().percent() == 0
}

test "a line whose end was missed trails off" {
  comparison =
    comparison_of([touch_of(:luna, 0, 0, word: "Hello"), touch_of(:luna, 4, 40, word: "dance?")])
  expect comparison.received_lines().map(line_text) == ["Hello…", "dance?"]
  expect line_text(comparison_of([touch_of(:tiger, 1, 0, word: "aisle!")]).transcript()) == "aisle!"
}

test "a word that's drowned out once and heard once counts as heard, in either order" {
  (drowned, heard) = each((0, 6), (6, 0))
  touches = [
    touch_of(:luna, drowned, 10 * drowned, word: "Hello"),
    touch_of(:rose, drowned, 10 * drowned + 1, strength: 200, word: "Prune"),
    touch_of(:luna, heard, 10 * heard, word: "Hello"),
  ]
  expect marked(comparison_of(touches.sorted_by(it => it.tick)).meant_lines()[0][0]) == "Hello"
}

test "Luna can drown out a word of her own, which isn't a stray" {
  comparison = comparison_of([
    touch_of(:luna, 0, 0, word: "Hello"),
    touch_of(:luna, 1, 14, strength: 101, word: "you."),
  ])
  expect comparison.meant_lines()[0].map(marked) == ["(Hello under you.)", "you."]
  expect comparison.score() == Score { caught: 1, total: 6, strays: 0 }
}

test "of two askings of the question that are as full, the later is answered" {
  comparison =
    comparison_of([touch_of(:luna, 2, 0, word: "Will"), touch_of(:gerald, 8, 40, word: "Shall")])
  expect text_of(comparison.received_question()) == "Shall"
}

// This works from the script's text and from every touch in the trail, which Comparison doesn't
// read.
test "any flight's comparison agrees with what touched the moth" (outing: Outing) {
  flight = outing.flown()
  text = outing.night.script().message.text
  var fates = List<Text>.filled(text.words().list().size, "missed")
  for touch in flight.trail.flat_map(instant => instant.touches) {
    if touch.puff.id.speaker == :luna { fates[touch.puff.id.number % fates.size] = "drowned" }
  }

  var strays = 0
  for whiff in flight.transcript() {
    id = whiff.strongest.puff.id
    if id.speaker == :luna { fates[id.number % fates.size] = "heard" } else { strays += 1 }
  }

  comparison = Comparison(flight)
  meant = comparison.meant_lines()
  expect comparison.received_lines().flat_map(line => line) == flight.transcript()
  expect meant.map(line => line.map(it => it.word).join(" ")).join("\n") == text
  expect meant.flat_map(line => line.map(it => name_of(it.fate))) == fates
  expect comparison.score()
    == Score { caught: fates.count(it => it == "heard"), total: fates.size, strays }
}

table name_of(fate: Fate) -> Text {
  :heard(_)   => "heard"
  :drowned(_) => "drowned"
  :missed     => "missed"
}
