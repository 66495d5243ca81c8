import ./puff { Puff }

fn touch_of(speaker: Speaker, number: Int, strength: Int, tick: Int) -> Touch {
  id = PuffId { speaker, number }
  puff = Puff { id, word: "{speaker.name}{number}", age: 0, strength, knots: [], radius: 1.0 }
  Touch { puff, side: :both, tick }
}

fn hearing_of(touches: [Touch]) -> Hearing {
  var hearing = Hearing()
  for touch in touches { hearing.feel(touch) }
  hearing
}

fn words_of(touches: [Touch]) -> Text {
  hearing_of(touches).whiffs.map(whiff => whiff.strongest.puff.word).join(" ")
}

test "words come in the order that they touched, and not the order that they were said" {
  expect words_of([touch_of(:luna, 5, 100, 0), touch_of(:luna, 2, 900, 40)]) == "luna5 luna2"
}

test "a puff that touches again isn't read again" {
  expect words_of([touch_of(:luna, 0, 100, 0), touch_of(:luna, 0, 90, 300)]) == "luna0"
}

test "the strongest of three supplies the word, and the others are spent" {
  touches = [
    touch_of(:luna, 0, 100, 10),
    touch_of(:gerald, 0, 300, 12),
    touch_of(:rose, 0, 200, 24),
    touch_of(:luna, 0, 100, 30),
  ]
  expect words_of(touches) == "gerald0"
  hearing = hearing_of(touches)
  expect hearing.drowned_by(hearing.whiffs[0]).map(touch => touch.puff.word) == ["luna0", "rose0"]
}

test "a whiff lasts for 15 ticks from its first touch" {
  first = touch_of(:luna, 0, 100, 10)
  second = touch_of(:rose, 0, 200, 24)
  expect words_of([first, second, touch_of(:gerald, 0, 300, 25)]) == "rose0 gerald0"
}

test "a tie goes to the puff that was felt first" {
  expect words_of([touch_of(:rose, 0, 100, 3), touch_of(:luna, 0, 100, 3)]) == "rose0"
  expect words_of([touch_of(:rose, 0, 100, 3), touch_of(:luna, 0, 100, 4)]) == "rose0"
}

test "a puff that was felt before can't drown out a later one" {
  touches = [touch_of(:rose, 0, 900, 0), touch_of(:luna, 0, 100, 20), touch_of(:rose, 0, 880, 20)]
  expect words_of(touches) == "rose0 luna0"
}
