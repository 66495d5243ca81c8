import ./touch { touch_of }

pub fn hearing_of(touches: [Touch]) -> Hearing {
  var hearing = Hearing()
  for touch in touches { hearing.feel(touch) }
  hearing
}

fn words_of(touches: [Touch]) -> Text {
  hearing_of(touches).whiffs.map(whiff => whiff.strongest.puff.word).join(" ")
}

test "words come in the order that they touched, and not the order that they were said" {
  expect words_of([touch_of(:luna, 5, 0), touch_of(:luna, 2, 40, strength: 900)]) == "luna5 luna2"
}

test "a puff that touches again isn't read again" {
  expect words_of([touch_of(:luna, 0, 0), touch_of(:luna, 0, 300, strength: 90)]) == "luna0"
}

test "the strongest of three supplies the word, and the others are spent" {
  touches = [
    touch_of(:luna, 0, 10),
    touch_of(:gerald, 0, 12, strength: 300),
    touch_of(:rose, 0, 24, strength: 200),
    touch_of(:luna, 0, 30),
  ]
  expect words_of(touches) == "gerald0"
  hearing = hearing_of(touches)
  expect hearing.drowned_by(hearing.whiffs[0]).map(touch => touch.puff.word) == ["luna0", "rose0"]
}

test "a whiff lasts for 15 ticks from its first touch" {
  first = touch_of(:luna, 0, 10)
  second = touch_of(:rose, 0, 24, strength: 200)
  expect words_of([first, second, touch_of(:gerald, 0, 25, strength: 300)]) == "rose0 gerald0"
}

test "a tie goes to the puff that was felt first" {
  expect words_of([touch_of(:rose, 0, 3), touch_of(:luna, 0, 3)]) == "rose0"
  expect words_of([touch_of(:rose, 0, 3), touch_of(:luna, 0, 4)]) == "rose0"
}

test "a puff that was felt before can't drown out a later one" {
  touches = [
    touch_of(:rose, 0, 0, strength: 900),
    touch_of(:luna, 0, 20),
    touch_of(:rose, 0, 20, strength: 880),
  ]
  expect words_of(touches) == "rose0 luna0"
}
