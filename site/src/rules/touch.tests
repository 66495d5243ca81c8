import ./point { Point }
import ./puff { PuffId }
import ./speaker { Speaker }

// A touch for other tests to hear, by a speaker's puff with this number.
pub fn touch_of(
  speaker: Speaker,
  number: Int,
  tick: Int,
  strength: Int = 100,
  word: Str? = none,
) -> Touch {
  id = PuffId { speaker, number }
  text = word else "{speaker.name}{number}"
  Touch {
    puff: Puff { id, word: text, age: 0, strength, knots: [], radius: 1.0 },
    side: :both,
    tick,
  }
}

// The moth's antennae are at (-21, -27) and (21, -27), and reach for 11.
fn sides_touched(at: Point, radius: F64) -> List<Side> {
  id = PuffId { speaker: :luna, number: 0 }
  puff = Puff { id, word: "moon", age: 0, strength: 1, knots: [at], radius }
  find_touches([puff], Moth { at: Point {} }, 7).map(touch => touch.side)
}

test "a puff touches the antennae that it reaches" {
  expect sides_touched(Point(-40.0, -27.0), 8.0) == [:left]
  expect sides_touched(Point(40.0, -27.0), 8.0) == [:right]
  expect sides_touched(Point(0.0, -27.0), 10.0) == [:both]
}

test "a puff beside the antennae, between them or over the body isn't felt" {
  expect sides_touched(Point(40.1, -27.0), 8.0).is_empty()
  expect sides_touched(Point(0.0, -27.0), 9.9).is_empty()
  expect sides_touched(Point(0.0, 0.0), 20.0).is_empty()
}
