import ./outings { flown_by_instinct }

test "a replay shows the arrival, plays once by itself, and stops at the end" {
  var replay = Replay(100, true)
  replay.advance(299.0)
  expect replay.time == 100.0 and not replay.is_playing()
  replay.advance(1.0)
  replay.advance(40.0)
  expect replay.time == 40.0 and replay.is_playing()
  replay.advance(900.0)
  replay.advance(900.0)
  expect replay.time == 100.0 and not replay.is_playing()
}

test "it stays where it was put, and plays on from there" {
  var replay = Replay(100, true)
  replay.seek(30)
  replay.advance(900.0)
  expect replay.time == 30.0 and not replay.is_playing()
  replay.toggle()
  replay.advance(5.0)
  replay.toggle()
  replay.advance(5.0)
  expect replay.time == 35.0
}

test "a chosen word is let go by choosing it again, scrubbing or playing" {
  flight = flown_by_instinct(:hello, 1)
  whiff = flight.transcript()[3]
  var replay = Replay(flight.tick(), true)
  replay.choose(whiff, :received(0, 3))
  replay.advance(900.0)
  expect replay.chosen() == whiff and replay.time == F64(whiff.strongest.tick)
  match each(0..3) {
    0 => replay.choose(whiff, :received(0, 3))
    1 => replay.seek(0)
    else => replay.toggle()
  }

  expect replay.chosen() is none
}
