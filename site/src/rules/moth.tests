const far_corner = Point(1000.0, 1000.0)

fn after(ticks: Int, steering: Steering) -> Moth {
  var moth = Moth { at: Point(500.0, 500.0) }
  for _ in 0..ticks { moth = moth.flown(steering, far_corner) }
  moth
}

test "a moth that isn't steered hovers, with an antenna ahead of it on each side" {
  moth = after(60, Steering {})
  expect moth.at == Point(500.0, 500.0)
  expect moth.antenna(:left) == Point(479.0, 473.0)
  expect moth.antenna(:right) == Point(521.0, 473.0)
}

test "it surges upwind, drops back and casts to either side" {
  expect after(60, Steering { surge: 1.0 }).at.y < 420.0
  expect after(60, Steering { surge: -1.0 }).at.y > 580.0
  expect after(60, Steering { cast: -1.0 }).at.x < 380.0
  expect after(60, Steering { cast: 1.0 }).at.x > 620.0
}

test "it leans into a cast, which puts the far antenna ahead" {
  moth = after(60, Steering { cast: 1.0 })
  expect moth.antenna(:left).y < moth.antenna(:right).y
}

test "steering harder than full is no faster" {
  expect after(60, Steering { cast: 2.0, surge: 2.0 })
    == after(60, Steering { cast: 1.0, surge: 1.0 })
}

test "it can't leave the garden" {
  expect after(900, Steering { cast: -1.0, surge: 1.0 }).at == Point(0.0, 0.0)
  expect after(900, Steering { cast: 1.0, surge: -1.0 }).at == far_corner
}
