test "keys steer while they're held, and opposite ones cancel" {
  var controls = Controls()
  expect controls.press_key("KeyW") and controls.press_key("ArrowLeft")
  expect not controls.press_key("KeyQ")
  expect controls.steering() == Steering { cast: -1.0, surge: 1.0 }
  _ = controls.press_key("KeyD")
  controls.release_key("KeyW")
  expect controls.steering() == Steering {}
}

test "a direction lasts until both of its keys are let go, however often they repeat" {
  var controls = Controls()
  for code in ["KeyS", "ArrowDown", "ArrowDown"] { _ = controls.press_key(code) }
  controls.release_key("KeyS")
  expect controls.steering().surge == -1.0
  controls.release_key("ArrowDown")
  expect controls.steering().surge == 0.0
}

test "a drag steers by its length, and a second finger doesn't disturb it" {
  var controls = Controls()
  controls.press_pointer(1, Point(100.0, 300.0))
  controls.move_pointer(1, Point(123.0, 100.0))
  controls.press_pointer(2, Point(0.0, 0.0))
  controls.move_pointer(2, Point(9.0, 9.0))
  controls.release_pointer(2)
  expect controls.steering() == Steering { cast: 0.5, surge: 1.0 }
  controls.release_pointer(1)
  expect controls.steering() == Steering {}
}
