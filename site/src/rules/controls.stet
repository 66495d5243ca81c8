// Turns held keys and a dragged pointer into steering.
import ./moth { Steering }
import ./point { Point }

// A drag of this many pixels steers at full strength.
pub const stick_reach = 46.0

type Direction = left | right | up | down

// These are physical keys, so WASD is in the same place on any layout.
table direction_of(code: Str) -> Direction? {
  "ArrowLeft" or "KeyA"  => :left
  "ArrowRight" or "KeyD" => :right
  "ArrowUp" or "KeyW"    => :up
  "ArrowDown" or "KeyS"  => :down
  else                   => none
}

// A pointer that's down acts as a joystick, centered where it was pressed.
pub data Stick { pointer: Int, center: Point, at: Point }

// How far the stick is pushed along each axis, from -1 to 1.
pub fn Stick.tilt(self) -> Point {
  tilt = (@at - @center) / stick_reach
  Point(tilt.x.clamp(-1.0, 1.0), tilt.y.clamp(-1.0, 1.0))
}

pub type Controls { held_keys: List<Text>, pub readonly stick: Stick? }

pub fn Controls.new() -> Controls { Controls { held_keys: [], stick: none } }

// Returns false for a key that doesn't steer.
pub fn Controls.press_key(edit self, code: Str) -> Bool {
  if direction_of(code) is none { return false }
  if not @held_keys.has(code) { @held_keys.push(code) }
  true
}

pub fn Controls.release_key(edit self, code: Str) { @held_keys.retain(held => held != code) }

// A second finger is ignored while the first is down.
pub fn Controls.press_pointer(edit self, pointer: Int, at: Point) {
  if @stick is none { @stick = Stick { pointer, center: at, at } }
}

pub fn Controls.move_pointer(edit self, pointer: Int, at: Point) {
  if edit @stick is some(stick) and stick.pointer == pointer { stick.at = at }
}

pub fn Controls.release_pointer(edit self, pointer: Int) {
  if @stick?.pointer == pointer { @stick = none }
}

pub fn Controls.steering(self) -> Steering {
  tilt = @stick?.tilt() else Point {}
  Steering {
    cast: tilt.x + @push(:right) - @push(:left),
    surge: @push(:up) - @push(:down) - tilt.y,
  }
}

fn Controls.push(self, direction: Direction) -> F64 {
  if @held_keys.any(code => direction_of(code) == direction) { 1.0 } else { 0.0 }
}
