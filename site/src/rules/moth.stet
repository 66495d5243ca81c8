// The player's moth: how it flies, and where its antennae are.
import ./point { Point }

// Each antenna feels whatever is in a circle of this radius.
pub const antenna_radius = 11.0

// The middle of the right antenna, from the middle of a moth that faces upwind.
pub const antenna_offset = Point(21.0, -27.0)

// Speeds are in garden units for each tick.
const cast_speed = 2.4
const surge_speed = 1.75
const drop_speed = 1.9

// The share of a change in speed that the moth makes in one tick.
const agility = 0.11

// How far the moth leans into a full cast, in radians.
const most_lean = 0.3

pub table Antenna | sign: F64 {
  left            | -1.0
  right           | 1.0
}

// What the player asks for. Each is from -1 to 1, where 1 is to the right, or upwind.
pub data Steering { cast: F64 = 0.0, surge: F64 = 0.0 }

pub data Moth { at: Point, velocity: Point = Point {} }

pub fn Moth.lean(self) -> F64 { most_lean * @velocity.x / cast_speed }

pub fn Moth.antenna(self, antenna: Antenna) -> Point {
  @at + Point(antenna.sign * antenna_offset.x, antenna_offset.y).rotated(@lean())
}

// Flies for one tick, staying between (0, 0) and `far_corner`.
pub fn Moth.flown(self, steering: Steering, far_corner: Point) -> Moth {
  surge = steering.surge.clamp(-1.0, 1.0)
  upwind = surge * if surge > 0.0 { surge_speed } else { drop_speed }
  wanted = Point(steering.cast.clamp(-1.0, 1.0) * cast_speed, -upwind)
  velocity = @velocity + (wanted - @velocity) * agility
  next = @at + velocity
  Moth { at: Point(next.x.clamp(0.0, far_corner.x), next.y.clamp(0.0, far_corner.y)), velocity }
}
