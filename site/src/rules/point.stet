// A place in the garden, or a step between two. The wind blows toward greater `y`.
pub data Point { x: F64 = 0.0, y: F64 = 0.0 }
pub Point is vector

pub fn Point.new(x: F64, y: F64) -> Point { Point { x, y } }

pub fn Point.length(self) -> F64 { (@x * @x + @y * @y).sqrt() }

pub fn Point.distance_to(self, other: Point) -> F64 { (other - self).length() }

// Turns clockwise on the screen, by an angle in radians.
pub fn Point.rotated(self, angle: F64) -> Point {
  (sin, cos) = (angle.sin(), angle.cos())
  Point(@x * cos - @y * sin, @x * sin + @y * cos)
}

expect Point(1.0, 2.0).distance_to(Point(4.0, -2.0)) == 5.0
expect Point(0.0, -1.0).rotated(90.0.to_radians()).distance_to(Point(1.0, 0.0)) < 1e-9
