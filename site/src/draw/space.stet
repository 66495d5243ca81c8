// The part of the canvas that a label or a figure takes up.
import ../rules/point { Point }

pub data Space { center: Point, size: Point }

pub fn Space.overlaps(self, other: Space) -> Bool {
  (apart, reach) = (@center - other.center, (@size + other.size) / 2.0)
  apart.x.abs() < reach.x and apart.y.abs() < reach.y
}

// How far its nearest part is from a place.
pub fn Space.distance_to(self, at: Point) -> F64 {
  apart = at - @center
  Point(max(apart.x.abs() - @size.x / 2.0, 0.0), max(apart.y.abs() - @size.y / 2.0, 0.0)).length()
}
