// The part of the canvas that a label or a figure takes up.
import ../rules/point { Point }

pub data Space { center: Point, size: Point }

pub fn Space.overlaps(self, other: Space) -> Bool {
  (apart, reach) = (@center - other.center, (@size + other.size) / 2.0)
  apart.x.abs() < reach.x and apart.y.abs() < reach.y
}
