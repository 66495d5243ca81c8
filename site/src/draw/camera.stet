// Which part of the garden a canvas shows.
import ../rules/flight { Flight }
import ../rules/point { Point }

// `center` is the place in the garden at the middle of the canvas. `zoom` is pixels to a unit.
pub data Camera { center: Point, zoom: F64 }

// Trails a little behind the moth, so that a cast or a surge shows as movement.
pub fn Camera.following(flight: Flight, time: F64, size: Point) -> Camera {
  var center = Point {}
  for i in 0..10 { center += flight.moth_at(time - 4.0 * F64(i)).at / 10.0 }
  Camera { center: center - Point(0.0, 10.0), zoom: min(size.x / 330.0, size.y / 440.0) }
}

pub fn Camera.to_screen(self, at: Point, size: Point) -> Point {
  (at - @center) * @zoom + size / 2.0
}

pub fn Camera.to_garden(self, at: Point, size: Point) -> Point {
  (at - size / 2.0) / @zoom + @center
}

test "a camera maps the garden to the screen and back" {
  (camera, size) = (Camera { center: Point(100.0, 50.0), zoom: 2.0 }, Point(800.0, 600.0))
  expect camera.to_screen(Point(110.0, 40.0), size) == Point(420.0, 280.0)
  expect camera.to_garden(Point(420.0, 280.0), size) == Point(110.0, 40.0)
}
