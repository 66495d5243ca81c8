// Which part of the garden a canvas shows.
import ../rules/flight { Flight }
import ../rules/garden { garden_size }
import ../rules/point { Point }

// `center` is the place in the garden at the middle of the canvas. `zoom` is pixels to a unit.
pub data Camera { center: Point, zoom: F64 }

// Trails a little behind the moth, so that a cast or a surge shows as movement.
pub fn Camera.following(flight: Flight, time: F64, size: Point) -> Camera {
  var center = Point {}
  for i in 0..10 { center += flight.moth_at(time - 4.0 * F64(i)).at / 10.0 }
  Camera { center: center - Point(0.0, 10.0), zoom: min(size.x / 330.0, size.y / 440.0) }
}

// Takes in the garden's length, and as much of its width as anyone was in.
pub fn Camera.over_all(flight: Flight, size: Point) -> Camera {
  var left = flight.garden.start.x, right = left
  for x in flight.trail.map(it => it.moth.at.x) + flight.garden.plumes().map(it => it.home.x) {
    left = min(left, x)
    right = max(right, x)
  }

  zoom = min(size.x / (right - left + 500.0), max(size.y - 56.0, 1.0) / garden_size.y)
  Camera { center: Point(left + right, garden_size.y - 60.0) / 2.0, zoom }
}

// Leaves room below for a caption.
pub fn Camera.close_to(at: Point, size: Point) -> Camera {
  Camera { center: at + Point(0.0, 20.0), zoom: min(size.x, size.y) / 430.0 }
}

// Easing the height, and not the zoom, keeps what's being approached in view.
pub fn Camera.eased_toward(self, target: Camera, ticks: F64) -> Camera {
  if @center.distance_to(target.center) < 0.5 and @zoom.is_near(target.zoom, 0.0005) {
    return target
  }

  share = 1.0 - (-ticks / 24.0).exp()
  height = 1.0 / @zoom + (1.0 / target.zoom - 1.0 / @zoom) * share
  Camera { center: @center + (target.center - @center) * share, zoom: 1.0 / height }
}

pub fn Camera.to_screen(self, at: Point, size: Point) -> Point {
  (at - @center) * @zoom + size / 2.0
}

pub fn Camera.to_garden(self, at: Point, size: Point) -> Point {
  (at - size / 2.0) / @zoom + @center
}

test "a camera maps the garden to the screen and back" {
  (camera, size) = (Camera { center: Point(100.0, 50.0), zoom: 2.0 }, Point(800.0, 600.0))
  expect camera.to_screen(Point(110.0, 40.0), size) == Point(420.0, 280.0)
  expect camera.to_garden(Point(420.0, 280.0), size) == Point(110.0, 40.0)
}
