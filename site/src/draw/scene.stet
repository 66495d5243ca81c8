// What the dark and the lit pictures of the garden have in common.
import browser

import ../rules/controls { Stick, stick_reach }
import ../rules/flight { Flight }
import ../rules/point { Point }
import ./brushes { light_antennae }
import ./camera { Camera }
import ./foliage { Foliage }
import ./moths { draw_moth, wingbeat }
import ./pen { Color, Pen, disc, glow, placed }

pub const night_sky = "#070b16"
const moonlight = Color { hue: 215, saturation: 70, lightness: 70 }
const player_color = Color { hue: 250, saturation: 22, lightness: 82 }

// One frame of one canvas. `time` is in ticks, and may fall between two.
pub data Scene { pen: Pen, size: Point, camera: Camera, time: F64 }

pub fn Scene.to_screen(self, at: Point) -> Point { @camera.to_screen(at, @size) }

// Whether something as large as a puff and its word could be seen at this place.
pub fn Scene.shows(self, at: Point) -> Bool {
  (offset, reach) = (at - @camera.center, @size / (2.0 * @camera.zoom) + 160.0)
  offset.x.abs() < reach.x and offset.y.abs() < reach.y
}

pub fn Scene.draw_stick(self, stick: Stick) {
  @pen.fill_style = moonlight.css(0.1)
  disc(@pen, stick.center, stick_reach + 22.0)
  @pen.fill_style = moonlight.css(0.3)
  disc(@pen, stick.center + stick.tilt() * stick_reach, 18.0)
}

pub fn Scene.in_garden(self, draw: fn()) {
  placed(@pen, @camera.to_screen(Point {}, @size), 0.0, @camera.zoom, draw)
}

pub fn Scene.draw_ground(self, foliage: Foliage) {
  @pen.fill_style = night_sky
  @pen.fill_rect(0, 0, @size.x, @size.y)
  (from, to) = (@camera.to_garden(Point {}, @size), @camera.to_garden(@size, @size))
  @in_garden(() => {
    // From far off, the plants would be clutter.
    @pen.global_alpha = min(0.25 + @camera.zoom, 1.0)
    foliage.draw(@pen, from, to, @time)
  })
}

pub fn Scene.draw_player(self, flight: Flight, scale: F64 = 1.0) {
  moth = flight.moth_at(@time)
  glow(@pen, moth.at, 150.0, moonlight, 0.12)
  placed(
    @pen,
    moth.at,
    moth.lean(),
    scale,
    () => draw_moth(@pen, player_color, wingbeat(@time, 0.5)),
  )
  light_antennae(@pen, flight.trail, moth, @time)
}
