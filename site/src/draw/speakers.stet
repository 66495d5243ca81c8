// Draws the admirer, a rival or a flower at the origin.
import browser
import math { pi, tau }

import ../rules/point { Point }
import ../rules/speaker { Speaker }
import ./moths { draw_moth, wingbeat }
import ./pen { Color, Pen, disc, glow, placed }

// test/names.mjs finds the speakers on a canvas by this radius, so no other glow should have it.
const glow_radius = 95.0

pub fn draw_speaker(pen: Pen, speaker: Speaker, time: F64) {
  color = Color { hue: speaker.hue, saturation: 70, lightness: 72 }
  glow(pen, Point {}, glow_radius, color, 0.3)
  match speaker.role {
    // She faces downwind, to see who comes.
    :admirer => placed(pen, Point {}, pi, 1.05, () => draw_moth(pen, color, wingbeat(time, 0.06)))
    :rival => placed(pen, Point {}, 0.0, 0.8, () => draw_moth(pen, color, wingbeat(time, 0.42)))
    :flower => draw_flower(pen, color, 5 + Int(speaker) % 4)
  }
}

fn draw_flower(pen: Pen, color: Color, petals: Int) {
  for (reach, shade, turn) in [(20.0, -14, 0.0), (13.0, 4, 0.5)] {
    pen.fill_style = color.lighter(shade).css()
    for petal in 0..petals {
      angle = tau * (F64(petal) + turn) / F64(petals)
      at = Point(reach, 0.0).rotated(angle)
      pen.begin_path()
      pen.ellipse(at.x, at.y, 0.8 * reach, 2.9 * reach / F64(petals), angle, 0, tau)
      pen.fill()
    }
  }

  pen.fill_style = color.lighter(22).css()
  disc(pen, Point {}, 5.5)
}
