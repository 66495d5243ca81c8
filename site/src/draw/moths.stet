// Draws a moth at the origin, facing upwind. Each outline is of its right half.
import browser
import math { pi, tau }

import ../rules/moth { Antenna, antenna_offset }
import ../rules/point { Point }
import ./pen { Color, Pen, disc }

const forewing = "M2 -7 C14 -15 34 -16 46 -9 C45 2 39 12 32 17 C20 15 9 9 2 3Z"
const hindwing = "M2 1 C14 4 28 11 30 20 C28 28 20 28 17 33 C15 38 17 43 14 45 C8 40 4 24 2 10Z"
const veins = "M3 -4 Q22 -10 42 -6 M3 -2 Q22 -2 39 4 M3 0 Q18 7 33 13 M38 -12 Q37 4 27 15"

// `spread` is how open its wings are, from 0 to 1.
pub fn draw_moth(pen: Pen, color: Color, spread: F64) {
  for side in Antenna.all {
    pen.save()
    pen.scale(side.sign * (0.55 + 0.45 * spread), 1)
    draw_wings(pen, color)
    pen.restore()
    draw_antenna(pen, side, color.lighter(6))
  }

  draw_body(pen, color)
}

// How open a pair of beating wings is. `rate` is in radians for each tick.
pub fn wingbeat(time: F64, rate: F64) -> F64 { 0.6 + 0.4 * (time * rate).sin() }

fn draw_wings(pen: Pen, color: Color) {
  pen.fill_style = color.lighter(-22).css()
  pen.fill(Path2D(hindwing))

  shading = pen.create_linear_gradient(0, 0, 46, 0)
  shading.add_color_stop(0, color.lighter(-16).css())
  shading.add_color_stop(1, color.lighter(6).css())
  pen.fill_style = shading
  pen.fill(Path2D(forewing))
  pen.stroke_style = color.lighter(-40).css(0.35)
  pen.line_width = 0.6
  pen.stroke(Path2D(veins))

  for (at, radius) in [(Point(25.0, 0.0), 4.2), (Point(17.0, 22.0), 2.8)] {
    pen.fill_style = color.lighter(-48).css()
    disc(pen, at, radius)
    pen.fill_style = color.lighter(14).css()
    disc(pen, at - 0.5, radius * 0.5)
  }
}

fn draw_body(pen: Pen, color: Color) {
  for (y, width, length, shade) in [
    (10.0, 4.0, 13.0, -4), (-3.0, 5.6, 7.5, 12), (-11.0, 4.0, 3.6, 8),
  ] {
    pen.fill_style = color.lighter(shade).css()
    pen.begin_path()
    pen.ellipse(0, y, width, length, 0, 0, tau)
    pen.fill()
  }

  pen.fill_style = "#1a1524"
  for x in [-3.0, 3.0] { disc(pen, Point(x, -12.0), 1.5) }
}

// A feather that fills the circle in which the rules say an antenna feels.
pub fn draw_antenna(pen: Pen, antenna: Antenna, color: Color) {
  root = Point(2.0 * antenna.sign, -14.0)
  along = (Point(antenna_offset.x * antenna.sign, antenna_offset.y) - root) * 1.42
  pen.stroke_style = color.css(0.9)
  pen.line_width = 0.55
  pen.begin_path()
  pen.move_to(root.x, root.y)
  pen.line_to(root.x + along.x, root.y + along.y)
  for i in 3..16 {
    share = F64(i) / 16.0
    base = root + along * share
    for angle in [-1.0, 1.0] {
      tip = base + along.rotated(angle) * 0.26 * (pi * share.pow(1.3)).sin()
      pen.move_to(base.x, base.y)
      pen.line_to(tip.x, tip.y)
    }
  }

  pen.stroke()
}
