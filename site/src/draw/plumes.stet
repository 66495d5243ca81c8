// Draws the puffs as they really are, which the player sees only when they aren't flying.
import browser

import ../rules/noise { jitter }
import ../rules/point { Point }
import ../rules/puff { Puff }
import ./pen { Color, Pen, glow, placed }

// `pixel` is the size of one of the screen's pixels in garden units.
pub fn draw_puff(pen: Pen, puff: Puff, pixel: F64) {
  color = Color.of(puff.id.speaker)
  strength = F64(puff.strength) / 1000.0
  draw_haze(pen, puff, 1.7 * puff.radius + 5.0 * pixel, 0.3 + 0.65 * strength)

  pen.stroke_style = color.lighter(10).css(0.2 + 0.8 * strength)
  pen.line_width = 0.4 + 0.7 * pixel
  pen.line_cap = :round
  pen.begin_path()
  for strand in -1..=1 { trace_strand(pen, puff, strand) }
  pen.stroke()

  pen.fill_style = color.lighter(14).css(0.3 + 0.7 * strength)
  draw_grains(pen, puff, 0.6 + pixel)
}

// One glow, stretched along the puff, is much quicker than one for each knot.
fn draw_haze(pen: Pen, puff: Puff, radius: F64, opacity: F64) {
  (head, tail) = (puff.knots[0], puff.knots[puff.knots.size - 1])
  along = head - tail
  placed(pen, (head + tail) / 2.0, along.y.atan2(along.x), 1.0, () => {
    pen.scale(1.0 + 0.7 * along.length() / radius, 1)
    glow(pen, Point {}, radius, Color.of(puff.id.speaker).lighter(-8), opacity)
  })
}

fn draw_grains(pen: Pen, puff: Puff, size: F64) {
  key = puff.id.number * 400 + puff.id.speaker.hue
  for grain in 0..16 {
    reach = 1.2 * puff.radius * jitter(key, grain).abs().sqrt()
    angle = 2.4 * F64(grain) + F64(puff.age) / 70.0 * jitter(key, -grain)
    at = puff.knots[grain % puff.knots.size] + Point(reach, 0.0).rotated(angle)
    pen.fill_rect(at.x, at.y, size, size)
  }
}

// A wavering thread along the puff. An older puff's threads are farther apart.
fn trace_strand(pen: Pen, puff: Puff, strand: Int) {
  phase = 9.0 * jitter(puff.id.number, strand) + F64(puff.age) / 30.0
  points = List.filled_by(puff.knots.size, i => {
    across = 0.5 * F64(strand) + 0.35 * (phase + 1.3 * F64(i)).sin()
    along = 0.3 * jitter(strand, puff.id.number) + 0.2 * F64(2 - i)
    puff.knots[i] + Point(across, along) * puff.radius
  })

  pen.move_to(points[0].x, points[0].y)
  for i in 1..points.size {
    to = (points[i] + points[min(i + 1, points.size - 1)]) / 2.0
    pen.quadratic_curve_to(points[i].x, points[i].y, to.x, to.y)
  }
}
