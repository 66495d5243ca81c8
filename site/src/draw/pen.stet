// Small drawing helpers, and the loop that keeps a canvas painted.
import browser
import math { tau }

import ../rules/point { Point }
import ../rules/puff { ticks_per_second }
import ../rules/speaker { Speaker }

pub type Pen = CanvasRenderingContext2D

pub const serif =
  `"Iowan Old Style", "Palatino Linotype", Palatino, Georgia, "Liberation Serif", serif`

// A hidden tab gets no frames, so a longer gap than this counts as this.
const longest_frame_ms = 250.0

// Calls `paint` on each frame, with the canvas's size in CSS pixels and the ticks since the last.
pub fn animate(canvas: HTMLCanvasElement, paint: fn(Pen, Point, F64)) {
  pen = canvas.get_context("2d", alpha: false) else return
  var last_frame = await Window.next_frame(), now = last_frame
  loop {
    ticks = min(now - last_frame, longest_frame_ms) * F64(ticks_per_second) / 1000.0
    paint(pen, fit(canvas, pen), ticks)
    last_frame = now
    now = await Window.next_frame()
  }
}

pub fn prefers_stillness() -> Bool { Window.matches_media("(prefers-reduced-motion: reduce)") }

fn fit(canvas: HTMLCanvasElement, pen: Pen) -> Point {
  size = Point(F64(max(canvas.client_width, 1)), F64(max(canvas.client_height, 1)))
  ratio = min(window.device_pixel_ratio, 2.0)
  (width, height) = ((size.x * ratio).to_int_clamped(), (size.y * ratio).to_int_clamped())
  if canvas.width != width { canvas.width = width }
  if canvas.height != height { canvas.height = height }
  pen.set_transform(ratio, 0, 0, ratio, 0, 0)
  size
}

pub data Color { hue: Int, saturation: Int = 90, lightness: Int = 68 }

pub fn Color.of(speaker: Speaker) -> Color { Color { hue: speaker.hue } }

pub fn Color.css(self, opacity: F64 = 1.0) -> Text {
  "hsl({@hue} {@saturation}% {@lightness}% / {opacity.round_to(3)})"
}

pub fn Color.lighter(self, amount: Int) -> Color {
  Color { ..self, lightness: @lightness + amount }
}

pub fn disc(pen: Pen, at: Point, radius: F64) {
  pen.begin_path()
  pen.arc(at.x, at.y, radius, 0, tau)
  pen.fill()
}

// A light that fades to nothing at `radius`.
pub fn glow(pen: Pen, at: Point, radius: F64, color: Color, opacity: F64) {
  light = pen.create_radial_gradient(at.x, at.y, 0, at.x, at.y, radius)
  light.add_color_stop(0, color.css(opacity))
  light.add_color_stop(0.45, color.css(opacity * 0.36))
  light.add_color_stop(1, color.css(0.0))
  pen.fill_style = light
  disc(pen, at, radius)
}

// Draws with the origin moved to `at`, and then puts the pen back as it was.
pub fn placed(pen: Pen, at: Point, angle: F64, scale: F64, draw: fn()) {
  pen.save()
  pen.translate(at.x, at.y)
  pen.rotate(angle)
  pen.scale(scale, scale)
  draw()
  pen.restore()
}
