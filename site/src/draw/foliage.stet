// The plants underfoot. They're the same in every garden, so they show motion and give no clues.
import browser
import math { tau }

import ../rules/garden { garden_size }
import ../rules/noise { jitter }
import ../rules/point { Point }
import ./pen { Color, Pen, placed }

// There's one plant to each square of this size.
const cell_size = 112.0

// A plant can stray a little from its square, so the garden's squares run from -1 to these.
const last_column = cell_of(garden_size.x) + 1
const last_row = cell_of(garden_size.y) + 1

// How far the hedge stands outside the part of the garden that the moth can reach.
const hedge_gap = 105.0
const hedge_spacing = 58.0

// The plants' outlines, which are slow to make and so are made once for a canvas.
pub type Foliage { plants: List<Path2D>, shrub: Path2D }

pub fn Foliage.new() -> Foliage {
  Foliage {
    plants: [fern(), rosette(7, 0.36), rosette(19, 0.07), clover(), fern()],
    shrub: shrub(),
  }
}

// Draws whatever grows between two corners.
pub fn Foliage.draw(self, pen: Pen, from: Point, to: Point, time: F64) {
  for row in max(cell_of(from.y) - 1, -1)..=min(cell_of(to.y) + 1, last_row) {
    for column in max(cell_of(from.x) - 1, -1)..=min(cell_of(to.x) + 1, last_column) {
      @draw_plant(pen, column, row, time)
    }
  }

  for i, at in hedge {
    if not (from.x - 80.0 < at.x < to.x + 80.0 and from.y - 80.0 < at.y < to.y + 80.0) { continue }
    pen.fill_style = Color { hue: 176, saturation: 34, lightness: 14 + i % 3 * 2 }.css()
    placed(pen, at, 3.0 * jitter(i, 0), 1.0, () => pen.fill(@shrub))
  }
}

fn cell_of(position: F64) -> Int { (position / cell_size).floor().to_int_clamped() }

fn Foliage.draw_plant(self, pen: Pen, column: Int, row: Int, time: F64) {
  // However far off the camera is, a frame visits only the garden's few hundred squares.
  proved require -1 <= column <= last_column and -1 <= row <= last_row

  key = column * 1000 + row
  cell = Point(F64(column) + 0.4 * jitter(key, 1), F64(row) + 0.4 * jitter(key, 2))
  at = (cell + 0.5) * cell_size
  if not (-50.0 < at.x < garden_size.x + 50.0 and -50.0 < at.y < garden_size.y + 50.0) { return }

  hue = 196 + (30.0 * jitter(key, 3)).to_int_clamped()
  lightness = 11 + (3.0 * jitter(key, 4)).to_int_clamped()
  pen.fill_style = Color { hue, saturation: 40, lightness }.css()

  // A wave of swaying runs downwind.
  angle = 3.0 * jitter(key, 5) + 0.06 * (time / 38.0 - at.y / 90.0).sin()
  plant = @plants[(1000.0 * jitter(key, 6)).to_int_clamped().floor_mod(@plants.size)]
  placed(pen, at, angle, 0.95 + 0.3 * jitter(key, 7), () => pen.fill(plant))
}

const hedge = hedge_points()

fn hedge_points() -> List<Point> {
  size = garden_size + 2.0 * hedge_gap
  var points = List<Point>()
  for i in 0..=(size.y / hedge_spacing).to_int_clamped() {
    along = F64(i) * hedge_spacing
    points.extend([Point(0.0, along), Point(size.x, along)])
    if along < size.x { points.extend([Point(along, 0.0), Point(along, size.y)]) }
  }

  points.map(point => point - hedge_gap)
}

// `width` is a share of the leaf's length.
fn add_leaf(path: Path2D, base: Point, length: F64, angle: F64, width: F64) {
  along = Point(length, 0.0).rotated(angle)
  across = Point(-along.y, along.x) * width
  (tip, left, right) = (base + along, base + along * 0.55 - across, base + along * 0.55 + across)
  path.move_to(base.x, base.y)
  path.quadratic_curve_to(left.x, left.y, tip.x, tip.y)
  path.quadratic_curve_to(right.x, right.y, base.x, base.y)
}

fn rosette(leaves: Int, width: F64) -> Path2D {
  path = Path2D()
  for i in 0..leaves {
    angle = tau * F64(i) / F64(leaves) + 0.16 * jitter(leaves, i)
    add_leaf(path, Point(4.0, 0.0).rotated(angle), 46.0 + 12.0 * jitter(i, leaves), angle, width)
  }

  path
}

fn fern() -> Path2D {
  path = Path2D()
  for frond in 0..5 {
    var at = Point {}, angle = tau * F64(frond) / 5.0 + 0.3 * jitter(frond, 1)
    for i in 0..9 {
      at += Point(7.0, 0.0).rotated(angle)
      angle += 0.08
      length = 4.0 + 12.0 * (0.4 + F64(i) * 0.32).sin()
      for side in [-1.0, 1.0] { add_leaf(path, at, length, angle + side, 0.3) }
    }
  }

  path
}

fn clover() -> Path2D {
  path = Path2D()
  for i in 0..8 {
    at = Point(17.0 * F64(i).sqrt(), 0.0).rotated(2.4 * F64(i))
    for leaf in 0..3 {
      add_leaf(path, at, 12.0, F64(i) + tau * F64(leaf) / 3.0, 0.75)
    }
  }

  path
}

fn shrub() -> Path2D {
  path = Path2D()
  for i in 0..26 {
    angle = 2.4 * F64(i)
    add_leaf(path, Point(6.5 * F64(i).sqrt(), 0.0).rotated(angle), 19.0, angle, 0.5)
  }

  path
}
