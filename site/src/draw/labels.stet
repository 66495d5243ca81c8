// Writes the speakers' names, and then each puff's word if there's room left for it. names.stet
// decides where the names go, and always has a place for Luna's while she's in the picture.
import browser

import ../rules/flight { Flight }
import ../rules/plume { Plume }
import ../rules/point { Point }
import ../rules/puff { Puff }
import ./ink { Ink }
import ./names { Figure, place_names }
import ./pen { Pen, serif }
import ./scene { Scene, night_sky }
import ./space { Space }

// From farther away than this, words would hide the plumes.
const least_zoom_for_words = 0.21

// `figure_radius` is how large the speakers and the player's moth are drawn, in pixels.
pub fn draw_labels(scene: Scene, flight: Flight, tick: Int, air: [Puff], figure_radius: F64) {
  scene.pen.font = "600 13px system-ui, sans-serif"
  luna = figure_of(scene, flight.garden.admirer, tick, figure_radius)
  others = flight.garden.meddlers.map(plume => figure_of(scene, plume, tick, figure_radius))
  var taken = (others + [luna]).map(figure => figure.space())
  for name in place_names(luna, others, scene.size) {
    color = Ink.plain.color(name.speaker).css()
    write_outlined(scene.pen, name.speaker.title, name.space, color)
    taken.push(name.space)
  }

  // This square holds the whole moth, however it leans. Words give way to it, and names don't.
  center = scene.to_screen(flight.moth_at(scene.time).at)
  write_puff_words(scene, air, Space { center, size: Point(2.0, 2.0) * figure_radius }, edit taken)
}

// The pen has to have the names' font.
fn figure_of(scene: Scene, plume: Plume, tick: Int, radius: F64) -> Figure {
  Figure {
    speaker: plume.speaker,
    at: scene.to_screen(plume.source_at(tick)),
    radius,
    side: if plume.slant > 0.0 { -1.0 } else { 1.0 },
    name_size: Point(scene.pen.measure_text(plume.speaker.title).width + 4.0, 16.0),
  }
}

fn write_puff_words(scene: Scene, air: [Puff], player: Space, edit taken: List<Space>) {
  // No word is ever written on the player's moth.
  claim before write_outlined(_, _, space, _) { not player.overlaps(space) }

  (pen, zoom) = (scene.pen, scene.camera.zoom)
  if zoom < least_zoom_for_words { return }
  taken.push(player)
  height = (11.0 + 8.0 * zoom).round()
  pen.font = "italic {height}px {serif}"
  for puff in air {
    at = scene.to_screen(puff.knots[puff.knots.size / 2])
    gap = open_side(puff, air) * (puff.radius * zoom + 9.0)
    size = Point(pen.measure_text(puff.word).width + 4.0, height)
    space = room_beside(at, gap, size, taken) else continue
    write_outlined(pen, puff.word, space, Ink.plain.color(puff.id.speaker).css(puff.clarity()))
    taken.push(space)
  }
}

// Returns 1 if the nearest puff that's level with this one is on its left, and otherwise -1.
fn open_side(puff: Puff, air: [Puff]) -> F64 {
  var nearest = F64.infinity()
  for other in air {
    if other.id.number != puff.id.number or other.id == puff.id { continue }
    offset = puff.knots[0].x - other.knots[0].x
    if offset.abs() < nearest.abs() { nearest = offset }
  }

  1.0.copysign(nearest)
}

// Looks `gap` to the right of `at`, or to the left if that's negative, and then on the other side.
fn room_beside(at: Point, gap: F64, size: Point, taken: [Space]) -> Space? {
  for across in [gap, -gap] {
    space = Space { center: at + Point(across + across.sign() * size.x / 2.0, 0.0), size }
    if not taken.any(other => other.overlaps(space)) { return space }
  }

  none
}

fn write_outlined(pen: Pen, text: Str, space: Space, color: Str) {
  pen.text_align = :center
  pen.text_baseline = :middle
  pen.line_join = :round
  pen.line_width = 3
  pen.stroke_style = night_sky
  pen.stroke_text(text, space.center.x, space.center.y)
  pen.fill_style = color
  pen.fill_text(text, space.center.x, space.center.y)
}
