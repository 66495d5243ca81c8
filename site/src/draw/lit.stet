// The garden with nothing hidden: every plume, everyone speaking, and the path that was flown.
import browser

import ../rules/flight { Flight, Instant }
import ./labels { draw_labels }
import ./pen { Color, Pen, disc, placed }
import ./plumes { draw_puff }
import ./scene { Scene }
import ./speakers { draw_speaker }

// Below this zoom, moths and flowers shrink more slowly than the garden does.
const true_scale_zoom = 0.62

// At true scale, a circle of this radius holds any moth or flower, however it's turned. The largest
// is Luna, whose wings reach about 50 from her middle.
pub const figure_reach = 52.0

// The caller draws the ground first.
pub fn draw_lit(scene: Scene, flight: Flight) {
  (pen, zoom) = (scene.pen, scene.camera.zoom)
  tick = scene.time.to_int_clamped(0, flight.tick())
  air = flight.garden.air_at(tick).filter(puff => scene.shows(puff.knots[0]))
  figure_scale = max(true_scale_zoom / zoom, 1.0).sqrt()

  scene.in_garden(() => {
    for puff in air { draw_puff(pen, puff, 1.0 / zoom) }
    draw_path(pen, flight, tick, 1.0 / zoom)
    for plume in flight.garden.plumes() {
      placed(
        pen,
        plume.source_at(tick),
        0.0,
        figure_scale,
        () => draw_speaker(pen, plume.speaker, scene.time),
      )
    }

    scene.draw_player(flight, scale: figure_scale)
  })

  draw_labels(scene, flight, tick, air, figure_reach * figure_scale * zoom)
}

// The path is bright as far as `tick`, with a bead wherever a word was heard.
fn draw_path(pen: Pen, flight: Flight, tick: Int, pixel: F64) {
  pen.line_width = 1.2 * pixel
  stroke_trail(pen, flight.trail[tick..], "#dfe6ff30")
  stroke_trail(pen, flight.trail[..tick + 1], "#dfe6ffa8")
  for whiff in flight.transcript() {
    if whiff.strongest.tick > tick { break }
    pen.fill_style = Color.of(whiff.speaker()).lighter(14).css()
    disc(pen, flight.trail[whiff.strongest.tick].moth.at, min(2.6 * pixel, 14.0))
  }
}

fn stroke_trail(pen: Pen, trail: [Instant], color: Str) {
  pen.stroke_style = color
  pen.begin_path()
  for i in 0..trail.size by 3 { pen.line_to(trail[i].moth.at.x, trail[i].moth.at.y) }
  pen.stroke()
}
