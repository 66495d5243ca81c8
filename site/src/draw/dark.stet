// The garden as the moth knows it.
import browser

import ../rules/flight { Flight, dawn_tick }
import ../rules/plume { Plume }
import ./brushes { draw_dust, draw_words }
import ./foliage { Foliage }
import ./pen { Color, placed }
import ./scene { Scene }
import ./speakers { draw_speaker }

// A speaker looms out of the dark only when the moth is nearly upon them.
const sight = 135.0
const clear_sight = 75.0

const sunrise = Color { hue: 14, saturation: 70, lightness: 62 }
const sunrise_ticks = 1200.0

pub fn draw_dark(scene: Scene, flight: Flight, foliage: Foliage) {
  // It never looks at the air, so the only scent that it can show is what has been felt.
  claim never uses Plume.middle_at

  scene.draw_ground(foliage)
  draw_sunrise(scene)
  scene.in_garden(() => {
    draw_nearby_speakers(scene, flight)
    draw_dust(scene.pen, flight.trail, scene.time)
    scene.draw_player(flight)
    draw_words(scene.pen, flight.transcript(), flight.moth_at(scene.time), scene.time)
  })
}

fn draw_nearby_speakers(scene: Scene, flight: Flight) {
  pen = scene.pen
  for plume in flight.garden.plumes() {
    at = plume.source_at(flight.tick())
    distance = at.distance_to(flight.moth_at(scene.time).at)
    if distance >= sight { continue }
    placed(pen, at, 0.0, 1.0, () => {
      pen.global_alpha = min((sight - distance) / (sight - clear_sight), 1.0)
      draw_speaker(pen, plume.speaker, scene.time)
    })
  }
}

fn draw_sunrise(scene: Scene) {
  progress = 1.0 - (F64(dawn_tick) - scene.time) / sunrise_ticks
  if progress <= 0.0 { return }
  scene.pen.fill_style = sunrise.css(0.3 * progress)
  scene.pen.fill_rect(0, 0, scene.size.x, scene.size.y)
}
