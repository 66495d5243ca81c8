// The real plumes, shown once the flight is over.
import browser

import ../draw/camera { Camera }
import ../draw/foliage { Foliage }
import ../draw/lit { draw_lit }
import ../draw/pen { animate, prefers_stillness }
import ../draw/scene { Scene }
import ../game

// The camera starts where the flight left it, and draws back.
fn paint(canvas: HTMLCanvasElement) {
  foliage = Foliage()
  var last_camera: Camera? = none
  await animate(canvas, (pen, size, ticks) => {
    target = Camera.over_all(game.flight, size)
    start = last_camera else Camera.following(game.flight, game.time, size)
    camera = if prefers_stillness() { target } else { start.eased_toward(target, ticks) }
    last_camera = camera
    draw_lit(Scene { pen, size, camera, time: game.time }, game.flight, foliage)
  })
}

pub view GardenMap() {
  <div class="map">
    <div class="picture">
      <canvas
        role="img"
        aria-label="The real plumes, and your path through them"
        on.mount={await paint(element)}
      ></canvas>
      <p class="eyebrow">"What was really in the air"</p>
    </div>
  </div>
}
