// The first screen, where a night is chosen.
import browser

import ../draw/camera { Camera }
import ../draw/foliage { Foliage }
import ../draw/lit { draw_lit }
import ../draw/pen { animate, prefers_stillness }
import ../draw/scene { Scene }
import ../game
import ../records
import ../rules/night { Night }
import ../rules/point { Point }
import ../rules/rehearsal { Rehearsal }
import ./our_letters { OurLettersButton }

// Keeps the moth clear of the words, which are on its left, or below it on a phone.
fn camera_for(rehearsal: Rehearsal, size: Point) -> Camera {
  is_tall = size.x <= size.y
  zoom = size.y / if is_tall { 1100.0 } else { 800.0 }
  offset = if is_tall { Point(0.0, -0.3 * size.y) } else { Point(0.22 * size.x, 0.16 * size.y) }
  Camera {
    center: Camera.following(rehearsal.flight, rehearsal.time, size).center - offset / zoom,
    zoom,
  }
}

fn rehearse(canvas: HTMLCanvasElement) {
  foliage = Foliage()
  var rehearsal = Rehearsal(0)
  await animate(canvas, (pen, size, ticks) => {
    if not prefers_stillness() { rehearsal.advance(ticks) }
    scene = Scene { pen, size, camera: camera_for(rehearsal, size), time: rehearsal.time }
    scene.draw_ground(foliage)
    draw_lit(scene, rehearsal.flight)
  })
}

pub view Title() {
  <section class="title">
    <canvas
      role="img"
      aria-label="A moth follows a golden ribbon of scent, with a word on each puff"
      on.mount={await rehearse(element)}
    ></canvas>
    <div class="cover">
      <div class="words">
        <h1>"An Answer " <em>"on the Wind"</em></h1>
        <p>
          "Somewhere in the dark, another moth is saying something, one smell at a time. "
          "Fly up her scent and hear her out. You’ll see only what brushes your antennae, "
          "and she isn’t the only one talking."
        </p>
        <ol aria-label="Nights">
          for night in Night.all {
            <li><NightButton night={night} is_next={night == records.next_night}/></li>
          }
        </ol>
        <OurLettersButton/>
      </div>
    </div>
  </section>
}

view NightButton(night: Night, is_next: Bool) {
  <button class="plain night" class.next={is_next} autofocus={is_next} on.click={game.begin(night)}>
    <span>"{night.number()} "</span>
    <span class="name">"{night.title} "</span>
    <small>"{night.weather} "</small>
    if is_next { <span class="note">"Take wing →"</span> }
    if records.best_on(night) is some(best) { <span class="note">"{best}% understood"</span> }
  </button>
}
