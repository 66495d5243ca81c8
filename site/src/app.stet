import browser

import ./draw/camera { Camera }
import ./draw/foliage { Foliage }
import ./draw/pen { animate }
import ./draw/scene { Scene }
import ./rules/flight { Flight }
import ./rules/garden { Garden }

fn paint(canvas: HTMLCanvasElement) {
  foliage = Foliage()
  flight = Flight(Garden(:hello, 1))
  await animate(canvas, (pen, size, _) => {
    Scene { pen, size, camera: Camera.following(flight, 0.0, size), time: 0.0 }.draw_dark(
      flight, foliage,
    )
  })
}

view Page() {
  <main class="dark">
    <canvas
      role="img"
      aria-label="Your moth, in a dark garden"
      on.mount={await paint(element)}
    ></canvas>
  </main>
}
