// The screen that the game is played on.
import browser
import icons { Icon }
import widgets/dialog

import ../draw/camera { Camera }
import ../draw/dark { draw_dark }
import ../draw/foliage { Foliage }
import ../draw/pen { animate }
import ../draw/scene { Scene }
import ../game
import ../rules/flight { Flight, dawn_tick }
import ../rules/garden { Garden }
import ../rules/hearing { Whiff }
import ../rules/hint { hint_for }
import ../rules/plume { Plume }
import ../rules/puff { ticks_per_second }
import ../sound
import ../zoom
import ./words { Inked }

live night = game.flight.garden.night
live seconds_to_dawn = (dawn_tick - game.flight.tick()).ceil_div(ticks_per_second)
live transcript: List<Whiff> = game.flight.transcript()
live hint = hint_for(game.flight)

fn play(canvas: HTMLCanvasElement) {
  foliage = Foliage()
  await animate(canvas, (pen, size, ticks) => {
    game.advance(ticks)
    camera = Camera.following(game.flight, game.time, size)
    scene = Scene { pen, size, camera, time: game.time }
    draw_dark(scene, game.flight, foliage)
    if game.controls.stick is some(stick) { scene.draw_stick(stick) }
  })
}

pub view Flying() {
  // On this screen, even in a pause, the air is only looked at to lay a garden out or to fly in it.
  claim never uses Plume.middle_at except [Garden.new, Flight.new, Flight.step]

  <section class="flying" class.zoomed={zoom.is_zoomed_in}>
    <canvas
      role="img"
      aria-label="Your moth, in a dark garden"
      on.mount={await play(element)}
      on.pointerdown={game.press_pointer(event)}
      on.pointermove={game.move_pointer(event)}
      on.pointerup={game.release_pointer(event)}
      on.contextmenu={event.prevent_default()}
      on.pointercancel={game.release_pointer(event)}
    ></canvas>
    <header>
      <h1><small class="eyebrow">"Night {@night.number()} "</small>{@night.title}</h1>
      <p role="timer" class.late={@seconds_to_dawn <= 15}>"Dawn in {@seconds_to_dawn} s"</p>
      <MuteButton/>
      <button class="ghost icon" aria-label="Pause" on.click={game.pause()}>
        <Icon name={icons.pause}/>
      </button>
    </header>
    if game.phase == :ready { <Instructions/> } else { <Transcript/> }
    if game.phase == :paused { <Paused/> }
  </section>
}

view MuteButton() {
  <button
    class="ghost icon"
    aria-label={if sound.is_muted { "Unmute" } else { "Mute" }}
    on.click={sound.toggle_muting()}
  >
    <Icon name={if sound.is_muted { icons.volume_x } else { icons.volume_2 }}/>
  </button>
}

view Instructions() {
  <div class="instructions">
    <p class="lead">"Someone is speaking, far upwind. " <em>"Follow the gold."</em></p>
    <p>"When only one antenna glows, lean that way. When neither does, cast from side to side."</p>
    <ul class="keys">
      <li><kbd>"↑"</kbd>"hold to surge"</li>
      <li><kbd>"←"</kbd><kbd>"→"</kbd>"cast"</li>
      <li><kbd>"↓"</kbd>"drop back"</li>
      <li>"or drag anywhere"</li>
    </ul>
    <p class="fingers">"Drag up to surge, and sideways to cast."</p>
  </div>
}

view Transcript() {
  <footer>
    <p role="status">{@hint?.text else ""}</p>
    <div class="transcript">
      <p role="log" aria-label="Words heard">
        for whiff in @transcript key whiff.start {
          <Inked
            speaker={whiff.speaker()}
            ink={:in_flight}
            opacity={whiff.strongest.puff.clarity()}
          >
            "{whiff.word()} "
          </Inked>
        }
      </p>
    </div>
  </footer>
}

view Paused() {
  <dialog.Dialog
    aria-label="Paused"
    on.close={game.resume()}
    // The Escape that opened this may still be down, and its repeats mustn't close it.
    on.keydown={if event.key == "Escape" and event.repeat { event.prevent_default() }}
  >
    <div class="menu">
      <h2>"The wind holds its breath"</h2>
      <button class="primary" on.click={game.resume()}>"Fly on"</button>
      <div class="pair">
        <button on.click={game.try_again()}>"Start over"</button>
        <button on.click={game.change_wind()}>"New wind"</button>
      </div>
      <button on.click={game.leave()}>"Choose a night"</button>
    </div>
  </dialog.Dialog>
}
