// The real plumes, shown once the flight is over, and the controls that replay it.
import browser
import icons { Icon }

import ../draw/backdrop { Backdrop }
import ../draw/camera { Camera }
import ../draw/lit { draw_lit }
import ../draw/pen { animate, prefers_stillness }
import ../draw/scene { Scene }
import ../game
import ../rules/hearing { Whiff }
import ../rules/point { Point }
import ../rules/puff { ticks_per_second }
import ../rules/replay { Replay }
import ../rules/touch { Side, Touch }
import ./words { Inked }

fn camera_for(replay: Replay, size: Point) -> Camera {
  if replay.chosen() is none { return Camera.over_all(game.flight, size) }
  Camera.close_to(game.flight.moth_at(replay.time).at, size)
}

pub view GardenMap(edit replay: Replay) {
  live tick = @replay.time.to_int_clamped()

  // The camera starts where the flight left it. Once all is still, there's no need to paint.
  fn paint(canvas: HTMLCanvasElement) {
    var backdrop = Backdrop()
    var painted: (Camera, F64, Point, Int)? = none
    await animate(canvas, (pen, size, ticks) => {
      @replay.advance(ticks)
      target = camera_for(@replay, size)
      start = painted.map(it => it.0) else Camera.following(game.flight, game.time, size)
      camera = if prefers_stillness() { target } else { start.eased_toward(target, ticks) }
      picture = (camera, @replay.time, size, canvas.width)
      if painted == picture { return }
      painted = picture
      scene = Scene { pen, size, camera, time: @replay.time }
      backdrop.draw(scene)
      draw_lit(scene, game.flight)
    })
  }

  <div class="map">
    <div class="picture" tabindex="-1">
      <canvas
        role="img"
        aria-label="The real plumes, and your path through them"
        on.mount={await paint(element)}
      ></canvas>
      <p class="eyebrow">"What was really in the air"</p>
      <div role="status">
        if @replay.chosen() is some(whiff) {
          <Caption whiff={whiff} on.close={@replay.seek(@tick)}/>
        }
      </div>
    </div>
    <div class="controls">
      <button on.click={@replay.toggle()}>
        if @replay.is_playing() {
          <Icon name={icons.pause}/>"Stop"
        } else {
          <Icon name={icons.play}/>"Replay"
        }
      </button>
      <input
        type="range"
        aria-label="Time in the flight"
        aria-valuetext="{seconds(@tick)} seconds"
        min="0"
        max={game.flight.tick()}
        value={@tick}
        on.input={@replay.seek(value)}
      />
      <span class="clock">"{seconds(@tick)} s"</span>
    </div>
  </div>
}

fn seconds(ticks: Int) -> Text { (F64(ticks) / F64(ticks_per_second)).to_fixed(1) }

table antennae(side: Side) -> Str {
  :left  => "your left antenna"
  :right => "your right antenna"
  :both  => "both antennae"
}

view Caption(whiff: Whiff, on.close) {
  touch = whiff.strongest

  <div class="caption">
    <p>
      <Quote touch={touch}/>
      " touched {antennae(touch.side)}, after {seconds(touch.puff.age)} seconds on the wind."
      for other in game.flight.hearing.drowned_by(whiff) key other.puff.id {
        " It drowned out " <Quote touch={other}/> "."
      }
    </p>
    <button class="ghost icon" aria-label="Show the whole garden" on.click={on.close()}>
      <Icon name={icons.x}/>
    </button>
  </div>
}

view Quote(touch: Touch) {
  (puff, speaker) = (touch.puff, touch.puff.id.speaker)

  <Inked speaker={speaker}><b>"{speaker.title}’s “{puff.word}”"</b></Inked>
  " (strength {puff.strength})"
}
