// The flight that's under way, and what the player is doing to it.
import router

import ./link { clear_address, linked_garden, put_in_address }
import ./records
import ./rules/controls { Controls }
import ./rules/flight { Ending, Flight }
import ./rules/garden { Garden }
import ./rules/night { Night }
import ./rules/point { Point }
import ./sound

// The wind waits while the game is `ready`, until the player first steers.
pub type Phase = title | letters | ready | flying | paused | over

pub var phase = if linked_garden() is none { Phase.title } else { Phase.ready }
pub var flight = Flight(linked_garden() else Garden(:hello, 0))
pub var controls = Controls()

// The letters have the title's address.
live is_at_home = @phase is :title | :letters

// The time to draw, in ticks. The flight is kept up to one tick ahead of it.
pub var time = 0.0

// However the player takes off, the browser has been asked for sound by then.
tested claim if @phase == :flying { sound.is_awake }

// A reload brings back the garden of the flight that's on the screen, or else the title.
tested claim if @phase is :title | :letters {
  linked_garden() is none
} else {
  router.query("night") == @flight.garden.night.name
    and router.query("garden") == "{@flight.garden.seed}"
}

// It watches the address too, since Back can bring an old one to a page that stays open.
task keep_address_true {
  restart on @is_at_home, @flight.garden.night, @flight.garden.seed, router.url

  if @is_at_home { clear_address() } else { put_in_address(@flight.garden) }
}

pub fn begin(night: Night) { begin_in(Garden(night, random_seed())) }

pub fn try_again() { begin_in(@flight.garden) }

pub fn change_wind() { begin_in(@flight.garden.in_new_wind(random_seed())) }

fn random_seed() -> Int { Random.below(1_000_000) }

pub fn begin_in(take garden: Garden) {
  @flight = Flight(garden)
  @controls = Controls()
  @time = 0.0
  @phase = :ready
}

pub fn leave() { @phase = :title }

pub fn show_letters() { @phase = :letters }

pub fn advance(ticks: F64) {
  steering = @controls.steering()
  if @phase == :ready and steering.cast.abs() + steering.surge.abs() > 0.2 { @phase = :flying }
  if @phase != :flying { return }

  words_before = @flight.transcript().size
  @time += ticks
  while @flight.is_behind(@time) { @flight.step(steering) }
  for whiff in @flight.transcript()[words_before..] { sound.play_word(whiff) }
  if @flight.ending() is some(ending) { finish(ending) }
}

fn finish(ending: Ending) {
  @phase = :over
  if ending == :arrived {
    sound.play_arrival()
    records.save_arrival(@flight)
  }
}

// A key that's let go in a dialog or another window is never reported, so this lets go of them all.
pub fn pause() {
  @controls = Controls()
  if @phase is :ready | :flying { @phase = :paused }
}

pub fn resume() {
  if @phase == :paused {
    @phase = if @time == 0.0 { :ready } else { :flying }
  }
}

task pause_when_away {
  loop {
    await Window.wait_for(["blur", "visibilitychange"])
    if @phase == :flying { pause() } else { @controls = Controls() }
  }
}

pub fn press_key(event: KeyEvent) {
  if @phase is not (:ready | :flying) or event.ctrl or event.meta or event.alt { return }
  if event.key == "Escape" and not event.repeat {
    event.prevent_default()
    pause()
  } else if @controls.press_key(event.code) {
    event.prevent_default()
  }
}

pub fn release_key(event: KeyEvent) { @controls.release_key(event.code) }

pub fn press_pointer(event: PointerEvent) {
  if event.button == 0 { @controls.press_pointer(event.id, Point(event.x, event.y)) }
}

pub fn move_pointer(event: PointerEvent) {
  @controls.move_pointer(event.id, Point(event.x, event.y))
}

pub fn release_pointer(event: PointerEvent) { @controls.release_pointer(event.id) }
