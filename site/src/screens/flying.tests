import test_tabs { BrowserTab, css, role, wait }

import ../playing { expect_in_view, open_garden }
import ../rules/flight { Flight }
import ../rules/garden { Garden }
import ../rules/moth { Antenna, Steering }
import ../rules/point { Point }
import ../rules/speaker { Speaker }
import ../draw/camera { Camera }

with test_tabs

fn timer(tab: BrowserTab) -> Text { tab.texts(role(:timer)).join("") }

fn hint_shown(tab: BrowserTab) -> Text { tab.texts(css("footer [role=status]")).join("") }

test "a pale moth waits in a dark garden until it's steered" {
  tab = open_garden()
  wait(3s)
  expect tab.color_at(css("canvas"), 640.0, 414.0).r > 200
  expect tab.color_at(css("canvas"), 100.0, 100.0).r < 40
  expect timer(tab) == "Dawn in 90 s" and tab.is_visible(css(".instructions"))
  tab.key_down("up")
  wait(3500ms)
  expect timer(tab) == "Dawn in 87 s" and not tab.is_visible(css(".instructions"))
}

test "a tap doesn't take off, but a drag does" {
  tab = open_garden()
  tab.finger_down(css("canvas"), 300.0, 500.0)
  wait(2s)
  expect timer(tab) == "Dawn in 90 s"
  tab.finger_move(css("canvas"), 300.0, 400.0)
  wait(2500ms)
  expect timer(tab) == "Dawn in 88 s"
}

test "an interrupted touch lets go of the stick" {
  tab = open_garden()
  tab.finger_down(css("canvas"), 300.0, 500.0)
  wait(500ms)
  expect tab.color_at(css("canvas"), 300.0, 500.0).b > 80
  tab.cancel_touch()
  wait(500ms)
  expect tab.color_at(css("canvas"), 300.0, 500.0).b < 60
}

test "Escape, the button and leaving the tab each stop the clock" {
  tab = open_garden()
  tab.key_down("up")
  wait(1500ms)
  match each(0..3) {
    0 => tab.press("escape")
    1 => tab.click("Pause")
    else => {
      tab.hide()
      tab.show()
    }
  }

  wait(3s)
  tab.click("Fly on")
  expect timer(tab) == "Dawn in 89 s"
  wait(1s)
  expect timer(tab) == "Dawn in 88 s"
}

test "a moth that surges from the start hears the first words in order" {
  tab = open_garden()
  tab.key_down("up")
  wait(2500ms)
  expect tab.texts(role(:log)) == ["Dearest stranger, I have"]
}

test "the words on the screen keep step with the flight, through a flower's interruption" {
  set_time_limit(120s)
  tab = open_garden()
  tab.key_down("up")
  var flight = Flight(Garden(:hello, 1))
  for _ in 0..42 {
    surge_on(edit flight)
    expect tab.texts(css("[role=log] span")) == flight.transcript().map(it => Text(it.word()))
  }

  expect tab.has_text(role(:log), "This offer expires")
}

test "a moth that leaves the plume hears nothing, and is told to cast" {
  tab = open_garden()
  tab.key_down("d")
  tab.key_down("s")
  wait(4s)
  expect tab.count(css("[role=log] span")) == 0
  expect tab.has_text(role(:status), "You’ve lost the thread.")
}

test "a moth that only surges is given each hint in turn, and the clock warns at 15 seconds" {
  set_time_limit(180s)
  tab = open_garden()
  tab.key_down("up")
  wait(17s)
  expect hint_shown(tab) == "That isn’t gold. Somebody else is talking."
  wait(3s)
  expect hint_shown(tab) == "You’ve lost the thread. Cast from side to side, wider each time."
  wait(3s)
  expect hint_shown(tab) == "You’ve reached the far hedge. Drop back a little, and cast."
  wait(51s)
  expect timer(tab) == "Dawn in 16 s" and tab.count(css(".late")) == 0
  wait(1s)
  expect tab.texts(css(".late")) == ["Dawn in 15 s"]
}

// Tells Luna's gold and Lavender's violet from the dark.
fn scent_shown(tab: BrowserTab, flight: Flight, point: Point) -> Speaker? {
  size = Point(1280.0, 800.0)
  at = Camera.following(flight, F64(flight.tick()), size).to_screen(point, size)
  color = tab.color_at(css("canvas"), at.x, at.y)
  if color.r > color.b { :luna } else if color.r > color.g + 10 { :lavender } else { none }
}

test "scent shows on an antenna that it touches, and not in the air ahead" {
  set_time_limit(120s)
  tab = open_garden()
  tab.key_down("up")
  var flight = Flight(Garden(:hello, 1)), lit = 0, unlit = 0
  for _ in 0..20 {
    surge_on(edit flight)
    now = flight.trail[flight.tick()]
    for antenna in Antenna.all {
      shown = scent_shown(tab, flight, now.moth.antenna(antenna) + Point(0.0, -12.0))
      lately = flight.trail[flight.tick() - 15..].flat_map(instant => instant.touches)
      felt = now.touches.filter(touch => touch.side.includes(antenna))
      if felt.max_by(touch => touch.puff.strength) is some(strongest) {
        expect shown == strongest.puff.id.speaker
        lit += 1
      } else if not lately.any(touch => touch.side.includes(antenna)) {
        expect shown is none
        unlit += 1
      }
    }

    for puff in flight.garden.air_at(flight.tick()) {
      is_just_ahead = 80.0 < now.moth.at.y - puff.knots[0].y < 180.0
      if is_just_ahead { expect scent_shown(tab, flight, puff.knots[0]) is none }
    }
  }

  expect lit > 5 and unlit > 5
}

test "a key that's let go during a pause doesn't stay held" {
  tab = open_garden()
  tab.key_down("right")
  wait(250ms)
  tab.press("escape")
  tab.key_up("right")
  tab.press("escape")
  wait(3s)

  // A moth that went on casting would have left the plume by now.
  expect tab.texts(role(:log)) == ["Dearest stranger, I"]
}

// Holds the up key for a quarter of a second more, on the page and in `flight` alike.
fn surge_on(edit flight: Flight) {
  wait(250ms)
  for _ in 0..15 { flight.step(Steering { surge: 1.0 }) }
}

test "a word rises on the side that it touched" {
  tab = open_garden()
  tab.key_down("up")
  var flight = Flight(Garden(:hello, 1))
  while flight.transcript().last()?.word() != "dreamed" { surge_on(edit flight) }
  surge_on(edit flight)

  whiff = flight.transcript()[4]
  height = 60.0 + 0.6 * F64(flight.tick() - whiff.start - 15)
  above = flight.trail[flight.tick()].moth.at - Point(0.0, height)
  expect whiff.strongest.side != :both
  for antenna in Antenna.all {
    row = List.filled_by(20, i => above + Point(antenna.sign * F64(42 + i), 0.0))
    is_written = row.any(point => scent_shown(tab, flight, point) == :luna)
    expect is_written == whiff.strongest.side.includes(antenna)
  }
}

test "a flower that's passed at a distance stays hidden in the dark" {
  set_time_limit(120s)
  tab = open_garden()
  tab.key_down("up")
  var flight = Flight(Garden(:hello, 1))
  flower = flight.garden.meddlers[0].home
  while flight.trail[flight.tick()].moth.at.y > flower.y { surge_on(edit flight) }
  expect scent_shown(tab, flight, flower + Point(12.0, 0.0)) is none
}

test "a flight stays paused if Escape is held down" {
  tab = open_garden()
  tab.key_down("up")
  wait(1500ms)
  tab.key_down("escape")
  for _ in 0..3 { tab.key_repeat("escape") }
  tab.key_up("escape")
  wait(3s)
  expect tab.is_visible("Fly on") and timer(tab) == "Dawn in 89 s"
}

// The keys that pause, resume or leave a flight. Each moves the focus from `focused` to something
// that the same key would work again.
table Press | is_paused: Bool | focused: Str     | key: Str {
  escape    | false           | "Mute"           | "escape"
  pause     | false           | "Pause"          | "enter"
  unescape  | true            | "Fly on"         | "escape"
  fly_on    | true            | "Fly on"         | "enter"
  restart   | true            | "Start over"     | "enter"
  new_wind  | true            | "New wind"       | "enter"
  leave     | true            | "Choose a night" | "enter"
}

test "a key that's held until it repeats counts as one press" {
  set_time_limit(120s)
  press = each(Press.all)
  tab = open_garden()
  if press.is_paused { tab.click("Pause") }
  tab.focus(press.focused)
  before = tab.screen()
  tab.key_down(press.key)
  after = tab.screen()
  expect after != before
  for _ in 0..3 {
    tab.key_repeat(press.key)
    expect tab.screen() == after
  }
}

test "a phone has all of the pause's buttons in view, with New wind beside Start over" {
  tab = open_garden()
  tab.resize(390, 700)
  tab.click("Pause")
  wait(1s)
  buttons = css(".menu button")
  expect tab.texts(buttons) == ["Fly on", "Start over", "New wind", "Choose a night"]
  expect_in_view(tab, buttons, 390.0, 700.0)
  expect tab.bounding_box("New wind").y == tab.bounding_box("Start over").y
}
