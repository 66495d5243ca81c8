import test_tabs { BrowserTab, css, wait }

import ../draw/moths { wingbeat }
import ../playing { Leg, flight_along, fly, fly_route, open_garden, route_flight }
import ../rules/flight { Flight }
import ../rules/garden { Garden }
import ../rules/point { Point }
import ../rules/speaker { Speaker }

with test_tabs

fn map_size(tab: BrowserTab) -> Point {
  box = tab.bounding_box(css("canvas"))
  Point(box.width, box.height)
}

fn caption(tab: BrowserTab) -> Text { tab.texts(css(".caption")).join("") }

// Whose color is brightest at a place: Luna's gold, Gerald's green or Lavender's violet.
fn speaker_shown(tab: BrowserTab, at: Point) -> Speaker? {
  color = tab.color_at(css("canvas"), at.x, at.y)
  brightest = max(color.r, max(color.g, color.b))
  if brightest < 55 { return none }
  if brightest == color.r { :luna } else if brightest == color.g { :gerald } else { :lavender }
}

// Looks for each puff of the air at this tick, apart from those that something else could cover.
fn expect_air(tab: BrowserTab, tick: Int) {
  (flight, size) = (route_flight(), map_size(tab))
  camera = Camera.over_all(flight, size)
  air = flight.garden.air_at(tick)
  var found = Set<Speaker>()
  for puff in air {
    (at, speaker) = (puff.knots[0], puff.id.speaker)
    is_crowded = air.any(it => it.id.speaker != speaker and it.knots[0].distance_to(at) < 110.0)
    if is_crowded or flight.trail.any(it => it.moth.at.distance_to(at) < 25.0) { continue }
    if flight.trail[tick].moth.at.distance_to(at) < 100.0 { continue }
    expect speaker_shown(tab, camera.to_screen(at, size)) == speaker
    found.add(speaker)
  }

  expect found.size == 3
  expect speaker_shown(tab, camera.to_screen(Point(1500.0, 2000.0), size)) is none
}

test "on arrival, the map shows everyone's real puffs" {
  set_time_limit(120s)
  tab = open_garden()
  fly_route(tab)
  wait(3s)
  expect_air(tab, route_flight().tick())
}

test "the replay starts by itself, and can be stopped and scrubbed" {
  set_time_limit(120s)
  tab = open_garden()
  fly_route(tab)
  wait(6s)
  tab.click("Stop")
  tab.type("Time in the flight", "630")
  wait(2s)
  expect tab.texts(css(".clock")) == ["10.5 s"]
  expect_air(tab, 630)
  tab.click("Replay")
  wait(1s)
  expect tab.texts(css(".clock")) == ["11.5 s"]
}

test "with reduced motion, the replay waits to be asked" {
  set_time_limit(120s)
  tab = open_garden()
  tab.set_reduced_motion(true)
  fly_route(tab)
  wait(10s)
  expect tab.texts(css(".clock")) == ["21.8 s"]
  tab.click("Replay")
  wait(2s)
  expect tab.texts(css(".clock")) == ["2.0 s"]
}

test "picking a word tells where it came from, and what it drowned out" {
  set_time_limit(120s)
  tab = open_garden()
  fly_route(tab)
  tab.click(css(".meant .word", text: "heart"))

  // The puffs were 203 and 694 ticks old, which gives 860 * 360 / 563 and 1000 * 360 / 1054.
  expect tab.texts(css(".caption")) == [
    "Lavender’s “offer” (strength 549) touched your right antenna, after 3.4 seconds on the wind. "
      + "It drowned out Luna’s “heart” (strength 341).",
  ]
  expect tab.texts(css(".clock")) == ["8.7 s"]
  expect tab.texts(css("[aria-pressed=true]")) == ["offer", "heart"]
  tab.click("Show the whole garden")
  expect tab.count(css(".caption")) == 0 and tab.count(css("[aria-pressed=true]")) == 0
}

test "a word that drowned out three others names each of them" {
  set_time_limit(120s)
  tab = open_garden(night: :question, garden: 139)
  fly(tab, [("up left", 2s), ("up", 21s)])
  expect tab.texts(css("dd"))[0] == "6%"
  expect tab.texts(css(".verdict")) == ["Luna asks whether you’re here about the lamp."]
  tab.click(css(".received .word", text: "have"))
  expect tab.texts(css(".clock")) == ["9.9 s"]
  expect caption(tab)
    == "Wisteria’s “have” (strength 789) touched your left antenna, after 0.5 seconds on the wind. "
      + "It drowned out Nightshade’s “show” (strength 458). "
      + "It drowned out Gerald’s “have” (strength 496). "
      + "It drowned out Luna’s “have” (strength 359)."
}

test "the path has a bead of the speaker's color wherever a word was heard" {
  set_time_limit(120s)
  tab = open_garden()

  // In a window this low, no words are written over the path.
  tab.resize(1280, 560)
  fly_route(tab)
  wait(3s)
  (flight, size) = (route_flight(), map_size(tab))
  camera = Camera.over_all(flight, size)

  // The last two are under the moth.
  for whiff in flight.transcript()[..29] {
    at = camera.to_screen(flight.trail[whiff.strongest.tick].moth.at, size)
    expect speaker_shown(tab, at) == whiff.speaker()
  }
}

// The map is at its smallest scale here. This fails by running out of time.
test "the replay keeps going in a window that's been dragged almost shut" {
  set_time_limit(120s)
  tab = open_garden()
  fly_route(tab)
  tab.resize(2560, 110)
  tab.set_frame_rate(20)
  tab.click("Replay")
  wait(5s)
  tab.click("Stop")
  expect tab.texts(css(".clock")) == ["5.0 s"]
}

// Places well inside the right wings, when they're wide open.
const wing_spots = [
  (8.0, -4.0), (13.0, -6.0), (18.0, -7.0), (23.0, -8.0), (28.0, -8.0), (33.0, -8.0), (38.0, -6.0),
  (12.0, 3.0), (17.0, 5.0), (33.0, 3.0), (32.0, 10.0), (10.0, 14.0), (24.0, 19.0), (12.0, 28.0),
]

// A word is outlined in the night's own color, which no part of a wing is anywhere near.
fn expect_clear_moth(tab: BrowserTab, flight: Flight, tick: Int, camera: Camera) {
  (moth, size) = (flight.trail[tick].moth, map_size(tab))
  scale = max(0.62 / camera.zoom, 1.0).sqrt()
  spread = 0.55 + 0.45 * wingbeat(F64(tick), 0.5)
  for (x, y) in wing_spots {
    for side in [-1.0, 1.0] {
      spot = moth.at + Point(side * spread * x, y).rotated(moth.lean()) * scale
      at = camera.to_screen(spot, size)
      color = tab.color_at(css("canvas"), at.x, at.y)
      expect max(color.r, max(color.g, color.b)) > 85
    }
  }
}

// Whether there's pale writing in the row of pixels that starts here.
fn has_writing(tab: BrowserTab, from: Point) -> Bool {
  any step in 0..20 {
    color = tab.color_at(css("canvas"), from.x + F64(step), from.y)
    min(color.r, min(color.g, color.b)) > 90
  }
}

test "no word is written over a moth in a crowd, and the six speakers keep their names" {
  set_time_limit(120s)

  // It surges into the thick of the last night's plumes, and hovers there until dawn.
  legs: List<Leg> = [("up", 12s), ("", 82s)]
  tab = open_garden(night: :question, garden: 7)
  fly(tab, legs)
  flight = flight_along(Garden(:question, 7), legs)
  expect tab.texts(css("dd")) == ["17%", "8 of 37", "10", "90 s"]
  size = map_size(tab)
  camera = Camera.over_all(flight, size)
  expect_clear_moth(tab, flight, flight.tick(), camera)

  expect flight.garden.plumes().size == 6
  for plume in flight.garden.plumes() {
    at = camera.to_screen(plume.source_at(flight.tick()), size)
    expect has_writing(tab, at + Point(if plume.slant > 0.0 { -45.0 } else { 25.0 }, 0.0))
  }

  // The nearest words that have room are still there: "have", "They" and "license".
  for from in [Point(288.0, 352.0), Point(368.0, 388.0), Point(420.0, 277.0)] {
    expect has_writing(tab, from)
  }
}

test "no word is on the moth wherever the replay has it" {
  set_time_limit(120s)
  tab = open_garden()
  tab.set_reduced_motion(true)
  fly_route(tab)
  (flight, size) = (route_flight(), map_size(tab))
  for tick in 0..flight.tick() by 70 {
    tab.type("Time in the flight", "{tick}")
    wait(250ms)
    expect_clear_moth(tab, flight, tick, Camera.over_all(flight, size))
  }
}

test "no word is on the moth in the close-up of a word that's picked" {
  set_time_limit(120s)
  tab = open_garden()
  tab.set_reduced_motion(true)
  fly_route(tab)
  (flight, size) = (route_flight(), map_size(tab))
  for whiff in flight.transcript() {
    if flight.transcript().count(other => other.word() == whiff.word()) > 1 { continue }
    tab.click(css(".received .word", text: whiff.word()))
    wait(250ms)
    tick = whiff.strongest.tick
    expect_clear_moth(tab, flight, tick, Camera.close_to(flight.trail[tick].moth.at, size))
  }
}

test "a drowned word keeps the close-up of the word that won, until it's pressed again" {
  set_time_limit(120s)
  tab = open_garden()
  fly_route(tab)
  (forehead, night) = (css(".received .word", text: "forehead"), css(".meant .word", text: "night"))
  told = "Gerald’s “forehead” (strength 683) touched your right antenna, after 0.8 seconds on the "
    + "wind. It drowned out Luna’s “night” (strength 676)."
  for (word, is_shown) in [
    (forehead, true),
    (night, true),
    (night, false),
    (night, true),
    (forehead, true),
  ] {
    tab.click(word)
    expect caption(tab) == if is_shown { told } else { "" }
  }
}

test "a word as it was meant keeps the close-up of it as heard, and brings it back once closed" {
  set_time_limit(120s)
  tab = open_garden()
  fly_route(tab)
  told =
    "Luna’s “Dearest” (strength 242) touched your right antenna, after 18.8 seconds on the wind."
  for section in [".received", ".meant"] {
    tab.click(css("{section} .word", text: "Dearest"))
    expect caption(tab) == told
  }

  tab.click("Show the whole garden")
  expect caption(tab) == ""
  tab.click(css(".meant .word", text: "Dearest"))
  expect caption(tab) == told
}

// Every word that can be picked in what was heard, or in what was meant.
fn words_in(tab: BrowserTab, section: Str) -> List<Text> {
  var words = List<Text>()
  for line in 1..=tab.count(css("{section} .line")) {
    buttons = "{section} .line:nth-of-type({line}) button"
    for word in 1..=tab.count(css(buttons)) { words.push(css("{buttons}:nth-of-type({word})")) }
  }

  words
}

test "no word closes a close-up that another opened, whether it's the next or shares its moment" {
  set_time_limit(180s)
  tab = open_garden()
  tab.set_reduced_motion(true)
  fly_route(tab)
  (received, meant) = (words_in(tab, ".received"), words_in(tab, ".meant"))
  expect received.size == 31 and meant.size == 29
  for word in received + meant {
    tab.click(word)
    expect tab.attribute(word, "aria-pressed") == "true" and caption(tab) != ""
  }

  for word in meant {
    tab.click(word)
    told = caption(tab)
    tab.click(css(".received [aria-pressed=true]"))
    expect caption(tab) == told
  }
}
