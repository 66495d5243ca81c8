import test_tabs { BrowserTab, css, wait }

import ../playing { fly_route, open_garden, route_flight }
import ../rules/point { Point }
import ../rules/speaker { Speaker }

with test_tabs

// Whose color is brightest at a place: Luna's gold, Gerald's green or Lavender's violet.
fn speaker_shown(tab: BrowserTab, at: Point) -> Speaker? {
  color = tab.color_at(css("canvas"), at.x, at.y)
  brightest = max(color.r, max(color.g, color.b))
  if brightest < 55 { return none }
  if brightest == color.r { :luna } else if brightest == color.g { :gerald } else { :lavender }
}

// Looks for each puff of the air at this tick, apart from those that something else could cover.
fn expect_air(tab: BrowserTab, tick: Int) {
  flight = route_flight()
  box = tab.bounding_box(css("canvas"))
  size = Point(box.width, box.height)
  camera = Camera.over_all(flight, size)
  air = flight.garden.air_at(tick)
  var found = Set<Speaker>()
  for puff in air {
    (at, speaker) = (puff.knots[0], puff.id.speaker)
    is_crowded = air.any(it => it.id.speaker != speaker and it.knots[0].distance_to(at) < 110.0)
    if is_crowded or flight.trail.any(it => it.moth.at.distance_to(at) < 25.0) { continue }
    if flight.trail[tick].moth.at.distance_to(at) < 100.0 { continue }
    expect speaker_shown(tab, camera.to_screen(at, size)) == speaker
    found.add(speaker)
  }

  expect found.size == 3
  expect speaker_shown(tab, camera.to_screen(Point(1500.0, 2000.0), size)) is none
}

test "on arrival, the map shows everyone's real puffs" {
  set_time_limit(120s)
  tab = open_garden()
  fly_route(tab)
  wait(3s)
  expect_air(tab, route_flight().tick())
}

test "the replay starts by itself, and can be stopped and scrubbed" {
  set_time_limit(120s)
  tab = open_garden()
  fly_route(tab)
  wait(6s)
  tab.click("Stop")
  tab.type("Time in the flight", "630")
  wait(2s)
  expect tab.texts(css(".clock")) == ["10.5 s"]
  expect_air(tab, 630)
  tab.click("Replay")
  wait(1s)
  expect tab.texts(css(".clock")) == ["11.5 s"]
}

test "picking a word tells where it came from, and what it drowned out" {
  set_time_limit(120s)
  tab = open_garden()
  fly_route(tab)
  tab.click(css(".meant .word", text: "heart"))

  // The puffs were 203 and 694 ticks old, which gives 860 * 360 / 563 and 1000 * 360 / 1054.
  expect tab.texts(css(".caption")) == [
    "Lavender’s “offer” (strength 549) touched your right antenna, after 3.4 seconds on the wind. "
      + "It drowned out Luna’s “heart” (strength 341).",
  ]
  expect tab.texts(css(".clock")) == ["8.7 s"]
  expect tab.texts(css("[aria-pressed=true]")) == ["offer", "heart"]
  tab.click("Show the whole garden")
  expect tab.count(css(".caption")) == 0 and tab.count(css("[aria-pressed=true]")) == 0
}

test "the path has a bead of the speaker's color wherever a word was heard" {
  set_time_limit(120s)
  tab = open_garden()

  // In a window this low, no words are written over the path.
  tab.resize(1280, 560)
  fly_route(tab)
  wait(3s)
  flight = route_flight()
  box = tab.bounding_box(css("canvas"))
  size = Point(box.width, box.height)
  camera = Camera.over_all(flight, size)

  // The last two are under the moth.
  for whiff in flight.transcript()[..29] {
    at = camera.to_screen(flight.trail[whiff.strongest.tick].moth.at, size)
    expect speaker_shown(tab, at) == whiff.speaker()
  }
}

// The map is at its smallest scale here. This fails by running out of time.
test "the replay keeps going in a window that's been dragged almost shut" {
  set_time_limit(120s)
  tab = open_garden()
  fly_route(tab)
  tab.resize(2560, 110)
  tab.set_frame_rate(20)
  tab.click("Replay")
  wait(5s)
  tab.click("Stop")
  expect tab.texts(css(".clock")) == ["5.0 s"]
}
