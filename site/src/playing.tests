// Helpers for the page's tests.
import json
import test_tabs { BrowserTab, css, open_blank_tab, wait }

import ./rules/flight { Flight }
import ./rules/garden { Garden }
import ./rules/moth { Steering }
import ./rules/night { Night }

// Follows the link to a garden. Few frames make a long flight quick to test.
pub fn visit_garden(tab: BrowserTab, night: Night = :hello, garden: Int = 1) {
  tab.visit("/?night={night.name}&garden={garden}")
  tab.set_frame_rate(4)
  wait(1s)
}

pub fn open_garden(night: Night = :hello, garden: Int = 1) -> BrowserTab {
  tab = open_blank_tab()
  visit_garden(tab, night: night, garden: garden)
  tab
}

pub fn open_on_phone(width: Int, height: Int) -> BrowserTab {
  tab = open_blank_tab()
  tab.add_touch_screen()
  tab.resize(width, height)
  visit_garden(tab)
  tab
}

// `keys` has their names, with spaces between.
pub fn hold(tab: BrowserTab, keys: Str, time: Duration) {
  for key in keys.words() { tab.key_down(key) }
  wait(time)
  for key in keys.words() { tab.key_up(key) }
}

// A part of a flight: the arrow keys that are held, and for how long.
pub type Leg = (Text, Duration)

pub fn fly(tab: BrowserTab, legs: [Leg]) {
  for (keys, time) in legs { hold(tab, keys, time) }
}

// The same flight, made without the page.
pub fn flight_along(garden: Garden, legs: [Leg]) -> Flight {
  var flight = Flight(garden)
  for (keys, time) in legs {
    steering = Steering { cast: push(keys, "right", "left"), surge: push(keys, "up", "down") }
    for _ in 0..60 * time.ms() / 1000 { flight.step(steering) }
  }

  flight
}

fn push(keys: Str, toward: Str, away: Str) -> F64 {
  if keys.contains(toward) { 1.0 } else if keys.contains(away) { -1.0 } else { 0.0 }
}

// A clumsy way to Luna in The Hello's garden 1.
const route: List<Leg> = [("up", 13s), ("up right", 1s), ("up", 4s), ("up right", 1s), ("up", 4s)]

pub fn fly_route(tab: BrowserTab) { fly(tab, route) }

pub fn route_flight() -> Flight { flight_along(Garden(:hello, 1), route) }

// Flies the route, but hovers a second into its last leg, just short of Luna.
pub fn linger(tab: BrowserTab, time: Duration) {
  fly(tab, route[..route.size - 1])
  fly(tab, [("up", 1s), ("", time), ("up", 3s)])
}

// Picks each of these words, taking the first that's still on offer.
pub fn pick(tab: BrowserTab, words: Str) {
  for word in words.split(' ') { tab.click(offered(tab, word)) }
}

pub fn offered(tab: BrowserTab, word: Str) -> Text {
  for place, text in tab.texts(css(".offered button")) {
    target = css(".offered button:nth-child({place + 1})")
    if text == word and tab.attribute(target, "aria-pressed") == "false" { return target }
  }

  panic("{word} isn't on offer")
}

pub fn send_answer(tab: BrowserTab, words: Str) {
  tab.click("Answer her")
  pick(tab, words)
  tab.click("Send")
}

// A whiff lasts a quarter of a second, so no flight hears more than these 366 words. Each is
// Luna's `word`.
pub fn store_longest_letter(
  tab: BrowserTab,
  night: Night,
  word: Str,
  picks: List<Int>,
  seconds: Int = 0,
  garden: Int = 1,
) {
  line = List.filled(6, "\{\"speaker\":\"luna\",\"text\":\"{word}\"}").join(",")
  lines = List.filled(61, "[{line}]").join(",")
  tab.store(
    :local,
    "letter-{night.name}",
    "\{\"night\":\"{night.name}\",\"garden\":{garden},\"seconds\":{seconds},\"lines\":[{lines}],"
      + "\"picks\":{json.encode(picks)},\"is_sent\":true}",
  )
}

// Each match is wholly inside a window of this size, with nothing spilling out of it.
pub fn expect_in_view(tab: BrowserTab, target: Str, width: F64, height: F64) {
  for box in tab.bounding_boxes(target) {
    expect 0.0 <= box.x <= width - box.width and 0.0 <= box.y <= height - box.height
  }

  expect not tab.overflows_horizontally(target)
}
