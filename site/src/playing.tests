// Helpers for the page's tests.
import test_tabs { BrowserTab, css, open_tab, wait }

import ./rules/flight { Flight }
import ./rules/garden { Garden }
import ./rules/moth { Steering }
import ./rules/night { Night }

// Opens a night's garden number 1. Few frames make a long flight quick to test.
pub fn open_garden(night: Night = :hello) -> BrowserTab {
  tab = open_tab("/?night={night.name}&garden=1")
  tab.set_frame_rate(4)
  wait(1s)
  tab
}

// A clumsy way to the admirer in that garden. It surges all the way, and each leg has its seconds
// and whether it also casts to the right.
const route = [(13, false), (1, true), (4, false), (1, true), (4, false)]

pub fn fly_route(tab: BrowserTab) {
  tab.key_down("up")
  for (seconds, is_casting) in route {
    if is_casting { tab.key_down("right") }
    wait(1s * seconds)
    if is_casting { tab.key_up("right") }
  }

  tab.key_up("up")
}

// The same flight on the first night, made without the page.
pub fn route_flight() -> Flight {
  var flight = Flight(Garden(:hello, 1))
  for (seconds, is_casting) in route {
    steering = Steering { cast: if is_casting { 1.0 } else { 0.0 }, surge: 1.0 }
    for _ in 0..60 * seconds { flight.step(steering) }
  }

  flight
}

// Each match is wholly inside a window of this size, with nothing spilling out of it.
pub fn expect_in_view(tab: BrowserTab, target: Str, width: F64, height: F64) {
  for box in tab.bounding_boxes(target) {
    expect 0.0 <= box.x <= width - box.width and 0.0 <= box.y <= height - box.height
  }

  expect not tab.overflows_horizontally(target)
}

// Picks each of these words, taking the first that's still on offer.
pub fn pick(tab: BrowserTab, words: Str) {
  for word in words.split(' ') { tab.click(offered(tab, word)) }
}

pub fn offered(tab: BrowserTab, word: Str) -> Text {
  for place, text in tab.texts(css(".offered button")) {
    target = css(".offered button:nth-child({place + 1})")
    if text == word and tab.attribute(target, "aria-pressed") == "false" { return target }
  }

  panic("{word} isn't on offer")
}

pub fn send_answer(tab: BrowserTab, words: Str) {
  tab.click("Answer her")
  pick(tab, words)
  tab.click("Send")
}

pub fn hold(tab: BrowserTab, key: Str, time: Duration) {
  tab.key_down(key)
  wait(time)
  tab.key_up(key)
}
