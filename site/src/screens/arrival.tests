import test_tabs { css, role, wait }

import ../playing { expect_in_view, fly_route, open_garden, route_flight }

with test_tabs

test "on arrival, the page shows what was heard, what was meant and who spoke" {
  set_time_limit(120s)
  tab = open_garden()
  fly_route(tab)
  expect tab.is_focused(css("h1", text: "You found Luna"))
  expect tab.texts(css(".received .line")) == [
    "Dearest stranger, I have dreamed about…",
    "softer than moonlight.",
    "My This offer expires whenever you pass.",
    "I would leave every you.",
    "Will you share this beautiful forehead with…",
    "Yours hopefully, Luna.",
  ]
  expect tab.texts(css(".received .word")) == route_flight().transcript().map(it => Text(it.word()))
  expect tab.texts(css(".stray")).join(" ") == "This offer expires whenever forehead with"
  expect tab.texts(css(".meant .line")) == [
    "Dearest stranger, I have dreamed about you.",
    "Your wings are softer than moonlight.",
    "My heart flutters whenever you pass.",
    "I would leave every lamp for you.",
    "Will you share this beautiful night with me?",
    "Yours hopefully, Luna.",
  ]
  expect tab.texts(css(".line .drowned")).join(" ") == "heart flutters whenever night"
  expect tab.texts(css(".line .missed")).join(" ") == "you. Your wings are lamp for with me?"
  expect tab.texts(css(".answer"))
    == ["You thought she asked “Will you share this beautiful forehead with…”"]

  // 25 / (37 + 6) is 58%.
  expect tab.texts(css("dd")) == ["58%", "25 of 37", "6", "21 s"]
  expect tab.is_visible("Luna wonders who else you’ve been talking to.")
  expect tab.texts(css(".voices b")) == ["Luna", "Lavender", "Gerald"]
  expect tab.texts(css(".voices .count")) == ["25 words", "4 words", "2 words"]

  tab.click("Next night")
  expect tab.texts(css("h1")) == ["Night 2 The Poem"]
}

test "a moth that hears nothing is caught by dawn, and its next flight starts afresh" {
  set_time_limit(120s)
  tab = open_garden()
  tab.resize(390, 700)
  tab.key_down("right")
  tab.key_down("down")
  wait(91s)
  expect tab.is_visible("Dawn came first") and tab.is_visible("Not a word. Only the wind.")
  expect tab.texts(css("dd")) == ["0%", "0 of 37", "0", "90 s"]
  expect not tab.overflows_horizontally(css("article"))
  expect not tab.is_visible("Next night") and tab.stored(:local, "records") is none

  tab.click("Fly again")
  wait(2s)
  expect tab.texts(role(:timer)) == ["Dawn in 90 s"]
}

test "Copy gives what was heard, and a link to the same garden" {
  set_time_limit(120s)
  tab = open_garden()
  fly_route(tab)
  tab.click("Copy")
  expect tab.is_visible("Copied what you heard, with a link to this wind.")
  lines = (tab.copied() else "").lines().map(line => Text(line))
  expect lines[..6] == tab.texts(css(".received .line"))
  expect lines[7].ends_with("/?night=hello&garden=1")
}

test "the last night has no wedding line of its own, and no night after it" {
  set_time_limit(120s)
  tab = open_garden(night: :question)
  fly_route(tab)
  expect tab.is_visible("You found Luna") and not tab.screen().contains("wedding")
  expect not tab.is_visible("Next night")
}

test "a phone has all five buttons in view, with New wind beside Fly again" {
  set_time_limit(120s)
  tab = open_garden()
  tab.resize(390, 700)
  fly_route(tab)
  buttons = css("footer button")
  expect tab.texts(buttons) == ["Next night", "Fly again", "New wind", "All nights", "Copy"]
  expect_in_view(tab, buttons, 390.0, 700.0)
  expect tab.bounding_box("New wind").y == tab.bounding_box("Fly again").y
}
