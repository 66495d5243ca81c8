import test_tabs { css, role, wait }

import ../playing { expect_in_view, fly, fly_route, hold, open_garden, route_flight, visit_garden }

with test_tabs

test "on arrival, the page shows what was heard, what was meant and who spoke" {
  set_time_limit(120s)
  tab = open_garden()
  fly_route(tab)
  expect tab.is_focused(css("h1", text: "You found Luna"))
  expect tab.texts(css(".received .line")) == [
    "Dearest stranger, I have dreamed about…",
    "softer than moonlight.",
    "My This offer expires whenever you pass.",
    "I would leave every you.",
    "Will you share this beautiful forehead with…",
    "Yours hopefully, Luna.",
  ]
  expect tab.texts(css(".received .word")) == route_flight().transcript().map(it => Text(it.word()))
  expect tab.texts(css(".stray")).join(" ") == "This offer expires whenever forehead with"
  expect tab.texts(css(".meant .line")) == [
    "Dearest stranger, I have dreamed about you.",
    "Your wings are softer than moonlight.",
    "My heart flutters whenever you pass.",
    "I would leave every lamp for you.",
    "Will you share this beautiful night with me?",
    "Yours hopefully, Luna.",
  ]
  expect tab.texts(css(".line .drowned")).join(" ") == "heart flutters whenever night"
  expect tab.texts(css(".line .missed")).join(" ") == "you. Your wings are lamp for with me?"
  expect tab.texts(css(".question"))
    == ["You thought she asked “Will you share this beautiful forehead with…”"]

  // 25 / (37 + 6) is 58%.
  expect tab.texts(css("dd")) == ["58%", "25 of 37", "6", "21 s"]
  expect tab.is_visible("Luna wonders who else you’ve been talking to.")
  expect tab.texts(css(".voices b")) == ["Luna", "Lavender", "Gerald"]
  expect tab.texts(css(".voices .count")) == ["25 words", "4 words", "2 words"]

  tab.click("Next night")
  expect tab.texts(css("h1")) == ["Night 2 The Poem"]
}

test "a fair score and a poor one each have their verdict, and every speaker has a count" {
  set_time_limit(120s)
  tab = open_garden(garden: 22)
  fly(tab, [("up", 6s), ("up right", 1s), ("up", 6s), ("up right", 1s), ("up", 9s)])
  expect tab.texts(css("dd"))[0] == "60%"
  expect tab.texts(css(".verdict")) == ["Luna decides that you got the gist."]
  expect tab.texts(css(".voices b")) == ["Luna", "Lavender", "Gerald"]
  expect tab.texts(css(".voices .count")) == ["23 words", "1 word", "0 words"]

  visit_garden(tab, garden: 3)
  fly_route(tab)
  expect tab.texts(css("dd"))[0] == "20%"
  expect tab.texts(css(".verdict")) == ["Luna is glad, at least, that you’re pretty."]
}

test "dawn gives no verdict, but what was heard can still be picked and copied" {
  set_time_limit(180s)
  tab = open_garden()
  hold(tab, "up", 91s)
  expect tab.is_visible(
    "Luna has folded her wings for the day, with no answer. She’ll ask again tonight."
  )
  expect tab.count(css(".verdict")) == 0
  expect tab.texts(css("dd")) == ["35%", "16 of 37", "8", "90 s"]
  tab.click(css(".received .word", text: "cardigan"))
  expect tab.texts(css(".caption"))
    == ["Gerald’s “cardigan” (strength 430) touched both antennae, after 4.9 seconds on the wind."]
  tab.click("Copy")
  lines = (tab.copied() else "").lines().map(line => Text(line))
  expect lines[3..6] == ["I would leave every cardigan for breakfast.", "Shall…", ""]
}

test "an arrival with no word heard has nothing to copy" {
  set_time_limit(120s)
  tab = open_garden()
  fly(tab, [("right", 5s), ("up", 22s), ("left", 3s)])
  expect tab.is_visible("You found Luna") and tab.is_visible("Not a word. Only the wind.")
  expect tab.is_disabled("Copy")
}

test "a moth that hears nothing is caught by dawn, and its next flight starts afresh" {
  set_time_limit(120s)
  tab = open_garden()
  tab.resize(390, 700)
  tab.key_down("right")
  tab.key_down("down")
  wait(91s)
  expect tab.is_visible("Dawn came first") and tab.is_visible("Not a word. Only the wind.")
  expect tab.texts(css("dd")) == ["0%", "0 of 37", "0", "90 s"]
  expect not tab.overflows_horizontally(css("article"))
  expect not tab.is_visible("Next night") and tab.stored(:local, "records") is none

  tab.click("Fly again")
  wait(2s)
  expect tab.texts(role(:timer)) == ["Dawn in 90 s"]
}

test "Copy gives what was heard, and a link to the same garden" {
  set_time_limit(120s)
  tab = open_garden()
  fly_route(tab)
  tab.click("Copy")
  expect tab.is_visible("Copied what you heard, with a link to this wind.")
  lines = (tab.copied() else "").lines().map(line => Text(line))
  expect lines[..6] == tab.texts(css(".received .line"))
  expect lines[7].ends_with("/?night=hello&garden=1")
}

test "the last night has no wedding line of its own, and no night after it" {
  set_time_limit(120s)
  tab = open_garden(night: :question)
  fly_route(tab)
  expect tab.is_visible("You found Luna") and not tab.screen().contains("wedding")
  expect not tab.is_visible("Next night")
}

test "a phone has all five buttons in view, with New wind beside Fly again" {
  set_time_limit(120s)
  tab = open_garden()
  tab.resize(390, 700)
  fly_route(tab)
  buttons = css("footer button")
  expect tab.texts(buttons) == ["Next night", "Fly again", "New wind", "All nights", "Copy"]
  expect_in_view(tab, buttons, 390.0, 700.0)
  expect tab.bounding_box("New wind").y == tab.bounding_box("Fly again").y
}
