import test_tabs { css, open_tab, role, wait }

import ../playing { open_garden }

with test_tabs

test "the title lists the five nights, and Enter begins the first" {
  tab = open_tab("/")
  expect tab.texts(css(".name"))
    == ["The Hello", "The Poem", "The Apology", "The Plan", "The Question"]
  names = tab.bounding_boxes(css(".name"))
  expect names.all(name => name.x.is_near(names[0].x, 3.0))
  tab.press("enter")
  expect tab.texts(css("h1")) == ["Night 1 The Hello"]
}

test "a chosen night has its own message" {
  tab = open_tab("/")
  tab.set_frame_rate(4)
  tab.click(css(".night", showing: "The Plan"))
  tab.key_down("up")
  wait(1500ms)
  expect tab.texts(css("[role=log] span"))[0] == "Meet"
}

test "a damaged link opens the title" {
  tab = open_tab(each("/?night=noon&garden=1", "/?night=poem&garden=99999999999999999999"))
  expect tab.texts(css("h1")) == ["An Answer on the Wind"]
}

test "a paused flight can be started over or left" {
  tab = open_garden()
  tab.key_down("up")
  wait(2s)
  tab.click("Pause")
  tab.click("Start over")
  wait(2s)
  expect tab.texts(role(:timer)) == ["Dawn in 90 s"]
  tab.press("escape")
  tab.click("Choose a night")
  expect tab.texts(css("h1")) == ["An Answer on the Wind"]
}

test "the title fits a small phone" {
  tab = open_tab("/")
  tab.resize(320, 600)
  expect not tab.overflows_horizontally(css(".cover"))
}
