import test_tabs { BrowserTab, css, role, wait }

import ../playing { open_garden }

with test_tabs

fn timer(tab: BrowserTab) -> Text { tab.texts(role(:timer)).join("") }

test "a pale moth waits in a dark garden until it's steered" {
  tab = open_garden()
  wait(3s)
  expect tab.color_at(css("canvas"), 640.0, 414.0).r > 200
  expect tab.color_at(css("canvas"), 100.0, 100.0).r < 40
  expect timer(tab) == "Dawn in 90 s" and tab.is_visible(css(".instructions"))
  tab.key_down("up")
  wait(3500ms)
  expect timer(tab) == "Dawn in 87 s" and not tab.is_visible(css(".instructions"))
}

test "a tap doesn't take off, but a drag does" {
  tab = open_garden()
  tab.finger_down(css("canvas"), 300.0, 500.0)
  wait(2s)
  expect timer(tab) == "Dawn in 90 s"
  tab.finger_move(css("canvas"), 300.0, 400.0)
  wait(2500ms)
  expect timer(tab) == "Dawn in 88 s"
}

test "an interrupted touch lets go of the stick" {
  tab = open_garden()
  tab.finger_down(css("canvas"), 300.0, 500.0)
  wait(500ms)
  expect tab.color_at(css("canvas"), 300.0, 500.0).b > 80
  tab.cancel_touch()
  wait(500ms)
  expect tab.color_at(css("canvas"), 300.0, 500.0).b < 60
}

test "Escape, the button and leaving the tab each stop the clock" {
  tab = open_garden()
  tab.key_down("up")
  wait(1500ms)
  match each(0..3) {
    0 => tab.press("escape")
    1 => tab.click("Pause")
    else => {
      tab.hide()
      tab.show()
    }
  }

  wait(3s)
  tab.click("Fly on")
  expect timer(tab) == "Dawn in 89 s"
  wait(1s)
  expect timer(tab) == "Dawn in 88 s"
}
