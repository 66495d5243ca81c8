import test_tabs { css, role, wait }

import ./playing { open_garden }

test "muting outlasts a reload, and can be undone" with test_tabs {
  tab = open_garden()
  tab.click("Mute")
  tab.reload()
  tab.click("Unmute")
  expect tab.is_visible("Mute")
}

// It's the claim in game.stet that looks at the sound.
test "sound is started by a mouse that takes off from a link, and is never let go" with test_tabs {
  tab = open_garden()
  tab.point_at(css("canvas"), 300.0, 500.0)
  tab.pointer_down()
  tab.point_at(css("canvas"), 300.0, 400.0)
  wait(2500ms)
  expect tab.texts(role(:log)) == ["Dearest stranger, I have"]
}
