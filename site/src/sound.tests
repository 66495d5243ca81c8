import test_tabs

import ./playing { open_garden }

test "muting outlasts a reload, and can be undone" with test_tabs {
  tab = open_garden()
  tab.click("Mute")
  tab.reload()
  tab.click("Unmute")
  expect tab.is_visible("Mute")
}
