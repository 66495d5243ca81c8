import test_tabs { css, open_tab }

import ./playing { fly_route, open_garden }

test "an arrival is remembered, and the title then offers the next night" with test_tabs {
  set_time_limit(120s)
  tab = open_garden()
  fly_route(tab)
  tab.click("All nights")
  expect tab.texts(css(".note")) == ["58% understood", "Take wing →"]
  tab.visit("/")
  expect tab.texts(css(".next .name")) == ["The Poem"]
}

test "records that can't be read count as none" with test_tabs {
  tab = open_tab("/")
  tab.store(:local, "records", "moth-eaten")
  tab.reload()
  expect tab.texts(css(".next .name")) == ["The Hello"]
}

test "full storage doesn't spoil an arrival" with test_tabs {
  set_time_limit(120s)
  tab = open_garden()
  tab.set_storage_full(true)
  fly_route(tab)
  expect tab.is_visible("You found Luna")
}
