import test_tabs { css, open_tab }

import ./playing { fly_route, open_garden }

test "an arrival is remembered, and the title then offers the next night" with test_tabs {
  set_time_limit(120s)
  tab = open_garden()
  fly_route(tab)
  tab.click("All nights")
  expect tab.texts(css(".note")) == ["58% understood", "Take wing →"]
  tab.visit("/")
  expect tab.texts(css(".next .name")) == ["The Poem"]
}

test "an arrival replaces only a lower best, and only on its own night" with test_tabs {
  set_time_limit(120s)
  (saved, kept) = each((57, 58), (59, 59))
  tab = open_garden()
  tab.store(:local, "records", "\{\"percents\":\{\"hello\":{saved},\"poem\":12}}")
  fly_route(tab)
  tab.click("All nights")
  expect tab.texts(css(".note")) == ["{kept}% understood", "12% understood", "Take wing →"]
}

test "two tabs that are open at once keep each other's arrivals" with test_tabs {
  set_time_limit(120s)
  tabs = [open_garden(), open_garden(night: :question)]
  for tab in tabs { fly_route(tab) }
  last_night = tabs[1].texts(css("dd"))[0]
  for tab in tabs {
    tab.click("All nights")
    expect tab.texts(css(".note")) == ["58% understood", "Take wing →", "{last_night} understood"]
  }
}

test "records that can't be read count as none" with test_tabs {
  tab = open_tab("/")
  tab.store(:local, "records", "moth-eaten")
  tab.reload()
  expect tab.texts(css(".next .name")) == ["The Hello"]
}

test "full storage doesn't spoil an arrival" with test_tabs {
  set_time_limit(120s)
  tab = open_garden()
  tab.set_storage_full(true)
  fly_route(tab)
  expect tab.is_visible("You found Luna")
}
