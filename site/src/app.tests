import test_tabs { css, open_tab, wait }

test "a pale moth is drawn in a dark garden" with test_tabs {
  tab = open_tab("/")
  wait(100ms)
  expect tab.color_at(css("canvas"), 640.0, 414.0).r > 200
  expect tab.color_at(css("canvas"), 100.0, 100.0).r < 40
}
