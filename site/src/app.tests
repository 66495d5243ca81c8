import test_tabs { open_tab }

import ./playing { fly_route, open_garden }

with test_tabs

test "random use of the first screens breaks nothing" {
  set_time_limit(120s)
  tab = open_tab("/")
  tab.set_frame_rate(4)
  tab.run_random_steps(40)
}

test "random use after an arrival breaks nothing" {
  set_time_limit(120s)
  tab = open_garden()
  fly_route(tab)
  tab.run_random_steps(40)
}
