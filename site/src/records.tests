import test_tabs { BrowserTab, css, open_tab }

import ./playing { fly_route, open_garden, visit_garden }

test "an arrival is remembered, and the title then offers the next night" with test_tabs {
  set_time_limit(120s)
  tab = open_garden()
  fly_route(tab)
  tab.click("All nights")
  expect tab.texts(css(".note")) == ["58% understood", "Take wing →"]
  tab.visit("/")
  expect tab.texts(css(".next .name")) == ["The Poem"]
}

test "an arrival replaces only a lower best, and only on its own night" with test_tabs {
  set_time_limit(120s)
  (saved, kept) = each((57, 58), (59, 59))
  tab = open_garden()
  tab.store(:local, "records", "\{\"percents\":\{\"hello\":{saved},\"poem\":12}}")
  fly_route(tab)
  tab.click("All nights")
  expect tab.texts(css(".note")) == ["{kept}% understood", "12% understood", "Take wing →"]
}

test "two tabs that are open at once keep each other's arrivals" with test_tabs {
  set_time_limit(120s)
  tabs = [open_garden(), open_garden(night: :question)]
  for tab in tabs { fly_route(tab) }
  last_night = tabs[1].texts(css("dd"))[0]
  for tab in tabs {
    tab.click("All nights")
    expect tab.texts(css(".note")) == ["58% understood", "Take wing →", "{last_night} understood"]
  }
}

test "records that can't be read count as none" with test_tabs {
  tab = open_tab("/")
  tab.store(:local, "records", "moth-eaten")
  tab.reload()
  expect tab.texts(css(".next .name")) == ["The Hello"]
}

test "full storage doesn't spoil an arrival" with test_tabs {
  set_time_limit(120s)
  tab = open_garden()
  tab.set_storage_full(true)
  fly_route(tab)
  expect tab.is_visible("You found Luna")
}

// Stores this JSON as the bests of the first three nights.
fn store_bests(tab: BrowserTab, hello: Str, poem: Str, apology: Str) {
  tab.store(
    :local,
    "records",
    "\{\"percents\":\{\"hello\":{hello},\"poem\":{poem},\"apology\":{apology}}}",
  )
}

fn open_with_bests(hello: Str, poem: Str, apology: Str) -> BrowserTab {
  tab = open_tab("/")
  tab.set_frame_rate(4)
  store_bests(tab, hello, poem, apology)
  tab.reload()
  tab
}

// What the title says beside each of those nights.
fn notes(tab: BrowserTab) -> List<Text> {
  List.filled_by(3, i => tab.texts(css("li:nth-child({i + 1}) .note")).join(" "))
}

fn arrive_and_return(tab: BrowserTab) {
  visit_garden(tab)
  fly_route(tab)
  tab.click("All nights")
}

test "an impossible best counts as no arrival, and the next arrival replaces it" with test_tabs {
  set_time_limit(120s)
  tab = open_with_bests("999", "12", "-5")
  expect notes(tab) == ["Take wing →", "12% understood", ""]
  arrive_and_return(tab)
  expect notes(tab) == ["58% understood", "12% understood", "Take wing →"]
  tab.reload()
  expect notes(tab) == ["58% understood", "12% understood", "Take wing →"]
}

test "bests of 100 and 0 are real, and one of 101 isn't" with test_tabs {
  set_time_limit(120s)
  tab = open_with_bests("100", "0", "101")
  arrive_and_return(tab)
  expect notes(tab) == ["100% understood", "0% understood", "Take wing →"]
}

test "a best that's too large for an Int costs the other nights nothing" with test_tabs {
  set_time_limit(120s)
  tab = open_with_bests("99999999999999999999", "12", "90")
  expect notes(tab) == ["Take wing →", "12% understood", "90% understood"]
  arrive_and_return(tab)
  expect notes(tab) == ["58% understood", "12% understood", "90% understood"]
}

test "whatever is stored for one night, only a real best shows, and the others stay"
    with test_tabs {
  set_time_limit(120s)
  tab = open_with_bests("0", "0", "0")
  for number in -3..=103 {
    store_bests(tab, "7", "{number}", "90")
    shown = if 0 <= number <= 100 { "{number}% understood" } else { "Take wing →" }
    expect notes(tab) == ["7% understood", shown, "90% understood"]
  }

  for other in ["100.5", "-0.5", "1e3", "1e999", "-99999999999999999999", "null", `"moth"`, "[5]"] {
    store_bests(tab, "7", other, "90")
    expect notes(tab) == ["7% understood", "Take wing →", "90% understood"]
  }
}
