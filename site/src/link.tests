import test_tabs { BrowserTab, css, open_tab, role, wait }

import ./playing { flight_along, fly_route, hold, open_garden, send_answer }

with test_tabs

const hello_link = "/?night=hello&garden=1"
const route_figures: List<Text> = ["58%", "25 of 37", "6", "21 s"]

// The page has the night's name, and hasn't begun to fly.
fn expect_waiting(tab: BrowserTab, night: Night) {
  wait(2s)
  expect tab.texts(css("h1")) == ["Night {night.number()} {night.title}"]
  expect tab.texts(role(:timer)) == ["Dawn in 90 s"] and tab.count(css("[role=log] span")) == 0
}

// The number of the garden in the address, which has to name this night.
fn garden_in_address(tab: BrowserTab, night: Night) -> Int {
  address = tab.address()
  address.strip_prefix("/?night={night.name}&garden=")?.to_int()
    else panic("{address} names no garden of {night.title}")
}

test "Fly again has the same wind, so the same keys give the same words" {
  set_time_limit(120s)
  tab = open_garden()
  fly_route(tab)
  expect tab.texts(css("dd")) == route_figures
  tab.click("Fly again")
  expect_waiting(tab, :hello)
  fly_route(tab)
  expect tab.texts(css("dd")) == route_figures
  expect tab.texts(css(".question em")) == ["“Will you share this beautiful forehead with…”"]
  expect tab.address() == hello_link
}

test "Start over has the same wind, and the address is the link throughout" {
  set_time_limit(120s)
  tab = open_garden()
  always(
    () => tab.address() == hello_link,
    () => {
      hold(tab, "up", 2s)
      tab.click("Pause")
      tab.click("Start over")
      expect_waiting(tab, :hello)
      fly_route(tab)
    },
  )
  expect tab.texts(css("dd")) == route_figures
}

test "a reload stays on the next night, and on the title" {
  set_time_limit(120s)
  tab = open_garden()
  fly_route(tab)
  tab.click("Next night")
  garden = garden_in_address(tab, :poem)
  tab.reload()
  expect_waiting(tab, :poem)
  expect garden_in_address(tab, :poem) == garden

  tab.click("Pause")
  tab.click("Choose a night")
  expect tab.address() == "/" and tab.is_focused(css(".next"))
  tab.reload()
  expect tab.texts(css(".note")) == ["58% understood", "Take wing →"]
}

test "a chosen night has the address that Copy gives, and adds no step to the history" {
  set_time_limit(120s)
  tab = open_tab("/?earlier")
  tab.visit("/")
  tab.set_frame_rate(4)
  tab.click(css(".night", showing: "The Plan"))
  garden = garden_in_address(tab, :plan)
  hold(tab, "up", 3s)
  wait(88s)
  tab.click("Copy")
  expect garden_in_address(tab, :plan) == garden
  expect (tab.copied() else "").ends_with(tab.address())
  tab.back()
  expect tab.address() == "/?earlier"
}

// The words of ten seconds' surge, worked out without the page.
fn words_of_surge(garden: Garden) -> List<Text> {
  flight_along(garden, [("up", 10s)]).transcript().map(whiff => Text(whiff.word()))
}

// The ways to leave a flight in the link's garden, and the screens that offer them.
type Screen = pause | arrival | dawn | letters

table Way  | screen: Screen | button: Str      | night: Night | keeps_wind: Bool {
  restart  | :pause         | "Start over"     | :hello       | true
  shift    | :pause         | "New wind"       | :hello       | false
  choose   | :pause         | "Choose a night" | :plan        | false
  again    | :arrival       | "Fly again"      | :hello       | true
  another  | :arrival       | "New wind"       | :hello       | false
  onward   | :arrival       | "Next night"     | :poem        | false
  rechoose | :arrival       | "All nights"     | :hello       | false
  retry    | :dawn          | "Fly again"      | :hello       | true
  give_up  | :dawn          | "New wind"       | :hello       | false
  revisit  | :letters       | "Fly this wind"  | :hello       | true
}

fn reach(tab: BrowserTab, screen: Screen) {
  match screen {
    :pause => {
      hold(tab, "up", 2s)
      tab.click("Pause")
    }
    :arrival => fly_route(tab)
    :dawn => {
      hold(tab, "up", 1s)
      wait(90s)
    }
    :letters => {
      fly_route(tab)
      send_answer(tab, "forehead")
      tab.click("Our letters")
    }
  }
}

test "however a flight is begun, it has the words of the garden that the address names" {
  set_time_limit(120s)
  way = each(Way.all)
  tab = open_garden()
  reach(tab, way.screen)
  tab.click(way.button)
  if tab.is_visible(css(".title")) { tab.click(css(".night", showing: way.night.title)) }
  garden = garden_in_address(tab, way.night)
  expect (garden == 1) == way.keeps_wind

  // It's flown as it's found, then after starting over, and then after a reload.
  for attempt in 0..3 {
    if attempt == 1 {
      tab.click("Pause")
      tab.click("Start over")
    }

    if attempt == 2 { tab.reload() }
    expect_waiting(tab, way.night)
    hold(tab, "up", 10s)
    expect tab.texts(css("[role=log] span")) == words_of_surge(Garden(way.night, garden))
    expect garden_in_address(tab, way.night) == garden
  }
}

test "going back to an older address of the same page doesn't leave it naming another flight" {
  tab = open_garden()
  tab.visit("{hello_link}#moon")
  tab.click("Pause")
  tab.click("Choose a night")
  tab.click(css(".night", showing: "The Poem"))
  garden = garden_in_address(tab, :poem)
  tab.back()
  expect_waiting(tab, :poem)
  expect garden_in_address(tab, :poem) == garden
}

test "a link that's written another way becomes the one that Copy gives" {
  (written, tidied) = each(
    ("/?garden=007&from=ann&night=poem#moon", "/?night=poem&garden=7"),
    ("/?night=poem&garden=-9223372036854775808", "/?night=poem&garden=-9223372036854775808"),
  )
  tab = open_tab(written)
  tab.set_frame_rate(4)
  expect_waiting(tab, :poem)
  expect tab.address() == tidied
}
