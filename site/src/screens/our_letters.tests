import test_tabs { BrowserTab, becomes_true, css, open_tab, role, wait }

import ../playing {
  expect_in_view, fly_route, open_garden, send_answer, store_longest_letter, visit_garden,
}
import ./answering { my_answer }

with test_tabs

// What each night shows: its answer, or that it has none.
fn answers(tab: BrowserTab) -> List<Text> { tab.texts(css("li .said, li .blank")) }

const blank = "Not yet answered"

test "a letter replaces the night's earlier one, survives a reload, and can be flown again" {
  set_time_limit(180s)
  tab = open_garden()
  fly_route(tab)
  send_answer(tab, my_answer)
  visit_garden(tab, garden: 3)
  fly_route(tab)
  expect tab.texts(css("dd"))[0] == "20%"
  send_answer(tab, "enormous forehead")
  (heard, reply) = (tab.texts(css(".received .line")), tab.texts(css(".reply")))
  expect heard[0].starts_with("Dearest stranger, I have news about pollen.")
  color = tab.attribute(css(".received .word", text: "pollen."), "style") else panic("no color")

  tab.click("Our letters")
  expect tab.address() == "/"
  expect tab.texts(css("h2")) == Night.all.map(night => "Night {night.number()} {night.title}")
  expect answers(tab) == ["enormous forehead", blank, blank, blank, blank]
  expect tab.texts(css(".heard p")) == heard and tab.texts(css(".reply")) == reply
  expect tab.attribute(css(".heard span", text: "pollen."), "style") == color
  expect tab.is_visible("Gerald replies")
  shown = tab.screen()

  tab.reload()
  expect tab.texts(css(".note"))[0] == "58% understood"
  tab.click("Our letters")
  expect tab.screen() == shown
  tab.click("All nights")
  expect tab.texts(css("h1")) == ["An Answer on the Wind"] and tab.address() == "/"

  tab.click("Our letters")
  tab.click("Fly this wind")
  wait(2s)
  expect tab.address() == "/?night=hello&garden=3" and tab.texts(role(:timer)) == ["Dawn in 90 s"]
}

test "two tabs keep each other's letters, and a damaged one costs no other, and no best" {
  set_time_limit(180s)
  (first, second) = (open_garden(), open_garden(night: :poem))
  first.store(:local, "records", `{"percents":{"hello":100,"plan":12}}`)
  for tab in [first, second] { fly_route(tab) }
  send_answer(first, "forehead")
  first.click("Our letters")
  send_answer(second, "squats")
  expect becomes_true(2s, () => answers(first) == ["forehead", "squats", blank, blank, blank])
  second.close()
  first.reload()
  first.click("Our letters")
  expect answers(first) == ["forehead", "squats", blank, blank, blank]

  poem = first.stored(:local, "letter-poem") else panic("The Poem has no letter")
  hello = first.stored(:local, "letter-hello") else panic("The Hello has no letter")
  for damaged in [
    poem.replace("squats", "spaniel"),
    Text(poem.first_bytes(99)),
    hello,
    "null",
    "",
  ] {
    first.store(:local, "letter-poem", damaged)
    first.reload()
    expect first.texts(css(".note"))
      == ["100% understood", "37% understood", "Take wing →", "12% understood"]
    first.click("Our letters")
    expect answers(first) == ["forehead", blank, blank, blank, blank]
  }
}

test "full storage doesn't spoil an answer, and the page says that it wasn't saved" {
  set_time_limit(120s)
  tab = open_garden()
  fly_route(tab)
  tab.set_storage_full(true)
  send_answer(tab, "forehead")
  expect tab.is_visible("Gerald replies")
  expect tab.is_visible("Your changes couldn't be saved on this device.")
  tab.click("Our letters")
  expect answers(tab)[0] == "forehead"
}

// Answers a night's first garden with one word, and returns how the letters then end.
fn wedding_after(tab: BrowserTab, night: Night, word: Str, replier: Str) -> Text {
  visit_garden(tab, night: night)
  fly_route(tab)
  send_answer(tab, word)
  expect tab.is_visible("{replier} replies") and not tab.screen().contains("wedding")
  tab.click("Our letters")
  tab.texts(css(".wedding")).join(" ")
}

test "once all five nights are answered, the wedding goes to whoever replied most" {
  set_time_limit(10m)
  tab = open_garden()
  expect wedding_after(tab, :hello, "forehead", "Gerald") == ""
  expect wedding_after(tab, :poem, "squats", "Tiger") == ""
  expect wedding_after(tab, :apology, "sorry", "Luna") == ""
  expect wedding_after(tab, :plan, "bowling", "Gerald") == ""
  marrying = "The wedding is at moonrise. You are marrying"
  expect wedding_after(tab, :question, "anyone", "Captain Hawk") == "{marrying} Gerald."
  expect wedding_after(tab, :poem, "radiant", "Luna") == "{marrying} Luna."
  expect wedding_after(tab, :hello, "offer", "Lavender") == "{marrying} Luna."
  expect wedding_after(tab, :poem, "squats", "Tiger") == "{marrying} Luna."
  expect wedding_after(tab, :apology, "umbrella?", "Primrose") == "{marrying} Captain Hawk."
  expect answers(tab) == ["offer", "squats", "umbrella?", "bowling", "anyone"]
}

test "five of the longest letters fit a phone, and the keyboard reaches their end" {
  set_time_limit(120s)
  tab = open_tab("/")
  tab.set_frame_rate(4)
  tab.resize(390, 700)
  for night in Night.all {
    store_longest_letter(tab, night, "Luna.", [365], seconds: 90, garden: Int.min_value())
  }

  tab.click("Our letters")
  expect tab.count(css(".heard span")) == 5 * 366
    and not tab.overflows_horizontally(css(".our-letters"))
  for _ in 0..6 { tab.press("tab") }
  expect tab.is_focused(css("li:last-child button"))
  expect_in_view(tab, css(".wedding"), 390.0, 700.0)
}
