// Picking, sending and the reply. See last_time.tests for "Say it again", and picker.tests for
// where things are in each window. They share the helpers here.
import test_tabs { BrowserTab, css, wait }

import ../playing { fly, fly_route, hold, linger, offered, open_garden, pick, send_answer }

with test_tabs

pub const my_answer = "I have dreamed about this beautiful forehead"

pub fn draft(tab: BrowserTab) -> Text { tab.texts(css(".draft button")).join(" ") }

pub fn words_left(tab: BrowserTab) -> Text { tab.texts(css("dialog [role=status]")).join(" ") }

pub fn arrive() -> BrowserTab {
  tab = open_garden()
  fly_route(tab)
  tab
}

pub fn fly_and_answer(tab: BrowserTab) {
  wait(1s)
  fly_route(tab)
  tab.click("Answer her")
}

test "an answer is made of what was heard, gets a reply, and is copied" {
  set_time_limit(120s)
  tab = arrive()
  tab.click("Copy")
  before = tab.copied() else panic("nothing was copied")
  tab.click("Answer her")
  expect tab.texts(css(".offered button")).join(" ")
    == "Dearest stranger, I have dreamed about softer than moonlight. My This offer expires "
      + "whenever you pass. I would leave every you. Will you share this beautiful forehead with "
      + "Yours hopefully, Luna."
  expect words_left(tab) == "8 more to pick"
  for word in ["Dearest", "whenever", "forehead"] {
    heard = css(".received .word", text: word)
    expect tab.attribute(offered(tab, word), "style") is some(style)
      and tab.attribute(heard, "style") == style
  }

  pick(tab, my_answer)
  tab.click("Send")
  expect tab.texts(css(".said")) == [my_answer]
  expect tab.is_visible("Luna replies") and not tab.is_visible("Answer her")
  expect tab.texts(css(".reply")) == [
    "You answered! I have no idea what it means, and I shall treasure it all my life, which is "
      + "until Thursday.",
  ]
  expect tab.texts(css("dd"))[0] == "58%"
  tab.click("Copy")
  expect tab.copied() == "{before}\nI answered: {my_answer}"
}

test "picks are limited, can be taken back, and wait until the ending is left" {
  set_time_limit(120s)
  tab = arrive()
  tab.click("Answer her")
  expect tab.is_disabled("Send")
  pick(tab, "I I would leave every beautiful forehead with")
  tab.press_in(offered(tab, "Luna."), "enter")
  expect draft(tab) == "I I would leave every beautiful forehead with"
  expect words_left(tab) == "0 more to pick"

  tab.click(css(".draft button", text: "leave"))
  expect draft(tab) == "I I would every beautiful forehead with"
  expect words_left(tab) == "1 more to pick"
  expect tab.count(css(".offered [aria-pressed=false]", text: "I")) == 0
  pick(tab, "leave")
  expect draft(tab) == "I I would every beautiful forehead with leave"
  tab.click(css(".offered button", text: "leave"))

  tab.click("Close")
  tab.click("Copy")
  expect (tab.copied() else "").ends_with("garden=1")
  tab.click("Answer her")
  expect draft(tab) == "I I would every beautiful forehead with"

  tab.click("Close")
  tab.click("Fly again")
  wait(1s)
  fly_route(tab)
  tab.click("Answer her")
  expect draft(tab) == "" and words_left(tab) == "8 more to pick"

  tab.click("Close")
  tab.click("All nights")
  expect tab.texts(css(".note"))[0] == "58% understood"
  tab.click("Our letters")
  expect tab.count(css("p", text: "Not yet answered")) == 5
}

test "lingering leaves time for fewer words, but always for one" {
  set_time_limit(120s)
  (hover, flight, words) = each((53, 74, 2), (54, 75, 1), (64, 85, 1))
  tab = open_garden()
  linger(tab, 1s * hover)
  expect tab.texts(css("dd"))[3] == "{flight} s"
  tab.click("Answer her")
  expect words_left(tab) == "{words} more to pick"
}

test "there's no answering with no word heard, or after dawn, and the letter stays" {
  set_time_limit(180s)
  tab = arrive()
  send_answer(tab, my_answer)
  tab.click("Fly again")
  wait(1s)
  fly(tab, [("right", 5s), ("up", 22s), ("left", 3s)])
  expect tab.is_visible("You found Luna") and tab.texts(css("dd")) == ["0%", "0 of 37", "0", "29 s"]
  expect tab.texts(css(".question")) == ["You never caught her question."]
  expect not tab.is_visible("Answer her")

  tab.click("Fly again")
  wait(1s)
  hold(tab, "up", 3s)
  wait(88s)
  expect tab.is_visible("Dawn came first") and tab.count(css(".received .word")) > 0
  expect not tab.is_visible("Answer her")

  tab.click("All nights")
  tab.click("Our letters")
  expect tab.texts(css(".said")) == [my_answer]
}

test "the ending names whoever replies" {
  set_time_limit(120s)
  (words, replier) = each(
    ("forehead with This offer", "Gerald"),
    ("I offer forehead with This", "Lavender"),
    ("forehead with you pass.", "Luna"),
    ("whenever", "Lavender"),
  )
  tab = arrive()
  send_answer(tab, words)
  expect tab.texts(css(".said")) == [words] and tab.texts(css(".replier")) == ["{replier} replies"]
}

test "the keyboard alone can pick, take back, close and send" {
  set_time_limit(120s)
  tab = arrive()
  for key in ["tab", "enter", "tab", "enter", "tab", "space", "tab", "enter"] { tab.press(key) }
  expect draft(tab) == "Dearest stranger, I"
  tab.press("enter")
  tab.press("escape")
  expect tab.is_focused("Answer her")

  tab.press("enter")
  for _ in 0..32 { tab.press("tab") }
  tab.press("enter")
  expect draft(tab) == "stranger,"
  for _ in 0..3 { tab.press("tab") }
  expect tab.is_focused("Send")
  tab.press("enter")
  expect tab.is_focused(css(".sent")) and tab.texts(css(".said")) == ["stranger,"]

  for key in ["tab", "enter"] { tab.press(key) }
  expect tab.is_focused(css("h1", text: "Our letters"))
  for key in ["tab", "tab", "enter"] { tab.press(key) }
  expect tab.texts(css("h1")) == ["Night 1 The Hello"]
}
