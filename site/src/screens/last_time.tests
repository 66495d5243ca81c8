// "Last time" and "Say it again".
import test_tabs { BrowserTab, becomes_true, css, wait }

import ../playing { fly_route, linger, open_garden, pick, send_answer, visit_garden }
import ./answering { arrive, draft, fly_and_answer, my_answer, words_left }

with test_tabs

fn last_time(tab: BrowserTab) -> List<Text> { tab.texts(css(".last p")) }

pub fn has_no_last_time(tab: BrowserTab) -> Bool {
  tab.is_visible("Send") and not tab.is_visible("Last time") and not tab.is_visible("Say it again")
}

// A word has the color that "What you heard" gives to `peer`, which has the same speaker.
fn is_colored_like(tab: BrowserTab, selector: Str, word: Str, peer: Str) -> Bool {
  color = tab.attribute(css(".received .word", text: peer), "style") else panic("no color")
  tab.attribute(css(selector, text: word), "style") == color
}

fn tab_to(tab: BrowserTab, target: Str) {
  for _ in 0..100 {
    if tab.is_focused(target) { return }
    tab.press("tab")
  }

  panic("Tab never reaches {target}")
}

test "the last answer is shown once there is one, and can be said again and sent" {
  set_time_limit(180s)
  tab = arrive()
  tab.click("Answer her")
  expect has_no_last_time(tab)
  pick(tab, my_answer)
  tab.click("Send")

  tab.click("Fly again")
  fly_and_answer(tab)
  expect draft(tab) == "" and words_left(tab) == "8 more to pick"
  expect tab.is_visible("Last time") and last_time(tab)[1..] == [my_answer]
  expect is_colored_like(tab, ".last span", "forehead", "with")
  expect is_colored_like(tab, ".last span", "dreamed", "Dearest")
  tab.click("Say it again")
  expect draft(tab) == my_answer and words_left(tab) == "1 more to pick"
  expect tab.texts(css(".offered [aria-pressed=true]")).join(" ") == my_answer
  tab.click("Send")
  expect tab.is_visible("Luna replies")
}

test "another night's letter isn't shown as last time, and nor is a damaged one" {
  set_time_limit(180s)
  tab = arrive()
  send_answer(tab, my_answer)
  letter = tab.stored(:local, "letter-hello") else panic("The Hello has no letter")
  visit_garden(tab, night: :poem)
  fly_and_answer(tab)
  expect has_no_last_time(tab)
  tab.store(:local, "letter-poem", letter)
  wait(1s)
  expect has_no_last_time(tab)

  tab.store(:local, "letter-hello", letter.replace("forehead", "spaniel"))
  visit_garden(tab)
  fly_and_answer(tab)
  expect has_no_last_time(tab)
}

test "saying it again replaces the picks with ordinary ones, and keeps the letter as it was" {
  set_time_limit(120s)
  tab = arrive()
  send_answer(tab, my_answer)
  letter = tab.stored(:local, "letter-hello")
  tab.reload()
  fly_and_answer(tab)
  pick(tab, "Dearest stranger,")
  for _ in 0..2 { tab.click("Say it again") }
  expect draft(tab) == my_answer
  expect tab.attribute(css(".offered button", text: "Dearest"), "aria-pressed") == "false"

  tab.click(css(".draft button", text: "forehead"))
  pick(tab, "moonlight. Luna.")
  changed = "I have dreamed about this beautiful moonlight. Luna."
  expect draft(tab) == changed and words_left(tab) == "0 more to pick"
  tab.click("Close")
  tab.click("Answer her")
  expect draft(tab) == changed and last_time(tab)[1] == my_answer

  tab.click("Close")
  tab.click("All nights")
  tab.click("Our letters")
  expect tab.texts(css(".said")) == [my_answer] and tab.stored(:local, "letter-hello") == letter
}

test "an answer from another garden can be said again, and added to" {
  set_time_limit(180s)
  tab = arrive()
  send_answer(tab, "I would leave whenever")
  visit_garden(tab, garden: 7)
  fly_and_answer(tab)
  expect tab.texts(css("dd"))[0] == "54%"
  tab.click("Say it again")
  expect draft(tab) == "I would leave whenever" and words_left(tab) == "4 more to pick"
  expect is_colored_like(tab, ".draft button", "whenever", "bees")
  pick(tab, "bees sneeze.")
  tab.click("Send")
  expect tab.is_visible("Luna replies")

  tab.click("Our letters")
  longer = "I would leave whenever bees sneeze."
  expect tab.texts(css("li:first-child .said")) == [longer] and tab.is_visible("Garden 7")
  tab.click("Fly this wind")
  fly_and_answer(tab)
  expect last_time(tab)[1..] == [longer]
}

test "only what this flight heard is said again, and last time follows another tab's letter" {
  set_time_limit(180s)
  (first, second) = (arrive(), open_garden())
  send_answer(first, my_answer)

  // In this garden, "have" and "about" come from Lavender.
  visit_garden(second, garden: 3)
  fly_and_answer(second)
  expect last_time(second)[1..]
    == [my_answer, "This flight caught only 2 of these words in the same voice."]
  second.click("Say it again")
  expect draft(second) == "I forehead" and words_left(second) == "6 more to pick"

  first.click("Fly again")
  fly_and_answer(first)
  pick(first, "moonlight. have")
  first.click("Send")
  expect becomes_true(2s, () => last_time(second)[1] == "moonlight. have")
  expect last_time(second)[2] == "This flight caught none of these words in the same voice."
  expect draft(second) == "I forehead"
  second.click("Say it again")
  expect draft(second) == "" and second.is_disabled("Send")
}

test "after a slower flight, only as much is said again as there's time for" {
  set_time_limit(180s)
  tab = arrive()
  send_answer(tab, my_answer)
  tab.click("Fly again")
  wait(1s)
  linger(tab, 53s)
  tab.click("Answer her")
  expect last_time(tab)[1..] == [my_answer, "There’s time for only 2 of these words."]
  tab.click("Say it again")
  expect draft(tab) == "I have" and words_left(tab) == "0 more to pick"
  tab.click("Send")
  tab.visit("/")
  tab.click("Our letters")
  expect tab.texts(css(".said")) == ["I have"]
}

test "the keyboard alone can say it again" {
  set_time_limit(120s)
  tab = arrive()
  send_answer(tab, my_answer)
  tab_to(tab, "Fly again")
  tab.press("enter")
  wait(1s)
  fly_route(tab)
  for key in ["tab", "enter", "tab", "enter"] { tab.press(key) }
  expect tab.is_focused("Say it again") and draft(tab) == my_answer
  tab_to(tab, "Send")
  tab.press("enter")
  expect tab.is_visible("Luna replies") and tab.texts(css(".said")) == [my_answer]
}
