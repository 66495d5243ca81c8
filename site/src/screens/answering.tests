import test_tabs { BoundingBox, BrowserTab, becomes_true, css, wait }

import ../playing {
  expect_in_view, fly_route, hold, linger, offered, open_garden, open_on_phone, pick, send_answer,
  store_longest_letter, visit_garden,
}

with test_tabs

fn draft(tab: BrowserTab) -> Text { tab.texts(css(".draft button")).join(" ") }

fn words_left(tab: BrowserTab) -> Text { tab.texts(css("dialog [role=status]")).join(" ") }

fn arrive() -> BrowserTab {
  tab = open_garden()
  fly_route(tab)
  tab
}

test "an answer is made of what was heard, gets a reply, and is copied" {
  set_time_limit(120s)
  tab = arrive()
  tab.click("Copy")
  before = tab.copied() else panic("nothing was copied")
  tab.click("Answer her")
  expect tab.texts(css(".offered button")).join(" ")
    == "Dearest stranger, I have dreamed about softer than moonlight. My This offer expires "
      + "whenever you pass. I would leave every you. Will you share this beautiful forehead with "
      + "Yours hopefully, Luna."
  expect words_left(tab) == "8 more to pick"
  for word in ["Dearest", "whenever", "forehead"] {
    heard = css(".received .word", text: word)
    expect tab.attribute(offered(tab, word), "style") is some(style)
      and tab.attribute(heard, "style") == style
  }

  pick(tab, "I have dreamed about this beautiful forehead")
  tab.click("Send")
  expect tab.texts(css(".said")) == ["I have dreamed about this beautiful forehead"]
  expect tab.is_visible("Luna replies") and not tab.is_visible("Answer her")
  expect tab.texts(css(".reply")) == [
    "You answered! I have no idea what it means, and I shall treasure it all my life, which is "
      + "until Thursday.",
  ]
  expect tab.texts(css("dd"))[0] == "58%"
  tab.click("Copy")
  expect tab.copied() == "{before}\nI answered: I have dreamed about this beautiful forehead"
}

test "picks are limited, can be taken back, and wait until the ending is left" {
  set_time_limit(120s)
  tab = arrive()
  tab.click("Answer her")
  expect tab.is_disabled("Send")
  pick(tab, "I I would leave every beautiful forehead with")
  tab.press_in(offered(tab, "Luna."), "enter")
  expect draft(tab) == "I I would leave every beautiful forehead with"
  expect words_left(tab) == "0 more to pick"

  tab.click(css(".draft button", text: "leave"))
  expect draft(tab) == "I I would every beautiful forehead with"
  expect words_left(tab) == "1 more to pick"
  expect tab.count(css(".offered [aria-pressed=false]", text: "I")) == 0
  pick(tab, "leave")
  expect draft(tab) == "I I would every beautiful forehead with leave"
  tab.click(css(".offered button", text: "leave"))

  tab.click("Close")
  tab.click("Copy")
  expect (tab.copied() else "").ends_with("garden=1")
  tab.click("Answer her")
  expect draft(tab) == "I I would every beautiful forehead with"

  tab.click("Close")
  tab.click("Fly again")
  wait(1s)
  fly_route(tab)
  tab.click("Answer her")
  expect draft(tab) == "" and words_left(tab) == "8 more to pick"

  tab.click("Close")
  tab.click("All nights")
  expect tab.texts(css(".note"))[0] == "58% understood"
  tab.click("Our letters")
  expect tab.count(css("p", text: "Not yet answered")) == 5
}

test "the ending names whoever replies" {
  set_time_limit(120s)
  (words, replier) = each(
    ("forehead with This offer", "Gerald"),
    ("I offer forehead with This", "Lavender"),
    ("forehead with you pass.", "Luna"),
    ("whenever", "Lavender"),
  )
  tab = arrive()
  send_answer(tab, words)
  expect tab.texts(css(".said")) == [words] and tab.texts(css(".replier")) == ["{replier} replies"]
}

test "lingering leaves time for fewer words, but always for one" {
  set_time_limit(120s)
  (hover, flight, words) = each((53, 74, 2), (54, 75, 1), (64, 85, 1))
  tab = open_garden()
  linger(tab, 1s * hover)
  expect tab.texts(css("dd"))[3] == "{flight} s"
  tab.click("Answer her")
  expect words_left(tab) == "{words} more to pick"

  // These are too many words for a short window, so they scroll and leave Send in view.
  tab.resize(390, 450)
  tab.click(css(".offered button:last-child"))
  expect tab.bounding_box(css(".offered button:first-child")).y
    < tab.bounding_box(css(".offered")).y
  expect_in_view(tab, css(".draft button, dialog footer button"), 390.0, 450.0)
}

test "there's no answering with no word heard, or after dawn, and the letter stays" {
  set_time_limit(180s)
  tab = arrive()
  send_answer(tab, "I have dreamed about this beautiful forehead")
  tab.click("Fly again")
  wait(1s)
  hold(tab, "right", 5s)
  hold(tab, "up", 22s)
  hold(tab, "left", 3s)
  expect tab.is_visible("You found Luna") and tab.texts(css("dd")) == ["0%", "0 of 37", "0", "29 s"]
  expect tab.texts(css(".answer")) == ["You never caught her question."]
  expect not tab.is_visible("Answer her")

  tab.click("Fly again")
  wait(1s)
  hold(tab, "up", 3s)
  wait(88s)
  expect tab.is_visible("Dawn came first") and tab.count(css(".received .word")) > 0
  expect not tab.is_visible("Answer her")

  tab.click("All nights")
  tab.click("Our letters")
  expect tab.texts(css(".said")) == ["I have dreamed about this beautiful forehead"]
}

test "the keyboard alone can pick, take back, close and send" {
  set_time_limit(120s)
  tab = arrive()
  for key in ["tab", "enter", "tab", "enter", "tab", "space", "tab", "enter"] { tab.press(key) }
  expect draft(tab) == "Dearest stranger, I"
  tab.press("enter")
  tab.press("escape")
  expect tab.is_focused("Answer her")

  tab.press("enter")
  for _ in 0..32 { tab.press("tab") }
  tab.press("enter")
  expect draft(tab) == "stranger,"
  for _ in 0..3 { tab.press("tab") }
  expect tab.is_focused("Send")
  tab.press("enter")
  expect tab.is_focused(css(".sent")) and tab.texts(css(".said")) == ["stranger,"]

  for key in ["tab", "enter"] { tab.press(key) }
  expect tab.is_focused(css("h1", text: "Our letters"))
  for key in ["tab", "tab", "enter"] { tab.press(key) }
  expect tab.texts(css("h1")) == ["Night 1 The Hello"]
}

test "a finger can answer on a phone, and no word moves as it picks" {
  set_time_limit(120s)
  tab = open_on_phone(390, 700)
  fly_route(tab)
  expect_in_view(tab, "Answer her", 390.0, 700.0)
  tab.tap("Answer her")
  wait(1s)
  places = tab.bounding_boxes(css(".offered button"))
  for word in "Dearest stranger, moonlight. expires whenever beautiful forehead hopefully,".split(
    ' '
  ) {
    tab.tap(offered(tab, word))
  }

  expect tab.bounding_boxes(css(".offered button")) == places
  expect_in_view(tab, css("dialog button"), 390.0, 700.0)
  tab.tap(css(".draft button", text: "expires"))
  tab.tap("Send")
  expect tab.texts(css(".said"))
    == ["Dearest stranger, moonlight. whenever beautiful forehead hopefully,"]
  expect not tab.overflows_horizontally(css("article"))

  tab.tap("Our letters")
  expect not tab.overflows_horizontally(css(".album"))
  tab.tap("Fly this wind")
  expect tab.texts(css("h1")) == ["Night 1 The Hello"]
}

const my_answer = "I have dreamed about this beautiful forehead"
const long_answer = "Dearest stranger, moonlight. expires whenever beautiful forehead hopefully,"

fn last_time(tab: BrowserTab) -> List<Text> { tab.texts(css(".last p")) }

fn has_no_last_time(tab: BrowserTab) -> Bool {
  tab.is_visible("Send") and not tab.is_visible("Last time") and not tab.is_visible("Say it again")
}

// A word has the color that "What you heard" gives to `peer`, which has the same speaker.
fn is_colored_like(tab: BrowserTab, selector: Str, word: Str, peer: Str) -> Bool {
  color = tab.attribute(css(".received .word", text: peer), "style") else panic("no color")
  tab.attribute(css(selector, text: word), "style") == color
}

fn fly_and_answer(tab: BrowserTab) {
  wait(1s)
  fly_route(tab)
  tab.click("Answer her")
}

test "the last answer is shown once there is one, and can be said again and sent" {
  set_time_limit(180s)
  tab = arrive()
  tab.click("Answer her")
  expect has_no_last_time(tab)
  pick(tab, my_answer)
  tab.click("Send")

  tab.click("Fly again")
  fly_and_answer(tab)
  expect draft(tab) == "" and words_left(tab) == "8 more to pick"
  expect tab.is_visible("Last time") and last_time(tab)[1..] == [my_answer]
  expect is_colored_like(tab, ".last span", "forehead", "with")
  expect is_colored_like(tab, ".last span", "dreamed", "Dearest")
  tab.click("Say it again")
  expect draft(tab) == my_answer and words_left(tab) == "1 more to pick"
  expect tab.texts(css(".offered [aria-pressed=true]")).join(" ") == my_answer
  tab.click("Send")
  expect tab.is_visible("Luna replies")
}

test "saying it again replaces the picks with ordinary ones, and keeps the letter as it was" {
  set_time_limit(120s)
  tab = arrive()
  send_answer(tab, my_answer)
  letter = tab.stored(:local, "letter-hello")
  tab.reload()
  fly_and_answer(tab)
  pick(tab, "Dearest stranger,")
  for _ in 0..2 { tab.click("Say it again") }
  expect draft(tab) == my_answer
  expect tab.attribute(css(".offered button", text: "Dearest"), "aria-pressed") == "false"

  tab.click(css(".draft button", text: "forehead"))
  pick(tab, "moonlight. Luna.")
  changed = "I have dreamed about this beautiful moonlight. Luna."
  expect draft(tab) == changed and words_left(tab) == "0 more to pick"
  tab.click("Close")
  tab.click("Answer her")
  expect draft(tab) == changed and last_time(tab)[1] == my_answer

  tab.click("Close")
  tab.click("All nights")
  tab.click("Our letters")
  expect tab.texts(css(".said")) == [my_answer] and tab.stored(:local, "letter-hello") == letter
}

test "an answer from another garden can be said again, and added to" {
  set_time_limit(180s)
  tab = arrive()
  send_answer(tab, "I would leave whenever")
  visit_garden(tab, garden: 7)
  fly_and_answer(tab)
  expect tab.texts(css("dd"))[0] == "54%"
  tab.click("Say it again")
  expect draft(tab) == "I would leave whenever" and words_left(tab) == "4 more to pick"
  expect is_colored_like(tab, ".draft button", "whenever", "bees")
  pick(tab, "bees sneeze.")
  tab.click("Send")
  expect tab.is_visible("Luna replies")

  tab.click("Our letters")
  longer = "I would leave whenever bees sneeze."
  expect tab.texts(css("li:first-child .said")) == [longer] and tab.is_visible("Garden 7")
  tab.click("Fly this wind")
  fly_and_answer(tab)
  expect last_time(tab)[1..] == [longer]
}

test "another night's letter isn't shown as last time, and nor is a damaged one" {
  set_time_limit(180s)
  tab = arrive()
  send_answer(tab, my_answer)
  letter = tab.stored(:local, "letter-hello") else panic("The Hello has no letter")
  visit_garden(tab, night: :poem)
  fly_and_answer(tab)
  expect has_no_last_time(tab)
  tab.store(:local, "letter-poem", letter)
  wait(1s)
  expect has_no_last_time(tab)

  tab.store(:local, "letter-hello", letter.replace("forehead", "spaniel"))
  visit_garden(tab)
  fly_and_answer(tab)
  expect has_no_last_time(tab)
}

test "only what this flight heard is said again, and last time follows another tab's letter" {
  set_time_limit(180s)
  (first, second) = (arrive(), open_garden())
  send_answer(first, my_answer)

  // In this garden, "have" and "about" come from Lavender.
  visit_garden(second, garden: 3)
  fly_and_answer(second)
  expect last_time(second)[1..]
    == [my_answer, "This flight caught only 2 of these words in the same voice."]
  second.click("Say it again")
  expect draft(second) == "I forehead" and words_left(second) == "6 more to pick"

  first.click("Fly again")
  fly_and_answer(first)
  pick(first, "moonlight. have")
  first.click("Send")
  expect becomes_true(2s, () => last_time(second)[1] == "moonlight. have")
  expect last_time(second)[2] == "This flight caught none of these words in the same voice."
  expect draft(second) == "I forehead"
  second.click("Say it again")
  expect draft(second) == "" and second.is_disabled("Send")
}

test "after a slower flight, only as much is said again as there's time for" {
  set_time_limit(180s)
  tab = arrive()
  send_answer(tab, my_answer)
  tab.click("Fly again")
  wait(1s)
  linger(tab, 53s)
  tab.click("Answer her")
  expect last_time(tab)[1..] == [my_answer, "There’s time for only 2 of these words."]
  tab.click("Say it again")
  expect draft(tab) == "I have" and words_left(tab) == "0 more to pick"
  tab.click("Send")
  tab.visit("/")
  tab.click("Our letters")
  expect tab.texts(css(".said")) == ["I have"]
}

test "the keyboard alone can say it again" {
  set_time_limit(120s)
  tab = arrive()
  send_answer(tab, my_answer)
  tab_to(tab, "Fly again")
  tab.press("enter")
  wait(1s)
  fly_route(tab)
  for key in ["tab", "enter", "tab", "enter"] { tab.press(key) }
  expect tab.is_focused("Say it again") and draft(tab) == my_answer
  tab_to(tab, "Send")
  tab.press("enter")
  expect tab.is_visible("Luna replies") and tab.texts(css(".said")) == [my_answer]
}

fn tab_to(tab: BrowserTab, target: Str) {
  for _ in 0..100 {
    if tab.is_focused(target) { return }
    tab.press("tab")
  }

  panic("Tab never reaches {target}")
}

test "a finger can say it again on a phone, and no word moves, even where they scroll" {
  set_time_limit(180s)
  (words, height) = each((my_answer, 700), (long_answer, 600))
  tab = open_on_phone(390, height)
  fly_route(tab)
  send_answer(tab, words)
  tab.tap("Fly again")
  wait(1s)
  fly_route(tab)
  tab.tap("Answer her")
  wait(1s)
  tab.scroll_by(css(".offered"), 0.0, 500.0)
  wait(1s)
  places = tab.bounding_boxes(css(".offered button"))
  tab.tap("Say it again")
  expect draft(tab) == words and tab.bounding_boxes(css(".offered button")) == places
  expect_in_view(tab, css(".sheet, .last, .last *, .draft *, dialog footer *"), 390.0, F64(height))
  expect not tab.overflows_horizontally(css("html"))

  tab.scroll_by(css(".offered"), 0.0, 500.0)
  wait(1s)
  for _ in 0..4 {
    tab.tap(css(".draft button:first-child"))
    wait(1s)  // A quicker tap in the same place would be ignored as a double press.
  }

  expect draft(tab) == words.split(' ').list()[4..].join(" ")
  expect tab.bounding_boxes(css(".offered button")) == places
  tab.tap("Say it again")
  tab.tap("Send")
  expect tab.is_visible("Luna replies") and tab.texts(css(".said")) == [words]
}

// No flight leaves time for more than 11 words.
fn store_longest_answer(tab: BrowserTab) {
  store_longest_letter(tab, :hello, "moonlight.", [365, 0, 1, 2, 3, 4, 5, 6, 7, 8, 9])
}

test "the longest last answer, from the longest letter, fits a phone" {
  set_time_limit(120s)
  tab = open_on_phone(390, 700)
  store_longest_answer(tab)
  fly_and_answer(tab)
  wait(1s)
  tab.tap("Say it again")
  expect tab.count(css(".last span")) == 11 and draft(tab) == "moonlight."
  expect_in_view(tab, css(".sheet, .last, .last *, .draft *, dialog footer *"), 390.0, 700.0)
}

fn is_inside(box: BoundingBox, frame: BoundingBox) -> Bool {
  frame.x <= box.x <= frame.x + frame.width - box.width
    and frame.y <= box.y <= frame.y + frame.height - box.height
}

// The count, "Close", "Send" and two whole rows of words show, with nothing cutting them off.
fn expect_ready_to_send(tab: BrowserTab, width: Int, height: Int) {
  expect_in_view(tab, css("dialog"), F64(width), F64(height))
  (dialog, list) = (tab.bounding_box(css("dialog")), tab.bounding_box(css(".offered")))
  controls = tab.bounding_boxes(css("dialog footer > *"))
  expect controls.size == 3 and controls.all(box => is_inside(box, dialog))

  var rows = List<F64>()
  for box in tab.bounding_boxes(css(".offered button")) {
    if is_inside(box, list) and is_inside(box, dialog) and not rows.has(box.y) { rows.push(box.y) }
  }

  expect rows.size >= 2
}

test "in a small window, the last answer can be said again, added to and sent" {
  set_time_limit(180s)
  (width, height) = each((844, 330), (700, 360), (667, 320), (320, 568))
  tab = open_on_phone(width, height)
  fly_route(tab)
  send_answer(tab, my_answer)
  visit_garden(tab, garden: 7)
  fly_and_answer(tab)
  wait(1s)
  expect tab.texts(css("dd"))[0] == "54%" and words_left(tab) == "8 more to pick"
  expect_ready_to_send(tab, width, height)
  tab.tap("Say it again")
  expect draft(tab) == "I have dreamed about this beautiful" and words_left(tab) == "2 more to pick"
  tab.tap(css(".offered button:last-child", text: "Luna."))
  expect_ready_to_send(tab, width, height)
  tab.tap("Send")
  expect tab.is_visible("Luna replies")
}

test "on a small phone's side, Send stays in view through a first answer" {
  set_time_limit(120s)
  tab = open_on_phone(667, 320)
  fly_and_answer(tab)
  wait(1s)
  expect has_no_last_time(tab)
  expect_ready_to_send(tab, 667, 320)
  for word in long_answer.split(' ') {
    tab.tap(offered(tab, word))
    expect_ready_to_send(tab, 667, 320)
  }

  expect draft(tab) == long_answer
}

// Windows from the smallest upright and the smallest on its side, growing one way at a time.
fn windows() -> List<(Int, Int)> {
  var sizes: List<(Int, Int)> = [(320, 700), (390, 600), (844, 330), (1280, 320), (1280, 800)]
  for width in 320..667 by 60 { sizes.push((width, 568)) }
  for height in 320..=600 by 20 { sizes.push((667, height)) }
  sizes
}

test "every window has Send and two rows of words in view, whatever is picked or was said last" {
  set_time_limit(180s)
  tab = open_on_phone(390, 700)
  if each(false, true) { store_longest_answer(tab) }
  fly_and_answer(tab)
  wait(1s)
  for is_picked in [false, true] {
    if is_picked { pick(tab, long_answer) }
    tab.scroll_by(css(".offered"), 0.0, -2000.0)
    wait(1s)
    for (width, height) in windows() {
      tab.resize(width, height)
      expect_ready_to_send(tab, width, height)
    }
  }
}

test "on a short phone, a first answer's words are taken back and picked with no word moving" {
  set_time_limit(120s)
  tab = open_on_phone(390, 600)
  fly_and_answer(tab)
  wait(1s)
  for word in long_answer.split(' ') { tab.tap(offered(tab, word)) }
  tab.scroll_by(css(".offered"), 0.0, 500.0)
  wait(1s)
  places = tab.bounding_boxes(css(".offered button"))
  for word in ["hopefully,", "forehead"] {
    tab.tap(css(".offered button", text: word))
    expect tab.bounding_boxes(css(".offered button")) == places
  }

  expect draft(tab) == "Dearest stranger, moonlight. expires whenever beautiful"
  expect words_left(tab) == "2 more to pick"
  for word in ["forehead", "hopefully,"] {
    wait(1s)
    tab.tap(css(".offered button", text: word))
    expect tab.bounding_boxes(css(".offered button")) == places
  }

  expect draft(tab) == long_answer
}

// The list's own box, and where each word is from the first. While these stay the same, no word can
// move unless the player scrolls.
fn layout_of_offer(tab: BrowserTab) -> List<BoundingBox> {
  words = tab.bounding_boxes(css(".offered button"))
  tab.bounding_boxes(css(".offered"))
    + words.map(box => BoundingBox { ..box, y: box.y - words[0].y })
}

test "in every window, the words on offer are laid out the same however long the answer is" {
  set_time_limit(240s)
  tab = open_on_phone(390, 700)
  if each(false, true) { store_longest_answer(tab) }
  fly_and_answer(tab)
  wait(1s)
  var layouts = Map<(Int, Int), List<BoundingBox>>()
  for words in [
    "",
    "Dearest",
    "stranger, moonlight. expires whenever",
    "beautiful forehead hopefully,",
  ] {
    if words != "" { pick(tab, words) }
    for (width, height) in windows() {
      tab.resize(width, height)
      layout = layout_of_offer(tab)
      expect layouts.get_or_insert((width, height), layout) == layout

      // Nor is that done by hiding some of the answer.
      frame = tab.bounding_box(css(".draft"))
      expect tab.bounding_boxes(css(".draft > *")).all(box => is_inside(box, frame))
    }
  }

  expect draft(tab) == long_answer
}
