// The picker's layout: first that "Send" is in view, and then that no word on offer moves.
import test_tabs { BoundingBox, BrowserTab, css, wait }

import ../playing {
  expect_in_view, fly_route, linger, offered, open_garden, open_on_phone, pick, send_answer,
  store_longest_letter, visit_garden,
}
import ./answering { draft, fly_and_answer, my_answer, words_left }
import ./last_time { has_no_last_time }

with test_tabs

const long_answer = "Dearest stranger, moonlight. expires whenever beautiful forehead hopefully,"

// Windows from the smallest upright and the smallest on its side, growing one way at a time.
fn windows() -> List<(Int, Int)> {
  var sizes: List<(Int, Int)> = [(320, 700), (390, 600), (844, 330), (1280, 320), (1280, 800)]
  for width in 320..667 by 60 { sizes.push((width, 568)) }
  for height in 320..=600 by 20 { sizes.push((667, height)) }
  sizes
}

// No flight leaves time for more than 11 words.
fn store_longest_answer(tab: BrowserTab) {
  store_longest_letter(tab, :hello, "moonlight.", [365, 0, 1, 2, 3, 4, 5, 6, 7, 8, 9])
}

fn is_inside(box: BoundingBox, frame: BoundingBox) -> Bool {
  frame.x <= box.x <= frame.x + frame.width - box.width
    and frame.y <= box.y <= frame.y + frame.height - box.height
}

// The count, "Close", "Send" and two whole rows of words show, with nothing cutting them off.
fn expect_ready_to_send(tab: BrowserTab, width: Int, height: Int) {
  expect_in_view(tab, css("dialog"), F64(width), F64(height))
  (dialog, list) = (tab.bounding_box(css("dialog")), tab.bounding_box(css(".offered")))
  controls = tab.bounding_boxes(css("dialog footer > *"))
  expect controls.size == 3 and controls.all(box => is_inside(box, dialog))

  var rows = List<F64>()
  for box in tab.bounding_boxes(css(".offered button")) {
    if is_inside(box, list) and is_inside(box, dialog) and not rows.has(box.y) { rows.push(box.y) }
  }

  expect rows.size >= 2
}

// The list's own box, and where each word is from the first. While these stay the same, no word can
// move unless the player scrolls.
fn layout_of_offer(tab: BrowserTab) -> List<BoundingBox> {
  words = tab.bounding_boxes(css(".offered button"))
  tab.bounding_boxes(css(".offered"))
    + words.map(box => BoundingBox { ..box, y: box.y - words[0].y })
}

// "Send" is in view.

test "every window has Send and two rows of words in view, whatever is picked or was said last" {
  set_time_limit(180s)
  tab = open_on_phone(390, 700)
  if each(false, true) { store_longest_answer(tab) }
  fly_and_answer(tab)
  wait(1s)
  for is_picked in [false, true] {
    if is_picked { pick(tab, long_answer) }
    tab.scroll_by(css(".offered"), 0.0, -2000.0)
    wait(1s)
    for (width, height) in windows() {
      tab.resize(width, height)
      expect_ready_to_send(tab, width, height)
    }
  }
}

test "in a small window, the last answer can be said again, added to and sent" {
  set_time_limit(180s)
  (width, height) = each((844, 330), (700, 360), (667, 320), (320, 568))
  tab = open_on_phone(width, height)
  fly_route(tab)
  send_answer(tab, my_answer)
  visit_garden(tab, garden: 7)
  fly_and_answer(tab)
  wait(1s)
  expect tab.texts(css("dd"))[0] == "54%" and words_left(tab) == "8 more to pick"
  expect_ready_to_send(tab, width, height)
  tab.tap("Say it again")
  expect draft(tab) == "I have dreamed about this beautiful" and words_left(tab) == "2 more to pick"
  tab.tap(css(".offered button:last-child", text: "Luna."))
  expect_ready_to_send(tab, width, height)
  tab.tap("Send")
  expect tab.is_visible("Luna replies")
}

test "on a small phone's side, Send stays in view through a first answer" {
  set_time_limit(120s)
  tab = open_on_phone(667, 320)
  fly_and_answer(tab)
  wait(1s)
  expect has_no_last_time(tab)
  expect_ready_to_send(tab, 667, 320)
  for word in long_answer.split(' ') {
    tab.tap(offered(tab, word))
    expect_ready_to_send(tab, 667, 320)
  }

  expect draft(tab) == long_answer
}

test "the longest last answer, from the longest letter, fits a phone" {
  set_time_limit(120s)
  tab = open_on_phone(390, 700)
  store_longest_answer(tab)
  fly_and_answer(tab)
  wait(1s)
  tab.tap("Say it again")
  expect tab.count(css(".last span")) == 11 and draft(tab) == "moonlight."
  expect_in_view(tab, css(".sheet, .last, .last *, .draft *, dialog footer *"), 390.0, 700.0)
}

test "a long flight's words scroll in a short window, and leave Send in view" {
  set_time_limit(120s)
  tab = open_garden()
  linger(tab, each(53s, 54s, 64s))
  tab.click("Answer her")
  tab.resize(390, 450)
  tab.click(css(".offered button:last-child"))
  expect tab.bounding_box(css(".offered button:first-child")).y
    < tab.bounding_box(css(".offered")).y
  expect_in_view(tab, css(".draft button, dialog footer button"), 390.0, 450.0)
}

// No word on offer moves.

test "in every window, the words on offer are laid out the same however long the answer is" {
  set_time_limit(240s)
  tab = open_on_phone(390, 700)
  if each(false, true) { store_longest_answer(tab) }
  fly_and_answer(tab)
  wait(1s)
  var layouts = Map<(Int, Int), List<BoundingBox>>()
  for words in [
    "",
    "Dearest",
    "stranger, moonlight. expires whenever",
    "beautiful forehead hopefully,",
  ] {
    if words != "" { pick(tab, words) }
    for (width, height) in windows() {
      tab.resize(width, height)
      layout = layout_of_offer(tab)
      expect layouts.get_or_insert((width, height), layout) == layout

      // Nor is that done by hiding some of the answer.
      frame = tab.bounding_box(css(".draft"))
      expect tab.bounding_boxes(css(".draft > *")).all(box => is_inside(box, frame))
    }
  }

  expect draft(tab) == long_answer
}

test "a finger can answer on a phone, and no word moves as it picks" {
  set_time_limit(120s)
  tab = open_on_phone(390, 700)
  fly_route(tab)
  expect_in_view(tab, "Answer her", 390.0, 700.0)
  tab.tap("Answer her")
  wait(1s)
  boxes = tab.bounding_boxes(css(".offered button"))
  for word in long_answer.split(' ') { tab.tap(offered(tab, word)) }
  expect tab.bounding_boxes(css(".offered button")) == boxes
  expect_in_view(tab, css("dialog button"), 390.0, 700.0)
  tab.tap(css(".draft button", text: "expires"))
  tab.tap("Send")
  expect tab.texts(css(".said"))
    == ["Dearest stranger, moonlight. whenever beautiful forehead hopefully,"]
  expect not tab.overflows_horizontally(css("article"))

  tab.tap("Our letters")
  expect not tab.overflows_horizontally(css(".our-letters"))
  tab.tap("Fly this wind")
  expect tab.texts(css("h1")) == ["Night 1 The Hello"]
}

test "on a short phone, a first answer's words are taken back and picked with no word moving" {
  set_time_limit(120s)
  tab = open_on_phone(390, 600)
  fly_and_answer(tab)
  wait(1s)
  for word in long_answer.split(' ') { tab.tap(offered(tab, word)) }
  tab.scroll_by(css(".offered"), 0.0, 500.0)
  wait(1s)
  boxes = tab.bounding_boxes(css(".offered button"))
  for word in ["hopefully,", "forehead"] {
    tab.tap(css(".offered button", text: word))
    expect tab.bounding_boxes(css(".offered button")) == boxes
  }

  expect draft(tab) == "Dearest stranger, moonlight. expires whenever beautiful"
  expect words_left(tab) == "2 more to pick"
  for word in ["forehead", "hopefully,"] {
    wait(1s)
    tab.tap(css(".offered button", text: word))
    expect tab.bounding_boxes(css(".offered button")) == boxes
  }

  expect draft(tab) == long_answer
}

test "a finger can say it again on a phone, and no word moves, even where they scroll" {
  set_time_limit(180s)
  (words, height) = each((my_answer, 700), (long_answer, 600))
  tab = open_on_phone(390, height)
  fly_route(tab)
  send_answer(tab, words)
  tab.tap("Fly again")
  wait(1s)
  fly_route(tab)
  tab.tap("Answer her")
  wait(1s)
  tab.scroll_by(css(".offered"), 0.0, 500.0)
  wait(1s)
  boxes = tab.bounding_boxes(css(".offered button"))
  tab.tap("Say it again")
  expect draft(tab) == words and tab.bounding_boxes(css(".offered button")) == boxes
  expect_in_view(tab, css(".sheet, .last, .last *, .draft *, dialog footer *"), 390.0, F64(height))
  expect not tab.overflows_horizontally(css("html"))

  tab.scroll_by(css(".offered"), 0.0, 500.0)
  wait(1s)
  for _ in 0..4 {
    tab.tap(css(".draft button:first-child"))
    wait(1s)  // A quicker tap in the same place would be ignored as a double press.
  }

  expect draft(tab) == words.split(' ').list()[4..].join(" ")
  expect tab.bounding_boxes(css(".offered button")) == boxes
  tab.tap("Say it again")
  tab.tap("Send")
  expect tab.is_visible("Luna replies") and tab.texts(css(".said")) == [words]
}
