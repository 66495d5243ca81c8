import json
import test_tabs { css, open_tab }

import ./playing { fly, fly_route, open_garden, pick, send_answer }

with test_tabs

test "only sending stores a letter, and only under its own night" {
  set_time_limit(120s)
  night = each(Night.all)
  tab = open_garden(night: night)
  fly_route(tab)
  word = tab.texts(css(".received .word"))[0]
  tab.click("Answer her")
  pick(tab, word)
  tab.click("Close")
  expect tab.stored_keys(:local) == ["records"]
  bests = tab.stored(:local, "records")

  tab.click("Answer her")
  tab.click("Send")
  key = "letter-{night.name}"
  expect tab.stored_keys(:local) == [key, "records"] and tab.stored(:local, "records") == bests
  letter = believed(json.try_decode<Answer>(tab.stored(:local, key) else ""), night)
  expect letter?.text() == word and letter?.garden == 1
}

// Players' browsers have letters in this form.
const stored_letter = `{"night":"hello","garden":19,"seconds":21,"lines":[`
  + `[{"speaker":"lavender","text":"we"},{"speaker":"lavender","text":"have"},`
  + `{"speaker":"lavender","text":"news"}],`
  + `[{"speaker":"gerald","text":"forehead"},{"speaker":"luna","text":"with"},`
  + `{"speaker":"luna","text":"me?"}],`
  + `[{"speaker":"luna","text":"Yours"},{"speaker":"luna","text":"hopefully,"},`
  + `{"speaker":"luna","text":"Luna."}]],"picks":[3,2],"is_sent":true}`

test "a letter and a best are stored under these keys, in just this form" {
  set_time_limit(120s)
  tab = open_garden(garden: 19)
  fly(tab, [("up right", 2s), ("up", 21s)])
  send_answer(tab, "forehead news")
  expect tab.stored(:local, "records") == `{"percents":{"hello":12}}`
  expect tab.stored(:local, "letter-hello") == stored_letter
}

test "that text alone is enough to show the letter" {
  tab = open_tab("/")
  tab.store(:local, "letter-hello", stored_letter)
  tab.reload()
  tab.click("Our letters")
  expect tab.texts(css(".heard p"))
    == ["we have news…", "forehead with me?", "Yours hopefully, Luna."]
  expect tab.texts(css(".said")) == ["forehead news"]
  expect tab.is_visible("Gerald replies") and tab.is_visible("Garden 19")
}
