import json
import test_tabs { css }

import ./playing { fly_route, open_garden, pick }

with test_tabs

test "only sending stores a letter, and only under its own night" {
  set_time_limit(120s)
  night = each(Night.all)
  tab = open_garden(night: night)
  fly_route(tab)
  word = tab.texts(css(".received .word"))[0]
  tab.click("Answer her")
  pick(tab, word)
  tab.click("Close")
  expect tab.stored_keys(:local) == ["records"]
  bests = tab.stored(:local, "records")

  tab.click("Answer her")
  tab.click("Send")
  key = "letter-{night.name}"
  expect tab.stored_keys(:local) == [key, "records"] and tab.stored(:local, "records") == bests
  letter = believed(json.try_decode<Answer>(tab.stored(:local, key) else ""), night)
  expect letter?.text() == word and letter?.garden == 1
}
