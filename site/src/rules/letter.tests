import json

import ./outings { Outing }

// A letter of The Poem as it's stored, from a flight that left time for two words.
const stored =
  `{"night":"poem","garden":1,"seconds":74,"lines":[[{"speaker":"luna","text":"Without"},`
    + `{"speaker":"tiger","text":"squats"}],[{"speaker":"luna","text":"May"}]],`
    + `"picks":[1,0],"is_sent":true}`

fn read(text: Str, night: Night) -> Letter? { believed(json.try_decode<Answer>(text), night) }

test "a stored letter is believed on its own night, and on no other" {
  expect read(stored, :poem)?.text() == "squats Without"
  expect Night.all.count(night => read(stored, night) is not none) == 1
}

test "a letter that's damaged, or has a word that its speaker doesn't say, isn't believed" {
  (before, after) = each(
    ("squats", "spaniel"),
    ("squats", "Squats"),
    ("squats", "radiant"),
    ("May", "Dearest"),
    (`"tiger"`, `"foxglove"`),
    (`"tiger","text":"squats"`, `"gerald","text":"forehead"`),
    (`"tiger"`, `"brenda"`),
    (`"poem"`, `"hello"`),
    ("[1,0]", "[]"),
    ("[1,0]", "[1,1]"),
    ("[1,0]", "[3]"),
    ("[1,0]", "[-1]"),
    ("[1,0]", "[1,0,2]"),
    ("74", "75"),
    ("74", "-1"),
    ("74", "9223372036854775807"),
    ("true", "false"),
    ("true}", "tr"),
    (`"garden":1,`, ""),
    (`"garden":1`, `"garden":1.5`),
  )
  expect stored.contains(before) and read(stored.replace(before, after), :poem) is none
}

test "the longest answer to any flight is believed, just as it was sent" (outing: Outing) {
  set_time_limit(120s)
  var answer = Answer(outing.flown())
  for place in reverse 0..answer.heard().size { answer.pick(place) }
  if answer.send() {
    expect read(json.encode(answer), outing.night) == answer and answer.reply() is not none
  }
}

const suitors: List<Speaker?> = [none, :luna, :gerald, :tiger, :hawk]

// Goes through the nights in order, so that a later one takes a tie from anyone but Luna.
fn plain_wedding(repliers: [Speaker?]) -> Speaker? {
  var spouse: Speaker? = none, most = 0
  for replier in repliers {
    if replier is none { return none }
    nights = repliers.count(it => it == replier)
    if nights > most or (nights == most and spouse != :luna) { (spouse, most) = (replier, nights) }
  }

  spouse
}

test "the wedding matches a plain model, however four suitors share the five nights" {
  for number in 0..5.pow(5) {
    repliers = List.filled_by(5, night => suitors[number / 5.pow(night) % 5])
    expect betrothed(repliers) == plain_wedding(repliers)
  }
}
