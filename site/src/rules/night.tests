fn shape(part: Part) -> List<Int> { part.lines().map(line => line.size) }

test "every part matches the message word for word in shape, asks a question and is signed" {
  script = each(Night.all).script()
  for part in script.meddlers + [script.message] {
    expect shape(part) == shape(script.message)
    [.., question, signature] = part.lines() else panic("too few lines")
    expect question.join(" ").ends_with("?")
    expect "{part.speaker.title}.".ends_with(signature[2])
  }
}

test "every night has the admirer, a flower and a rival, and nobody twice" {
  script = each(Night.all).script()
  speakers = script.meddlers.map(part => part.speaker)
  expect script.message.speaker == :luna and not speakers.has(:luna)
  expect speakers.any(it => it.role == :flower) and speakers.any(it => it.role == :rival)
  expect Set.of(speakers).size == speakers.size
}

test "the nights follow one another" {
  expect Night.hello.number() == 1 and Night.hello.next() == :poem
  expect Night.question.number() == 5 and Night.question.next() is none
}

test "those who speak on the same night have colors that can be told apart" {
  script = each(Night.all).script()
  hues = (script.meddlers + [script.message]).map(part => part.speaker.hue).sorted()
  for i in 1..hues.size { expect hues[i] - hues[i - 1] >= 35 }
}

test "every speaker has a different reply on each night" {
  replies = Night.all.flat_map(night => night.script().parts()).map(part => part.reply)
  expect Set.of(replies).size == 23 and replies.size == 23 and not replies.any(it => it.is_blank())
}
