fn shape(part: Part) -> List<Int> { part.lines().map(line => line.size) }

test "every part matches the message word for word in shape, and ends with a question" {
  script = each(Night.all).script()
  for part in script.meddlers + [script.message] {
    expect shape(part) == shape(script.message)
    expect part.text.ends_with("?")
  }
}

test "every night has the admirer, a flower and a rival, and nobody twice" {
  script = each(Night.all).script()
  speakers = script.meddlers.map(part => part.speaker)
  expect script.message.speaker == :luna and not speakers.has(:luna)
  expect speakers.any(it => it.role == :flower) and speakers.any(it => it.role == :rival)
  expect Set.of(speakers).size == speakers.size
}

test "the nights follow one another" {
  expect Night.hello.number() == 1 and Night.hello.next() == :poem
  expect Night.question.number() == 5 and Night.question.next() is none
}
