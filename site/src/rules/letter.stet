// Sets the transcript beside the message that the admirer meant to send.
import ./flight { Flight }
import ./hearing { Whiff }
import ./speaker { Speaker }
import ./touch { Touch }

// What became of a word of the message. A whiff is where it was heard, or drowned out.
pub type Fate = heard(Whiff) | drowned(Whiff) | missed

pub data MeantWord { word: Text, fate: Fate }

// `message` has the admirer's lines of words.
pub data Letter { message: List<List<Text>>, transcript: List<Whiff>, touches: List<Touch> }

pub fn Letter.new(flight: Flight) -> Letter {
  message = flight.garden.message
  Letter { message, transcript: flight.transcript(), touches: flight.hearing.touches }
}

pub fn Letter.message_size(self) -> Int { @message.sum(line => line.size) }

// The transcript, broken into lines where the speakers broke theirs.
pub fn Letter.received_lines(self) -> List<List<Whiff>> {
  claim identical(result.flat_map(line => line), @transcript)

  var lines = List<List<Whiff>>(), line = List<Whiff>(), latest = 0
  for whiff in @transcript {
    number = @line_number(whiff)
    if number > latest and not line.is_empty() { lines.push(replace(edit line, [])) }
    latest = max(latest, number)
    line.push(whiff)
  }

  if not line.is_empty() { lines.push(line) }
  lines
}

pub fn line_text(line: [Whiff]) -> Text {
  line.map(whiff => Text(whiff.word())).join(" ") + trailing_off(line)
}

// An ellipsis, for a line whose end was missed.
pub fn trailing_off(line: [Whiff]) -> Text {
  last = line.last() else return ""
  if [".", "?", "!"].any(mark => last.word().ends_with(mark)) { "" } else { "…" }
}

// Which line a word was said in. It keeps counting when the speaker starts again.
fn Letter.line_number(self, whiff: Whiff) -> Int {
  var words_before = whiff.strongest.puff.id.number, line = 0
  while words_before >= @message[line % @message.size].size {
    words_before -= @message[line % @message.size].size
    line += 1
  }

  line
}

pub fn Letter.meant_lines(self) -> List<List<MeantWord>> {
  var lines = List<List<MeantWord>>(), place = 0
  for line in @message {
    lines.push(List.filled_by(line.size, i => MeantWord { word: line[i], fate: @fate(place + i) }))
    place += line.size
  }

  lines
}

fn Letter.fate(self, place: Int) -> Fate {
  for whiff in @transcript {
    if @carries(whiff.strongest, place) { return :heard(whiff) }
  }

  for touch in @touches {
    if not @carries(touch, place) { continue }
    if @transcript.first_where(it => it.covers(touch.tick)) is some(whiff) {
      return :drowned(whiff)
    }
  }

  :missed
}

// Whether this is the admirer's own puff for a place in the message.
fn Letter.carries(self, touch: Touch, place: Int) -> Bool {
  id = touch.puff.id
  id.speaker.role == :admirer and id.number % @message_size() == place
}

// The question is the line before the signature.
fn Letter.question_line(self) -> Int { @message.size - 2 }

// The fullest asking of the question that was heard, or the latest of several as full.
pub fn Letter.received_question(self) -> List<Whiff> {
  var fullest = List<Whiff>()
  for line in @received_lines() {
    is_question = @line_number(line[0]) % @message.size == @question_line()
    if is_question and line.size >= fullest.size { fullest = line }
  }

  fullest
}

pub fn Letter.words_from(self, speaker: Speaker) -> Int {
  @transcript.count(whiff => whiff.speaker() == speaker)
}

// `caught` counts a word of the message once, however often it was heard.
pub data Score { caught: Int, total: Int, strays: Int }

pub fn Letter.score(self) -> Score {
  Score {
    caught: @meant_lines().sum(line => line.count(word => word.fate is :heard(_))),
    total: @message_size(),
    strays: @transcript.count(whiff => whiff.speaker().role != :admirer),
  }
}

// It rounds down, so 100 takes the whole message and nothing else.
pub fn Score.percent(self) -> Int { 100 * @caught / (@total + @strays) }
