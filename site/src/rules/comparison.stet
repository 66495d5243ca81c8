// Sets the transcript beside the message that the admirer meant to send.
import ./flight { Flight }
import ./hearing { Hearing, Whiff }
import ./puff { Puff }
import ./speaker { Speaker }
import ./touch { Touch, reaches_either }

// What became of a word of the message. A whiff is where it was heard, or drowned out.
pub type Fate = heard(Whiff) | drowned(Whiff) | missed

pub data MeantWord { word: Text, fate: Fate }

// `message` has the admirer's lines of words.
pub data Comparison { message: List<List<Text>>, hearing: Hearing }

pub fn Comparison.new(flight: Flight) -> Comparison {
  claim identical(result.message, flight.garden.message)
    and identical(result.hearing, flight.hearing)
  claim if flight.ending() is not none { identical(result.transcript(), flight.transcript()) }

  Comparison { message: flight.garden.message, hearing: flight.hearing }
}

pub fn Comparison.transcript(self) -> [Whiff] { @hearing.whiffs }

// A word's place in the message is its position in this list.
spec fn Comparison.words(self) -> [Text] { @message.flat_map(line => line) }

pub fn Comparison.message_size(self) -> Int {
  claim result == @words().size

  @message.sum(line => line.size)
}

// The transcript, broken into lines where the speakers broke theirs.
pub fn Comparison.received_lines(self) -> List<List<Whiff>> {
  claim identical(result.flat_map(line => line), @transcript())

  var lines = List<List<Whiff>>(), line = List<Whiff>(), latest = 0
  for whiff in @transcript() {
    number = @line_number(whiff)
    if number > latest and not line.is_empty() { lines.push(replace(edit line, [])) }
    latest = max(latest, number)
    line.push(whiff)
  }

  if not line.is_empty() { lines.push(line) }
  lines
}

pub fn line_text(line: [Whiff]) -> Text {
  last = line.last() else return ""
  line.map(whiff => Text(whiff.word())).join(" ") + trailing_off(last.word())
}

// An ellipsis, for a line whose end was missed.
pub fn trailing_off(last_word: Str) -> Text {
  if [".", "?", "!"].any(mark => last_word.ends_with(mark)) { "" } else { "…" }
}

// Which line a word was said in. It keeps counting when the speaker starts again.
fn Comparison.line_number(self, whiff: Whiff) -> Int {
  var words_before = whiff.strongest.puff.id.number, line = 0
  while words_before >= @message[line % @message.size].size {
    words_before -= @message[line % @message.size].size
    line += 1
  }

  line
}

pub fn Comparison.meant_lines(self) -> List<List<MeantWord>> {
  claim result.size == @message.size and every i, line in result { line.size == @message[i].size }
  claim @are_meant(result.flat_map(line => line), @words())

  var lines = List<List<MeantWord>>(), place = 0
  for done, line in @message {
    invariant place == @message[..done].flat_map(it => it).size
    invariant @are_meant(lines.flat_map(it => it), @message[..done].flat_map(it => it))

    lines.push(List.filled_by(line.size, i => MeantWord { word: line[i], fate: @fate(place + i) }))
    place += line.size
  }

  lines
}

// Whether these are the words, in order, each with its true fate.
spec fn Comparison.are_meant(self, shown: [MeantWord], words: [Text]) -> Bool {
  shown.size == words.size
    and every place, meant in shown { meant.word == words[place] and @is_fate(meant.fate, place) }
}

spec fn Comparison.is_fate(self, fate: Fate, place: Int) -> Bool {
  opaque
  match fate {
    :heard(whiff) => @has_whiff(whiff) and @is_hers(whiff.strongest.puff, place)
    :drowned(whiff) => @has_whiff(whiff)
      and not @was_heard(place)
      and any touch in @hearing.touches { @is_hers(touch.puff, place) and whiff.drowns(touch) }
    :missed => every touch in @hearing.touches { not @is_hers(touch.puff, place) }
  }
}

spec fn Comparison.has_whiff(self, whiff: Whiff) -> Bool {
  any heard in @hearing.whiffs { identical(heard, whiff) }
}

spec fn Comparison.was_heard(self, place: Int) -> Bool {
  any whiff in @hearing.whiffs { @is_hers(whiff.strongest.puff, place) }
}

// Whether it's Luna's puff for this place, in any telling of the message.
spec fn Comparison.is_hers(self, puff: Puff, place: Int) -> Bool {
  puff.is_from_luna() and @words().size > 0 and puff.id.number % @words().size == place
}

fn Comparison.fate(self, place: Int) -> Fate {
  claim @is_fate(result, place)

  for whiff in @transcript() {
    if @carries(whiff.strongest, place) { return :heard(whiff) }
  }

  for touch in @hearing.touches {
    if not @carries(touch, place) { continue }
    if @transcript().first_where(it => it.covers(touch.tick)) is some(whiff) {
      return :drowned(whiff)
    }
  }

  :missed
}

// Whether this is the admirer's own puff for a place in the message.
fn Comparison.carries(self, touch: Touch, place: Int) -> Bool {
  claim result == @is_hers(touch.puff, place)

  id = touch.puff.id
  id.speaker.role == :admirer and id.number % @message_size() == place
}

// The question is the line before the signature.
fn Comparison.question_line(self) -> Int { @message.size - 2 }

// The fullest asking of the question that was heard, or the latest of several as full.
pub fn Comparison.received_question(self) -> List<Whiff> {
  claim result.is_empty() or any line in @received_lines() { identical(line, result) }

  var fullest = List<Whiff>()
  for line in @received_lines() {
    is_question = @line_number(line[0]) % @message.size == @question_line()
    if is_question and line.size >= fullest.size { fullest = line }
  }

  fullest
}

pub fn Comparison.words_from(self, speaker: Speaker) -> Int {
  @transcript().count(whiff => whiff.speaker() == speaker)
}

// `caught` counts a word of the message once, however often it was heard.
pub data Score { caught: Int, total: Int, strays: Int } where 0 <= caught <= total and strays >= 0

pub fn Comparison.score(self) -> Score {
  claim result.total == @words().size
  claim result.caught == range_list(0, result.total).count(place => @was_heard(place))
  claim result.strays == @transcript().count(whiff => not whiff.strongest.puff.is_from_luna())

  meant = @meant_lines().flat_map(line => line)
  prove every place, word in meant { (word.fate is :heard(_)) == @was_heard(place) }
  Score {
    caught: meant.count(word => word.fate is :heard(_)),
    total: @message_size(),
    strays: @transcript().count(whiff => whiff.speaker().is_meddler()),
  }
}

// It rounds down, so 100 takes the whole message and nothing else.
pub fn Score.percent(self) -> Int {
  claim result * (@total + @strays) <= 100 * @caught < (result + 1) * (@total + @strays)
  claim 0 <= result <= 100
  claim (result == 100) == (@caught == @total and @strays == 0)

  100 * @caught / (@total + @strays)
}

// No puff of a word that "never touched you" came within reach at any tick.
pub proof fn a_missed_word_never_touched(flight: Flight) {
  spec comparison = Comparison(flight)
  claim every place, meant in comparison.meant_lines().flat_map(line => line) {
    every tick, instant in flight.trail {
      every puff in flight.garden.air_at(tick) {
        if meant.fate is :missed and comparison.is_hers(puff, place) {
          not reaches_either(puff, instant.moth)
        }
      }
    }
  }
}

// A word that's marked as heard is the very word that's in the transcript.
pub proof fn a_heard_word_is_the_one_meant(flight: Flight) {
  spec comparison = Comparison(flight)
  claim every meant in comparison.meant_lines().flat_map(line => line) {
    if meant.fate is :heard(whiff) { whiff.word() == meant.word }
  }

  prove every whiff in flight.hearing.whiffs {
    if whiff.strongest.puff.is_from_luna() { flight.garden.admirer.says(whiff.strongest.puff) }
  }

  prove flight.garden.admirer.words == comparison.words()
  prove every place, meant in comparison.meant_lines().flat_map(line => line) {
    if meant.fate is :heard(whiff) {
      comparison.has_whiff(whiff)
        and comparison.is_hers(whiff.strongest.puff, place)
        and meant.word == comparison.words()[place]
    }
  }
}
