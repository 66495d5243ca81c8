// The message as it was received, the message as it was meant, and who said what.
import ../rules/comparison { Comparison, trailing_off }
import ../rules/hearing { Whiff }
import ../rules/night { Script }
import ../rules/replay { Mention, Replay }
import ./words { Inked, WordButton }

pub view Received(comparison: Comparison, edit replay: Replay) {
  <section class="received">
    <header>
      <h2 class="eyebrow">"What you heard"</h2>
      <small>"Pick a word to see it arrive"</small>
    </header>
    if comparison.transcript().is_empty() { <p class="muted">"Not a word. Only the wind."</p> }
    for i, line in comparison.received_lines() key i {
      last = line.last() else continue
      <p class="line">
        for place, whiff in line key whiff.start {
          if place > 0 { " " }
          <WordButton
            class="word"
            speaker={whiff.speaker()}
            text={whiff.word()}
            aria-pressed={@replay.chosen() == whiff}
            on.click={@replay.choose(whiff, :received(i, place))}
          />
        }
        {trailing_off(last.word())}
      </p>
    }
  </section>
}

pub view Meant(comparison: Comparison, edit replay: Replay) {
  <section class="meant">
    <header>
      <h2 class="eyebrow">"What she meant"</h2>
      <small>
        <span class="drowned">"drowned out"</span>
        " · "
        <span class="missed">"never touched you"</span>
      </small>
    </header>
    for i, line in comparison.meant_lines() key i {
      <p class="line">
        for place, meant in line key place {
          if place > 0 { " " }
          match meant.fate {
            :heard(whiff) => <MeantButton
              text={meant.word}
              whiff={whiff}
              mention={:meant(i, place)}
              replay={edit @replay}
            />
            :drowned(whiff) => <MeantButton
              text={meant.word}
              whiff={whiff}
              mention={:meant(i, place)}
              replay={edit @replay}
              class="drowned"
            />
            :missed => <span class="missed">{meant.word}</span>
          }
        }
      </p>
    }
  </section>
}

// A word of her message, which takes the replay to its whiff. It isn't in her ink.
view MeantButton(text: Str, whiff: Whiff, mention: Mention, edit replay: Replay, ...button) {
  <button
    class="plain word"
    aria-pressed={@replay.chosen() == whiff}
    on.click={@replay.choose(whiff, mention)}
    ...
  >
    {text}
  </button>
}

pub view Voices(comparison: Comparison, script: Script) {
  <section>
    <h2 class="eyebrow">"Who was talking"</h2>
    <ul class="voices">
      for part in script.parts() key part.speaker {
        speaker = part.speaker
        <li>
          <span>
            <Inked speaker={speaker}><b>{speaker.title}</b></Inked>", {speaker.about}"
          </span>
          <span class="count">{comparison.words_from(speaker).with_noun("word", "words")}</span>
        </li>
      }
    </ul>
  </section>
}
