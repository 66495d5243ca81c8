// Where the player answers, from the words that were heard.
import widgets/dialog

import ../letters
import ../rules/answer { Answer }
import ./exchange { Exchange }
import ./our_letters { OurLettersButton }
import ./words { WordButton, Words }

pub view Answering(edit answer: Answer) {
  var is_open = false

  fn send() {
    if not @answer.send() { return }
    letters.keep(@answer)
    @is_open = false
  }

  if @answer.is_sent {
    <section class="sent" aria-label="Your answer and its reply" tabindex="-1" autofocus>
      <Exchange answer={@answer}/>
      <OurLettersButton/>
    </section>
  } else if not @answer.heard().is_empty() {
    <button class="primary open" on.click={@is_open = true}>"Answer her"</button>
  }
  if @is_open {
    <Picker answer={edit @answer} on.send={send()} on.close={@is_open = false}/>
  }
}

view Picker(edit answer: Answer, on.send, on.close) {
  live heard = @answer.heard()
  live words_left = @answer.words_left()

  <dialog.Dialog class="picker" aria-label="Your answer" on.close={on.close()}>
    <div class="sheet">
      <header>
        <h2 tabindex="-1" autofocus>"Your answer"</h2>
        <p class="muted">"You have only the words that you caught, and only until dawn."</p>
      </header>
      <LastTime answer={edit @answer}/>
      <div class="offered" role="group" aria-label="Words to pick from">
        for place, word in @heard key place {
          is_picked = @answer.picks.has(place)
          <WordButton
            class="word"
            speaker={word.speaker}
            text={word.text}
            aria-pressed={is_picked}
            // Unlike `disabled`, this leaves the focus where it is.
            aria-disabled={@words_left == 0 and not is_picked}
            on.click={if is_picked { @answer.take_back(place) } else { @answer.pick(place) }}
          />
        }
      </div>
      <div
        class="draft"
        role="group"
        aria-label="Words picked. Press one to take it back"
        tabindex="-1"
      >
        for place in @answer.picks key place {
          word = @heard[place]
          <WordButton
            class="word"
            speaker={word.speaker}
            text={word.text}
            on.click={@answer.take_back(place)}
          />
          " "
        }
        if @answer.picks.is_empty() {
          <p class="muted">"Pick words in any order. Press one again to take it back."</p>
        }
      </div>
      <footer>
        <p role="status">"{@words_left} more to pick"</p>
        <button class="ghost" on.click={on.close()}>"Close"</button>
        <button class="primary" disabled={not @answer.can_be_sent()} on.click={on.send()}>
          "Send"
        </button>
      </footer>
    </div>
  </dialog.Dialog>
}

// Nothing here depends on the picks, so it never moves the words below it.
view LastTime(edit answer: Answer) {
  letter = letters.letter_on(@answer.night) else return
  words = letter.words()
  sayable = @answer.picks_for(words).size

  <div class="last" role="group" aria-label="Last time">
    <p class="eyebrow">"Last time"</p>
    <p class="last-words"><Words words={words}/></p>
    <button on.click={@answer.say_again(words)}>"Say it again"</button>
    if sayable < words.size {
      <p class="shortfall muted">
        if sayable == @answer.words_allowed() {
          "There’s time for only {sayable} of these words."
        } else if sayable == 0 {
          "This flight caught none of these words in the same voice."
        } else {
          "This flight caught only {sayable} of these words in the same voice."
        }
      </p>
    }
  </div>
}
