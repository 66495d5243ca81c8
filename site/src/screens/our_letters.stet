// "Our letters", which has each night's letter.
import icons { Icon }

import ../draw/ink { Ink }
import ../game
import ../letters
import ../rules/comparison { trailing_off }
import ../rules/garden { Garden }
import ../rules/letter { Letter }
import ../rules/night { Night }
import ./exchange { Exchange }
import ./words { Inked, Words }

pub view OurLettersButton() {
  <button class="open" on.click={game.show_letters()}>
    <Icon name={icons.mail}/>"Our letters"
  </button>
}

pub view OurLetters() {
  <section class="our-letters">
    <header>
      <h1 tabindex="-1" autofocus>"Our " <em>"letters"</em></h1>
      <p>"Five nights, tied with a thread of gold."</p>
      <button class="ghost" on.click={game.leave()}>
        <Icon name={icons.arrow_left}/>"All nights"
      </button>
    </header>
    <ol aria-label="Letters">
      for night in Night.all {
        letter = letters.letter_on(night)
        <li class.kept={letter is not none}>
          <h2><small class="eyebrow">"Night {night.number()} "</small>{night.title}</h2>
          if letter is some(kept) {
            <KeptLetter letter={kept}/>
          } else {
            <p class="blank">"Not yet answered"</p>
          }
        </li>
      }
    </ol>
    if letters.spouse is some(spouse) {
      <p class="wedding">
        "The wedding is at moonrise. "
        <Inked class="spouse" speaker={spouse}>"You are marrying {spouse.title}."</Inked>
      </p>
    }
  </section>
}

view KeptLetter(letter: Letter) {
  if letter.replier() is some(speaker) {
    wax = Ink.seal.color(speaker)
    <span
      class="seal"
      aria-hidden="true"
      style.background-color="hsl({wax.hue} {wax.saturation}% {wax.lightness}%)"
    >
      <Icon name={icons.heart}/>
    </span>
  }
  <div class="heard">
    for i, line in letter.lines key i {
      last = line.last() else continue
      <p><Words words={line}/>{trailing_off(last.text)}</p>
    }
  </div>
  <Exchange answer={letter}/>
  <footer>
    <small>"Garden {letter.garden}"</small>
    <button on.click={game.begin_in(Garden(letter.night, letter.garden))}>
      <Icon name={icons.wind}/>"Fly this wind"
    </button>
  </footer>
}
