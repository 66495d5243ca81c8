// The screen that follows a flight.
import icons { Icon }
import widgets/toasts

import ../draw/pen { prefers_stillness }
import ../game
import ../link { link_to }
import ../rules/answer { Answer }
import ../rules/comparison { Comparison, line_text }
import ../rules/replay { Replay }
import ./answering { Answering }
import ./comparing { Meant, Received, Voices }
import ./map { GardenMap }

table verdict(percent: Int) -> Str {
  100     => "Word perfect. No moth has ever listened like this."
  80..=99 => "Luna has seldom felt so understood."
  60..=79 => "Luna decides that you got the gist."
  40..=59 => "Luna wonders who else you’ve been talking to."
  15..=39 => "Luna is glad, at least, that you’re pretty."
  else    => "Luna asks whether you’re here about the lamp."
}

pub view Arrival() {
  var replay = Replay(game.flight.tick(), not prefers_stillness())
  var answer = Answer(game.flight)
  live comparison = Comparison(game.flight)
  live night = game.flight.garden.night
  live has_arrived = game.flight.ending() == :arrived

  <section class="arrival">
    <GardenMap replay={edit @replay}/>
    <article>
      <header>
        <p class="eyebrow">"Night {@night.number()} · {@night.title}"</p>
        <h1 tabindex="-1" autofocus>
          if @has_arrived { "You found Luna" } else { "Dawn came first" }
        </h1>
        <Question comparison={@comparison} has_arrived={@has_arrived}/>
        <Answering answer={edit @answer}/>
      </header>
      <Received comparison={@comparison} replay={edit @replay}/>
      <Meant comparison={@comparison} replay={edit @replay}/>
      <Figures comparison={@comparison} seconds={game.flight.seconds()}/>
      <Voices comparison={@comparison} script={@night.script()}/>
      <footer>
        next = if @has_arrived { @night.next() } else { none }
        if next is some(following) {
          <button class="primary" on.click={game.begin(following)}>"Next night"</button>
        }
        <button class.primary={next is none} on.click={game.try_again()}>"Fly again"</button>
        <button on.click={game.change_wind()}>"New wind"</button>
        <button class="ghost" on.click={game.leave()}>"All nights"</button>
        <CopyButton comparison={@comparison} answer={@answer}/>
      </footer>
    </article>
  </section>
}

view Question(comparison: Comparison, has_arrived: Bool) {
  question = comparison.received_question()

  <p class="question">
    if not has_arrived {
      "Luna has folded her wings for the day, with no answer. She’ll ask again tonight."
    } else if question.is_empty() {
      "You never caught her question."
    } else {
      "You thought she asked " <em>"“{line_text(question)}”"</em>
    }
  </p>
  if has_arrived {
    <p class="verdict">{verdict(comparison.score().percent())}</p>
  }
}

view Figures(comparison: Comparison, seconds: Int) {
  score = comparison.score()

  <dl class="figures">
    <div><dt>"Understood"</dt><dd>"{score.percent()}%"</dd></div>
    <div><dt>"Her words"</dt><dd>"{score.caught} of {score.total}"</dd></div>
    <div><dt>"Stray words"</dt><dd>"{score.strays}"</dd></div>
    <div><dt>"Flight"</dt><dd>"{seconds} s"</dd></div>
  </dl>
}

view CopyButton(comparison: Comparison, answer: Answer) {
  action copy_transcript() {
    skip if running

    lines = comparison.received_lines().map(line_text).join("\n")
    var text = "{lines}\n\nThat’s what I heard. Try the same wind: {link_to(game.flight.garden)}"
    if answer.is_sent { text.add("\nI answered: {answer.text()}") }
    if await Clipboard.write(text) {
      toasts.show("Copied what you heard, with a link to this wind.", kind: :success)
    } else {
      toasts.show("This browser wouldn’t copy it.", kind: :error)
    }
  }

  <button
    class="ghost copy"
    disabled={comparison.transcript().is_empty()}
    on.click={copy_transcript()}
  >
    <Icon name={icons.clipboard}/>"Copy"
  </button>
}
