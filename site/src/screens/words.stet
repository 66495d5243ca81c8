// How a speaker's words look on every screen: in their ink, and in italics if they're strays.
import ../draw/ink { Ink }
import ../rules/answer { Word }
import ../rules/speaker { Speaker }

// Any text in a speaker's color. A style can't be made from `Color.css`, so it's spelled out here.
pub view Inked(speaker: Speaker, children: view(), ink: Ink = :plain, opacity: F64 = 1.0, ...span) {
  color = ink.color(speaker)

  <span style.color="hsl({color.hue} {color.saturation}% {color.lightness}% / {opacity})" ...>
    children()
  </span>
}

pub view Words(words: [Word]) {
  for place, word in words key place {
    if place > 0 { " " }
    <Inked speaker={word.speaker} class.stray={word.speaker.is_meddler()}>{word.text}</Inked>
  }
}

// The button itself takes the color, since a screen may give it a border or a line through it.
pub view WordButton(speaker: Speaker, text: Str, ...button) {
  color = Ink.plain.color(speaker)

  <button
    class="plain"
    class.stray={speaker.is_meddler()}
    style.color="hsl({color.hue} {color.saturation}% {color.lightness}%)"
    ...
  >
    {text}
  </button>
}
