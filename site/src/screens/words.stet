// How a speaker's words look on every screen: in their ink, and in italics if they're strays. A
// style can't be made from `Color.css`, so each view puts the ink's numbers into one itself.
import ../draw/ink { Ink }
import ../rules/answer { Word }
import ../rules/speaker { Speaker }

// Any text in a speaker's color.
pub view Inked(speaker: Speaker, children: view(), ink: Ink = :plain, opacity: F64 = 1.0, ...span) {
  color = ink.color(speaker)

  <span style.color="hsl({color.hue} {color.saturation}% {color.lightness}% / {opacity})" ...>
    children()
  </span>
}

// A letter can have hundreds of words, which open more slowly if each is an `Inked`.
pub view Words(words: [Word]) {
  for place, word in words key place {
    if place > 0 { " " }
    color = Ink.plain.color(word.speaker)
    <span
      class.stray={word.speaker.is_meddler()}
      style.color="hsl({color.hue} {color.saturation}% {color.lightness}%)"
    >
      {word.text}
    </span>
  }
}

// The button itself takes the color, since a screen may give it a border or a line through it.
pub view WordButton(speaker: Speaker, text: Str, ...button) {
  color = Ink.plain.color(speaker)

  <button
    class="plain"
    class.stray={speaker.is_meddler()}
    style.color="hsl({color.hue} {color.saturation}% {color.lightness}%)"
    ...
  >
    {text}
  </button>
}
