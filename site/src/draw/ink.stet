// The shades of a speaker's color that words are written in, on the page and on the canvas alike.
import ../rules/speaker { Speaker }
import ./pen { Color }

// `plain` is the usual one, and the other two are meant to differ from it. Words are a little
// deeper while they're heard `in_flight`, and a letter's `seal` is as dull as wax.
pub table Ink | saturation: Int | lightness: Int {
  plain       | 90              | 80
  in_flight   | 90              | 78
  seal        | 55              | 62
}

pub fn Ink.color(self, speaker: Speaker) -> Color {
  Color { hue: speaker.hue, saturation: @saturation, lightness: @lightness }
}
