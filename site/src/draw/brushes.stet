// Draws scent where it brushes the antennae. This reads only what the moth has felt, and never the
// garden's air, so it can't give a plume away.
import browser

import ../rules/flight { Instant }
import ../rules/hearing { Whiff, whiff_ticks }
import ../rules/moth { Antenna, Moth, antenna_radius }
import ../rules/noise { jitter }
import ../rules/plume { wind_speed }
import ../rules/point { Point }
import ../rules/touch { Touch }
import ./ink { Ink }
import ./moths { draw_antenna }
import ./pen { Color, Pen, disc, glow, placed, serif }

// These are in ticks.
const dust_life = 64
const afterglow_life = 14
const word_life = 120.0

// Each touch shakes a little dust off its antenna, which the wind carries away.
pub fn draw_dust(pen: Pen, trail: [Instant], time: F64) {
  now = time.to_int_clamped(0, trail.size - 1)
  for instant in trail[max(now - dust_life + 1, 0)..now + 1] {
    for touch in instant.touches {
      for antenna in Antenna.all {
        if touch.side.includes(antenna) { draw_grains(pen, touch, instant.moth, antenna, time) }
      }
    }
  }
}

fn draw_grains(pen: Pen, touch: Touch, moth: Moth, antenna: Antenna, time: F64) {
  age = time - F64(touch.tick)
  center = moth.antenna(antenna) + Point(0.0, 0.6 * wind_speed * age)
  pen.fill_style =
    Color.of(touch.puff.id.speaker).css(touch.puff.clarity() * (1.0 - age / F64(dust_life)))
  for grain in 0..4 {
    key = touch.puff.id.speaker.hue * 100 + Int(antenna) * 50 + grain * 3
    offset = Point(jitter(touch.tick, key), jitter(touch.tick, key + 1))
    size = 0.95 + 0.55 * jitter(touch.tick, key + 2)
    disc(pen, center + offset * (antenna_radius + 0.22 * age), size)
  }
}

// An antenna glows with the strongest scent that's on it, and for a moment afterward.
pub fn light_antennae(pen: Pen, trail: [Instant], moth: Moth, time: F64) {
  now = time.to_int_clamped(0, trail.size - 1)
  recent = trail[max(now - afterglow_life + 1, 0)..now + 1].flat_map(instant => instant.touches)
  for antenna in Antenna.all {
    felt = recent.filter(touch => touch.side.includes(antenna))
    touch = felt.max_by(it => (it.tick, it.puff.strength)) else continue
    color = Color.of(touch.puff.id.speaker)
    pen.global_alpha = 1.0 - F64(now - touch.tick) / F64(afterglow_life)
    glow(pen, moth.antenna(antenna), 3.0 * antenna_radius, color.lighter(-10), touch.puff.clarity())
    placed(pen, moth.at, moth.lean(), 1.0, () => draw_antenna(pen, antenna, color))
  }

  pen.global_alpha = 1
}

// Each word rises from the side that it touched, so the latest few read from top to bottom.
pub fn draw_words(pen: Pen, transcript: [Whiff], moth: Moth, time: F64) {
  pen.font = "italic 19px {serif}"
  pen.text_align = :left
  var least_rise = 0.0
  for whiff in reverse transcript {
    age = time - F64(whiff.start + whiff_ticks)
    if not (0.0 <= age < word_life) { continue }
    rise = max(0.6 * age, least_rise)
    least_rise = rise + min(3.0 * age, 19.0)
    across = 52.0 * whiff.strongest.side.sign

    fade = min(age / 5.0, 1.0) * min(1.5 * (1.0 - age / word_life), 1.0)
    draw_word(pen, whiff, moth.at + Point(across, -56.0 - rise), fade)
  }
}

// The characters of an old word are faint, and have been blown out of line.
fn draw_word(pen: Pen, whiff: Whiff, center: Point, fade: F64) {
  puff = whiff.strongest.puff
  scatter = F64(puff.age) / 380.0
  pen.fill_style = Ink.in_flight.color(whiff.speaker()).css(puff.clarity() * fade)
  width = pen.measure_text(puff.word).width + scatter * F64(puff.word.char_count())
  var x = center.x - width / 2.0, place = 0
  for character in puff.word.chars {
    pen.fill_text("{character}", x, center.y + scatter * jitter(whiff.start, place))
    x += pen.measure_text("{character}").width + scatter
    place += 1
  }
}
