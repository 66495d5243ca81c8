// A puff is one scrap of a ribbon of scent, and carries one word.
import ./point { Point }
import ./speaker { Speaker }

// All time in the garden is counted in ticks.
pub const ticks_per_second = 60

// A puff of this age has half the strength that it began with.
const half_strength_age = 6 * ticks_per_second

// Each speaker numbers their puffs from 0, so a word that's said again is a new puff.
pub data PuffId { speaker: Speaker, number: Int }

// The scent fills a circle of `radius` around each of the `knots`, which lie in a row.
pub data Puff { id: PuffId, word: Text, age: Int, strength: Int, knots: List<Point>, radius: F64 }

pub spec fn Puff.is_from_luna(self) -> Bool { @id.speaker == :luna }

pub spec fn has_luna_first(air: [Puff]) -> Bool {
  every later in 0..air.size {
    every earlier in 0..later {
      if air[later].is_from_luna() { air[earlier].is_from_luna() }
    }
  }
}

pub fn Puff.overlaps(self, center: Point, radius: F64) -> Bool {
  @knots.any(knot => knot.distance_to(center) <= @radius + radius)
}

// How boldly to show it, up to 1. Even the faintest has to be legible.
pub fn Puff.clarity(self) -> F64 { F64(1800 + @strength) / 2800.0 }

pub fn strength_at(fresh_strength: u16, age: u16) -> Int {
  Int(fresh_strength) * half_strength_age / (half_strength_age + Int(age))
}

// How scattered a puff is, in thousandths. Its width and its straying both grow with this.
pub fn scatter_at(age: u16) -> Int { 1000 - 900_000 / (900 + Int(age)) }

pub fn radius_at(age: u16) -> F64 { 8.0 + 30.0 * (F64(scatter_at(age)) / 1000.0) }

pub proof fn age_fades_and_scatters(fresh_strength: u16, younger: u16, older: u16) {
  require younger <= older
  claim strength_at(fresh_strength, older) <= strength_at(fresh_strength, younger)
  claim scatter_at(older) >= scatter_at(younger)
  claim radius_at(older) >= radius_at(younger)
}

// Rounding never hides a second's difference in age, during a strong puff's first half minute.
pub proof fn a_second_shows(fresh_strength: u16, younger: u16, older: u16) {
  require fresh_strength >= 500, younger + ticks_per_second <= older <= 30 * ticks_per_second
  claim strength_at(fresh_strength, older) < strength_at(fresh_strength, younger)
  claim radius_at(older) > radius_at(younger)

  prove 0 <= scatter_at(younger) < scatter_at(older) <= 1000
}

expect [strength_at(900, 0), strength_at(900, 360), strength_at(900, 720)] == [900, 450, 300]
expect [scatter_at(0), scatter_at(300), scatter_at(900)] == [0, 250, 500]

test "a puff overlaps a circle that reaches any of its knots" {
  knots: List<Point> = [Point(0.0, 0.0), Point(0.0, 20.0)]
  id = PuffId { speaker: :luna, number: 0 }
  puff = Puff { id, word: "moon", age: 0, strength: 1, knots, radius: 10.0 }
  expect puff.overlaps(Point(15.0, 20.0), 5.0)
  expect not puff.overlaps(Point(15.1, 20.0), 5.0)
  expect not puff.overlaps(Point(0.0, -15.1), 5.0)
}
