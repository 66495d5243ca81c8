import ./garden { Garden }
import ./night { Night }

// With no gusts, this runs straight down the line x = 0. Its first word is 1000 ticks old at
// tick 0.
const calm = Plume {
  speaker: :luna,
  words: ["one", "two", "three"],
  home: Point(0.0, 230.0),
  slant: 0.0,
  gustiness: 0.0,
  seed: 5,
}

test "a speaker says one word to a puff, in order, and then starts again" {
  puffs = calm.puffs_at(0)
  expect puffs.size == 16
  expect puffs[..5].map(puff => puff.word) == ["one", "two", "three", "one", "two"]
  expect puffs[..3].map(puff => (puff.id.number, puff.age)) == [(0, 1000), (1, 934), (2, 868)]
}

test "a puff keeps its number as it drifts downwind, until it's gone" {
  (before, after) = (calm.puffs_at(0)[0], calm.puffs_at(100)[0])
  expect before.id == after.id
  expect (after.knots[0].y - before.knots[0].y).is_near(200.0, 1.0)
  expect calm.puffs_at(260)[0].id.number == 0 and calm.puffs_at(261)[0].id.number == 1
}

test "Luna's scent is the strongest and lasts the longest, and a rival's is the weakest" {
  (speaker, strength, count) =
    each((Speaker.luna, 972, 16), (Speaker.rose, 836, 10), (Speaker.gerald, 758, 10))
  puffs = Plume { ..calm, speaker }.puffs_at(0)

  // The newest is 10 ticks old, and so has 360 / 370 of 1000, 860 or 780.
  expect puffs.last()?.strength == strength and puffs.size == count
}

test "an older puff is fainter and wider" (tick: u16) {
  puffs = calm.puffs_at(tick)
  for i in 1..puffs.size {
    expect puffs[i - 1].strength < puffs[i].strength and puffs[i - 1].radius > puffs[i].radius
  }
}

test "old puffs stray farther from the middle of the plume" {
  var old_straying = 0.0, young_straying = 0.0
  for tick in 0..6600 by 66 {
    puffs = calm.puffs_at(tick)
    old_straying += puffs[0].knots[0].x.abs()
    young_straying += puffs[puffs.size - 2].knots[0].x.abs()
  }

  expect old_straying > 4.0 * young_straying
}

// This follows the scent by where it is, which no claim speaks of.
test "scent that drifts on for a tick is the same puff" (night: Night, seed: Int, tick: u16) {
  for plume in Garden(night, seed).plumes() {
    for now in Int(tick)..Int(tick) + ticks_per_word {
      later = plume.puffs_at(now + 1)
      for puff in plume.puffs_at(now) {
        downwind = puff.knots[0] + Point(0.0, 2.0)
        found = later.filter(it => it.knots[0].distance_to(downwind) < 5.0)
        if puff.age == lifetime(plume.speaker.role) {
          expect found.is_empty()
        } else {
          expect found.map(it => (it.id, it.word, it.age)) == [(puff.id, puff.word, puff.age + 1)]
        }
      }
    }
  }
}

test "every knot of every puff strays farther as it ages" (night: Night, seed: Int, tick: u16) {
  for plume in Garden(night, seed).plumes() {
    later = plume.puffs_at(Int(tick) + 60)
    for puff in plume.puffs_at(tick) {
      aged = later.first_where(it => it.id == puff.id) else continue
      for knot in 0..puff.knots.size {
        expect off_middle(plume, aged, knot, Int(tick) + 60) > off_middle(plume, puff, knot, tick)
      }
    }
  }
}

fn off_middle(plume: Plume, puff: Puff, knot: Int, tick: Int) -> F64 {
  puff.knots[knot].distance_to(plume.middle_at(tick, puff.age - knot * ticks_per_knot))
}

test "an old puff is shown less boldly than a young one, but can still be read" {
  clarities = calm.puffs_at(260).map(puff => puff.clarity())
  expect clarities == clarities.sorted()

  // The youngest is 6 ticks old, and has a strength of 983.
  expect 0.7 < clarities[0] < 0.75 and clarities.last() == 2783.0 / 2800.0
}

test "close to Luna, a puff that's two seconds older is still shown less boldly" {
  [.., older, _, younger] = calm.puffs_at(0) else panic("too few puffs")
  expect (older.age, younger.age) == (142, 10)
  expect older.clarity() < younger.clarity()
}
