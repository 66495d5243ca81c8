// With no gusts, this runs straight down the line x = 0. Its first word is 1000 ticks old at
// tick 0.
const calm = Plume {
  speaker: :luna,
  words: ["one", "two", "three"],
  home: Point(0.0, 230.0),
  slant: 0.0,
  gustiness: 0.0,
  seed: 5,
}

test "a speaker says one word to a puff, in order, and then starts again" {
  puffs = calm.puffs_at(0)
  expect puffs.size == 16
  expect puffs[..5].map(puff => puff.word) == ["one", "two", "three", "one", "two"]
  expect puffs[..3].map(puff => (puff.id.number, puff.age)) == [(0, 1000), (1, 934), (2, 868)]
}

test "a puff keeps its number as it drifts downwind, until it's gone" {
  (before, after) = (calm.puffs_at(0)[0], calm.puffs_at(100)[0])
  expect before.id == after.id
  expect (after.knots[0].y - before.knots[0].y).is_near(200.0, 1.0)
  expect calm.puffs_at(260)[0].id.number == 0 and calm.puffs_at(261)[0].id.number == 1
}

test "an older puff is fainter and wider" (tick: u16) {
  puffs = calm.puffs_at(tick)
  for i in 1..puffs.size {
    expect puffs[i - 1].strength < puffs[i].strength and puffs[i - 1].radius > puffs[i].radius
  }
}

test "old puffs stray farther from the middle of the plume" {
  var old_straying = 0.0, young_straying = 0.0
  for tick in 0..6600 by 66 {
    puffs = calm.puffs_at(tick)
    old_straying += puffs[0].knots[0].x.abs()
    young_straying += puffs[puffs.size - 2].knots[0].x.abs()
  }

  expect old_straying > 4.0 * young_straying
}
