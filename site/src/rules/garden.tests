test "a seed always gives the same garden, and another seed another" {
  expect Garden(:poem, 1) == Garden(:poem, 1)
  expect Garden(:poem, 1).start != Garden(:poem, 2).start
}

test "everyone is inside the garden, and upwind of the moth" (night: Night, seed: Int) {
  garden = Garden(night, seed)
  expect 0.0 < garden.start.x < garden_size.x and garden.start.y < garden_size.y
  for plume in garden.plumes() {
    expect 0.0 < plume.home.x < garden_size.x and 0.0 < plume.home.y < garden.start.y
  }
}

test "the air has everyone's puffs, and no two share an id" (night: Night, seed: Int, tick: u16) {
  air = Garden(night, seed).air_at(tick)
  expect Set.of(air.map(puff => puff.id)).size == air.size
  expect Set.of(air.map(puff => puff.id.speaker)).size == night.script().meddlers.size + 1
}

test "the air has all of every plume's puffs" (night: Night, seed: Int, tick: u16) {
  garden = Garden(night, seed)
  puffs = garden.plumes().flat_map(plume => plume.puffs_at(tick))
  expect garden.air_at(tick).sorted_by(it => Int(it.id.speaker))
    == puffs.sorted_by(it => Int(it.id.speaker))
}

test "everyone's puffs say their own part" (night: Night, seed: Int, tick: u16) {
  script = night.script()
  for puff in Garden(night, seed).air_at(tick) {
    part = (script.meddlers + [script.message]).first_where(it => it.speaker == puff.id.speaker)
      else panic("a stranger is speaking")
    words = part.text.words().list()
    expect puff.word == words[puff.id.number % words.size]
  }
}

// The moth starts inside both Luna's "moon" and Rose's "mulch". They're 640 and 500 ticks old,
// which makes them equally strong, unless Rose is moved `nearer`.
pub fn dead_heat(nearer: F64) -> Garden {
  calm = Plume {
    speaker: :luna,
    words: ["moon"],
    home: Point(800.0, 950.0),
    slant: 0.0,
    gustiness: 0.0,
    seed: 5,
  }

  rose = Plume { ..calm, speaker: :rose, words: ["mulch"], home: Point(800.0, 1230.0 + nearer) }
  Garden {
    night: :hello,
    seed: 0,
    message: [["moon"]],
    admirer: calm,
    meddlers: [rose],
    start: Point(800.0, 2250.0),
  }
}

test "a new wind is the one that was drawn, unless that's the garden's own" {
  (drawn, seed) = each((0, 0), (7, 8), (8, 8))
  expect Garden(:plan, 7).in_new_wind(drawn) == Garden(:plan, seed)
}
