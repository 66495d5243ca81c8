// The most that the player has understood on each night.
import json { Json }

// A night is here, by its name, once the player has arrived on it.
pub data Bests { percents: Map<Text, Int> = Map() }
pub Bests is Json

pub fn Bests.add(edit self, night: Str, percent: Int) {
  claim @percents.get(night) is some(best) and best >= percent
  claim every other, before in old @percents { @percents.get(other) is some(now) and now >= before }

  // A best is never made up, and no other night gains or changes one.
  claim @percents.get(night) == percent or @percents.get(night) == (old @percents).get(night)
  claim every other, now in @percents { other == night or (old @percents).get(other) == now }

  @percents[night] = max(@percents.get(night) else percent, percent)
}

test "a worse flight doesn't replace a better one" {
  var bests = Bests {}
  for percent in [40, 70, 55] { bests.add("poem", percent) }
  expect bests.percents.get("poem") == 70
}

test "each night has its own best, even of nothing, and a night that wasn't flown has none" {
  var bests = Bests {}
  bests.add("poem", 70)
  bests.add("hello", 0)
  bests.add("plan", 90)
  expect bests.percents.map((night, best) => "{night} {best}") == ["poem 70", "hello 0", "plan 90"]
}
