import ./moth { Steering }
import ./outings { flown_straight }

test "a worse flight doesn't replace a better one" {
  var bests = Bests {}
  for percent in [40, 70, 55] { bests.add("poem", percent) }
  expect bests.percents.get("poem") == 70
}

test "each night has its own best, even of nothing, and a night that wasn't flown has none" {
  var bests = Bests {}
  bests.add("poem", 70)
  bests.add("hello", 0)
  bests.add("plan", 90)
  expect bests.percents.map((night, best) => "{night} {best}") == ["poem 70", "hello 0", "plan 90"]
}

test "a flight that dawn ends sets no best, whatever it heard" {
  flight = flown_straight(:hello, 1, Steering {})
  var bests = Bests {}
  bests.add_flight(flight)
  expect Comparison(flight).score().percent() > 0 and bests.percents.is_empty()
}

test "whatever is saved reads back the same, and can be salvaged in full" (bests: Bests) {
  text = json.encode(bests)
  expect Bests.from_json(text) == bests and salvage(text) == bests
}
