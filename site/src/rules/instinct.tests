import ./night { Night }
import ./outings { flown_by_instinct }

test "on every night, the admirer can be found by the antennae alone" {
  expect flown_by_instinct(each(Night.all), each(0..8)).ending() == :arrived
}
