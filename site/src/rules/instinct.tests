import ./flying { flown_by_instinct }
import ./night { Night }

test "on every night, the admirer can be found by the antennae alone" {
  expect flown_by_instinct(each(Night.all), each(0..8)).ending() == :arrived
}
