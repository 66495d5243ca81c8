// A number from -1 to 1 that looks random, and is always the same for the same two keys.
pub fn jitter(first_key: Int, second_key: Int) -> F64 {
  var bits = (u32.wrap(first_key) *% 0x9e3779b1) ^ (u32.wrap(second_key) *% 0x85ebca6b)
  bits = (bits ^ (bits >> 16)) *% 0x7feb352d
  bits = (bits ^ (bits >> 15)) *% 0x846ca68b
  F64(bits >> 16) / 32767.5 - 1.0
}

test "jitter is spread evenly from -1 to 1" {
  numbers = List.filled_by(4000, i => jitter(i % 40, i / 40))
  expect numbers.all(number => -1.0 <= number <= 1.0)
  low = each(-1.0, -0.5, 0.0, 0.5)
  expect 900 < numbers.count(number => low <= number < low + 0.5) < 1100
}
