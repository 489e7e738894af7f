// The ways to write an amount with two runs of digits. No two of them mean the same.
fn amounts(first: u8, second: u8) -> List<Text> {
  [
    "{first}{second}",
    "{first}.{second}",
    "{first}-{second}",
    "{first}/{second}",
    "{first}:{second}",
    "{first},{second % 100}",
    ".{first}{second}",
  ]
}

test "a different amount makes a different step" (first: u8, second: u8) {
  steps = amounts(first, second).map(amount => "Read {amount} pages")
  expect Set.of(steps.map(words => key_of(words))).size == steps.size
}

test "the same amount is the same step, however it's typed" (thousands: u32, low: u8, high: u8) {
  amount = 1000 * Int(thousands) + Int(low)
  expect key_of("Save {amount.with_commas()}.") == key_of("Save {amount}")
  expect key_of("Read {low} – {high}") == key_of("Read {low}-{high}")
  expect key_of("Scene {low}: {high} lines") == key_of("Scene {low} ({high} lines)")
  expect key_of("Read p.{low}") == key_of("Read p {low}")
}
