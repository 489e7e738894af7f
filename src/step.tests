// The ways to write an amount with two runs of digits. No two of them mean the same.
fn amounts(first: u8, second: u8) -> List<Text> {
  [
    "{first}{second}",
    "{first}.{second}",
    "{first}-{second}",
    "{first}/{second}",
    "{first}:{second}",
    "{first},{second % 100}",
    ".{first}{second}",
  ]
}

test "a different amount makes a different step" (first: u8, second: u8) {
  steps = amounts(first, second).map(amount => "Read {amount} pages")
  expect Set.of(steps.map(words => key_of(words))).size == steps.size
}

test "the same amount is the same step, however it's typed" (thousands: u32, low: u8, high: u8) {
  amount = 1000 * Int(thousands) + Int(low)
  expect key_of("Save {amount.with_commas()}.") == key_of("Save {amount}")
  expect key_of("Read {low} – {high}") == key_of("Read {low}-{high}")
  expect key_of("Scene {low}: {high} lines") == key_of("Scene {low} ({high} lines)")
  expect key_of("Read p.{low}") == key_of("Read p {low}")
}

test "no mark of punctuation in any script makes a new step, unless it stands for a word" {
  bounds = unicode.category_ranges("P") else panic("Unicode has a category for punctuation")
  for range in bounds.chunks(2) {
    for code in range[0]..=range[1] {
      mark = Char.of(u32(code)) else panic("punctuation is made of characters")
      is_same = key_of("{mark}Call{mark} Sam{mark}") == key_of("Call Sam")
      expect (mark, is_same) == (mark, mark is not '#' | '%' | '&' | '@')
    }
  }
}
