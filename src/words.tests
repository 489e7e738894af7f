fn chars_with(property: Str) -> List<Char> {
  bounds = unicode.property_ranges(property) else panic("Unicode has no such property")
  var chars = List<Char>()
  for range in bounds.chunks(2) {
    for code in range[0]..=range[1] { chars.push(Char.of(u32(code)) else panic("a surrogate")) }
  }

  chars
}

expect tidy(" a\t\u{1b}b  c\r") == "a b c"

// --- Spacing and punctuation

test "case, spacing and punctuation don't make a new step" {
  expect key_of(each("call  SAM!", "\"Call Sam\"…", "call-sam", "Call\u{200b} Sam"))
    == key_of("Call Sam")
  expect key_of("CAFE\u{301}") == key_of("café")
}

expect key_of("?!") == ""

test "no mark of punctuation in any script makes a new step, unless it stands for a word" {
  bounds = unicode.category_ranges("P") else panic("Unicode has a category for punctuation")
  for range in bounds.chunks(2) {
    for code in range[0]..=range[1] {
      mark = Char.of(u32(code)) else panic("punctuation is made of characters")
      is_same = key_of("{mark}Call{mark} Sam{mark}") == key_of("Call Sam")
      expect (mark, is_same) == (mark, mark is not '#' | '%' | '&' | '@')
    }
  }
}

// --- Letters

// The cardboard is in capitals, so words that look the same on it have to be the same step.
test "no letter of any script makes a new step in another case, with or without an accent" {
  for letter in chars_with("Lu") + chars_with("Ll") + chars_with("Lt") {
    for words in ["{letter}", "a{letter}a", "{letter}\u{301}", "{letter}\u{323}"] {
      for retyped in [unicode.upper(words), unicode.lower(words), unicode.nfd(words)] {
        expect (retyped, key_of(retyped)) == (retyped, key_of(words))
      }
    }
  }
}

test "the four i's are one letter, whatever accent they bear" {
  accent = each("", "\u{301}", "\u{323}", "\u{328}")
  expect key_of("K{each("ı", "I", "İ", "I\u{307}")}{accent}t") == key_of("Ki{accent}t")
  expect accent == "" or key_of("Ki{accent}t") != key_of("Kit")
}

test "a mark counts on any letter but a Greek one" {
  marks = ["\u{300}", "\u{301}", "\u{303}", "\u{308}\u{301}", "\u{313}\u{342}", "\u{314}"]
  for letter in chars_with("Lu") + chars_with("Ll") {
    for mark in marks {
      is_same = key_of("{letter}{mark}") == key_of("{letter}")
      is_greek = unicode.script(unicode.fold_char(letter)) is :greek
      expect (letter, mark, is_same) == (letter, mark, is_greek)
    }
  }
}

test "a Greek letter is the same without its accents, and is no other letter" {
  expect key_of(each("ΑΕΗΙΟΥΩ ΙΥ", "άέήίόύώ ΐΰ", "ἄἕῆἶὸὗῶ ϊϋ")) == key_of("αεηιουω ιυ")
  expect key_of("Πες ναι") != key_of("Πες να") and key_of("ή año") != key_of("ή ano")
}

test "an iota below a letter is the letter that its capitals spell out" {
  expect key_of("ᾠδή") == key_of("ΩΙΔΗ")
}

// --- Numbers

expect key_of("Write 1 page") != key_of("Write 2 pages")

// The ways to write an amount with two runs of digits. No two of them mean the same.
fn amounts(first: u8, second: u8) -> List<Text> {
  [
    "{first}{second}",
    "{first}.{second}",
    "{first}-{second}",
    "{first}/{second}",
    "{first}:{second}",
    "{first},{second % 100}",
    ".{first}{second}",
  ]
}

test "a different amount makes a different step" (first: u8, second: u8) {
  steps = amounts(first, second).map(amount => "Read {amount} pages")
  expect Set.of(steps.map(words => key_of(words))).size == steps.size
}

test "the same amount is the same step, however it's typed" (thousands: u32, low: u8, high: u8) {
  amount = 1000 * Int(thousands) + Int(low)
  expect key_of("Save {amount.with_commas()}.") == key_of("Save {amount}")
  expect key_of("Read {low} – {high}") == key_of("Read {low}-{high}")
  expect key_of("Scene {low}: {high} lines") == key_of("Scene {low} ({high} lines)")
  expect key_of("Read p.{low}") == key_of("Read p {low}")
}

test "a point before a digit is part of the number, unless it follows a letter or a point" {
  for c in ["L", "N", "P", "S", "Zs"].flat_map(category => chars_with(category)) {
    is_visible_letter = unicode.is_letter(c) and not unicode.is_default_ignorable(c)
    is_point_ignored = key_of("Go {c}.5") == key_of("Go {c} 5")
    expect (c, is_point_ignored) == (c, is_visible_letter or c == '.')
  }
}

test "a letter that ends in a mark is still a letter before a point" {
  word = each("cafe\u{301}", "q\u{303}", "पन्ना", "σελί", "İ", "ch\u{200b}")
  expect key_of("{word}.5") == key_of("{word} 5") and key_of("{word} .5") != key_of("{word} 5")
}

test "other punctuation doesn't change a number that begins with a point" (whole: u8, part: u8) {
  start = each("", "Run", "Save $", "Add {whole}")
  gap = each("(", " \"", ", ", "-", "... ")
  expect key_of("{start}{gap}.{part}") == key_of("{start} .{part}")
  expect key_of("Add {whole}{gap}.{part}") != key_of("Add {whole}.{part}")
}
