import random
import ./words { tidy }

// Returns the rows of words on the cardboard, once it has checked that the box is straight and
// fits.
fn rows_drawn(words: Str) -> List<Text> {
  var page = Page.new()
  page.cardboard(words)
  box = page.lines[..page.lines.size - 1]
  width = unicode.display_width(box[0])
  expect width <= "      |      |".size + 40
  expect box.all(line => unicode.display_width(line) == width)
  box[1..box.size - 1].map(line => copy line["      |".size..line.size - 1].trim())
}

// What a reader sees as one character, as it's typed and in capitals, and the columns that it
// takes.
data Glyph { typed: Text, capital: Text, columns: Int }

fn caseless(text: Str, columns: Int) -> Glyph { Glyph { typed: text, capital: text, columns } }

const glyphs: List<Glyph> = [
  Glyph { typed: "a", capital: "A", columns: 1 },
  Glyph { typed: "e\u{323}\u{302}", capital: "E\u{323}\u{302}", columns: 1 },
  caseless("-", 1),
  caseless("駅", 2),
  caseless("कि", 2),
  caseless("\u{1112}\u{1161}\u{11ab}", 2),
  caseless("🇯🇵", 2),
  caseless("👍🏽", 2),
  caseless("❤\u{fe0f}", 2),
  caseless("👨\u{200d}👩\u{200d}👧", 2),
  caseless("\u{200b}", 0),
]

// Letters the cardboard by hand, a glyph at a time.
fn rows_by_hand(words: [List<Glyph>]) -> List<Text> {
  var rows = List<Text>(), row = "", used = 0
  for at, word in words {
    if at > 0 and used + 1 + word.sum(glyph => glyph.columns) <= 40 {
      (row, used) = ("{row} ", used + 1)
    } else if at > 0 {
      rows.push(row)
      (row, used) = ("", 0)
    }

    for glyph in word {
      if used + glyph.columns > 40 {
        rows.push(row)
        (row, used) = ("", 0)
      }

      (row, used) = (row + glyph.capital, used + glyph.columns)
    }
  }

  rows + [row]
}

test "the cardboard's rows are those that a hand would letter" (seed: u32) {
  var rng = random.new(seed), words = List<List<Glyph>>()
  for _ in 0..=rng.below(12) {
    most = [1, 8, 30, 90][rng.below(4)]
    words.push(List.filled_by(1 + rng.below(most), _ => glyphs[rng.below(glyphs.size)]))
  }

  typed = words.map(word => word.map(glyph => glyph.typed).join("")).join(" ")
  expect rows_drawn(typed) == rows_by_hand(words)
}

fn check_all_shown(typed: Str) {
  words = tidy(typed)
  expect rows_drawn(words).join("").replace(" ", "") == unicode.upper(words).replace(" ", "")
}

test "the cardboard shows every character of any words, in order" (runs: List<(Text, u8)>) {
  check_all_shown(runs.map(((text, times)) => text.repeat(times % 50)).join(""))
}

// Each of these can join its neighbors, or change their width.
const joiners =
  " a#❤👩🏽🇯क\u{93e}\u{94d}\u{301}\u{345}\u{600}\u{1100}\u{1161}\u{200d}\u{20e3}\u{fe0e}\u{fe0f}"

test "the cardboard shows every character, however they join" (seed: u32) {
  var rng = random.new(seed), typed = ""
  chars = joiners.char_list()
  for _ in 0..60 {
    times = if rng.below(10) == 0 { rng.below(60) } else { 1 }
    typed.add("{chars[rng.below(chars.size)]}".repeat(times))
  }

  check_all_shown(typed)
}

test "a word is measured in capitals" {
  expect rows_drawn("ß".repeat(20)) == ["S".repeat(40)]
  expect rows_drawn("a {"ß".repeat(21)} b") == ["A", "S".repeat(40), "SS B"]
}

test "a word that's cut starts a new row, even where its first piece would fit" {
  expect rows_drawn("\u{200b} a{"駅".repeat(20)}") == ["\u{200b}", "A{"駅".repeat(19)}", "駅"]
}

test "letters that join into something wider than a row are still cut to fit" {
  (letter, to_a_row) = each(("क्", 40), ("\u{1100}", 20))
  run = letter.repeat(to_a_row + 5)
  expect unicode.grapheme_count(run) == 1
  expect rows_drawn(run) == [letter.repeat(to_a_row), letter.repeat(5)]
}
