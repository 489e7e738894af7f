// Lays out what the journal says. It's all indented, so that the writer's own lines stand apart.
import time { Date }
import unicode
import unicode/wrapping

const margin = "  "
const prose_columns = 74
const sign_columns = 40

pub type Page { pub readonly lines: List<Text> = [] }

pub fn Page.new() -> Page { Page {} }

pub fn Page.say(edit self, paragraph: Str) { @list(wrap(paragraph, prose_columns)) }

// Adds a block of lines as they are, with a blank line after it.
pub fn Page.list(edit self, rows: [Text]) {
  for row in rows { @lines.push("{margin}{row}") }
  @lines.push("")
}

pub fn Page.cardboard(edit self, words: Str) {
  rows = wrap(cut_wide_words(unicode.upper(words)), sign_columns)
  width = rows.map(row => unicode.display_width(row)).max() else 0
  edge = "    +{"-".repeat(width + 6)}+"
  var drawn: List<Text> = [edge]
  for row in rows { drawn.push("    |   {unicode.center(row, width)}   |") }
  drawn.push(edge)
  @list(drawn)
}

// Puts a line feed before and within each word that's too wide for the cardboard, to end a row
// there.
fn cut_wide_words(text: Str) -> Text {
  var cut = ""
  for word in text.words() {
    if not cut.is_empty() {
      cut.add(if fits_a_row(word) { " " } else { "\n" })
    }

    var used = 0
    for letter in letters_of(word) {
      width = unicode.display_width(letter)
      if used + width > sign_columns {
        cut.add("\n")
        used = 0
      }

      cut.add(letter)
      used += width
    }
  }

  cut
}

// Splits a word into what a reader sees as single characters. Some scripts can join letters into
// one that no row would hold. That's split too, though never before a mark that takes no room.
fn letters_of(word: Str) -> List<Text> {
  var letters = List<Text>()
  for joined in unicode.graphemes(word) {
    is_too_wide = not fits_a_row(joined)
    for at, c in joined.char_list() {
      if at == 0 or (is_too_wide and unicode.char_width(c) > 0) { letters.push("") }
      letters[letters.size - 1].push_char(c)
    }
  }

  letters
}

fn fits_a_row(text: Str) -> Bool { unicode.display_width(text) <= sign_columns }

fn wrap(text: Str, columns: Int) -> List<Text> {
  wrapping.at_spaces(text, F64(columns), word => F64(unicode.display_width(word)))
}

pub fn date_in_words(date: Date) -> Text {
  "{date.day} {time.month_names[date.month - 1]} {date.year}"
}

// Varies a phrase that comes up often, in a way that's the same on every reading.
pub fn one_of(phrases: [Text], turn: Size) -> Text { phrases[turn % phrases.size] }

test "a sign's edges line up around wide letters" {
  var page = Page.new()
  page.cardboard("京都 by bike")
  expect page.lines == [
    "      +------------------+",
    "      |   京都 BY BIKE   |",
    "      +------------------+",
    "",
  ]
}

test "a long paragraph is wrapped" {
  var page = Page.new()
  page.say("road ".repeat(16))
  expect page.lines == [" {" road".repeat(15)}", "  road", ""]
}

expect date_in_words(Date { year: 2027, month: 1, day: 4 }) == "4 January 2027"
