// Lays out what the journal says. It's all indented, so that the writer's own lines stand apart.
import time { Date }
import unicode
import unicode/wrapping

const margin = "  "
const prose_columns = 74
const sign_columns = 40

pub type Page { pub readonly lines: List<Text> = [] }

pub fn Page.new() -> Page { Page {} }

pub fn Page.say(edit self, paragraph: Str) { @list(wrap(paragraph, prose_columns)) }

// Adds a block of lines as they are, with a blank line after it.
pub fn Page.list(edit self, rows: [Text]) {
  for row in rows { @lines.push("{margin}{row}") }
  @lines.push("")
}

pub fn Page.cardboard(edit self, words: Str) {
  rows = wrap(unicode.upper(words), sign_columns)
  width = rows.map(row => unicode.display_width(row)).max() else 0
  edge = "    +{"-".repeat(width + 6)}+"
  var drawn: List<Text> = [edge]
  for row in rows { drawn.push("    |   {unicode.center(row, width)}   |") }
  drawn.push(edge)
  @list(drawn)
}

fn wrap(text: Str, columns: Int) -> List<Text> {
  wrapping.at_spaces(text, F64(columns), word => F64(unicode.display_width(word)))
}

pub fn date_in_words(date: Date) -> Text {
  "{date.day} {time.month_names[date.month - 1]} {date.year}"
}

// Varies a phrase that comes up often, in a way that's the same on every reading.
pub fn one_of(phrases: [Text], turn: Size) -> Text { phrases[turn % phrases.size] }

test "a sign's edges line up around wide letters" {
  var page = Page.new()
  page.cardboard("京都 by bike")
  expect page.lines == [
    "      +------------------+",
    "      |   京都 BY BIKE   |",
    "      +------------------+",
    "",
  ]
}

test "a long paragraph is wrapped" {
  var page = Page.new()
  page.say("road ".repeat(16))
  expect page.lines == [" {" road".repeat(15)}", "  road", ""]
}

expect date_in_words(Date { year: 2027, month: 1, day: 4 }) == "4 January 2027"
