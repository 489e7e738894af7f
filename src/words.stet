// Cleans up a typed line, and says which words count as the same, in a step, an answer or a
// command.
import unicode

// Leaves out case, spacing and the punctuation of a sentence, but keeps each number as it is.
pub fn key_of(words: Str) -> Text {
  visible = unicode.split_where(unicode.name_key(words), unicode.is_default_ignorable).join("")
  chars = merge_letters(visible).char_list()
  var key = "", gap = "", follows_digit = false
  for at, c in chars {
    if is_filler(c) {
      gap.push_char(c)
      continue
    }

    if unicode.is_digit(c) and not gap.is_empty() {
      // The point in "1.5" is a joint, which keeps it apart from "1 .5".
      is_leading_point = ends_in_decimal_point(chars[..at]) and not (follows_digit and gap == ".")
      if is_leading_point {
        key.add(" .")
      } else if follows_digit {
        key.add(digit_joint(gap, chars[at..]))
      }
    }

    key.push_char(c)
    (gap, follows_digit) = ("", unicode.is_digit(c))
  }

  key
}

// Case folding leaves these apart: the Turkish i's, and Greek letters, whose capitals are written
// without marks. It has to come first, since it turns an iota below a letter into the ι that the
// cardboard shows.
fn merge_letters(folded: Str) -> Text {
  if folded.is_ascii() { return folded }

  var merged = "", base = ' '
  for c in unicode.nfd(folded).chars {
    if not is_mark(c) {
      base = if c == 'ı' { 'i' } else { c }
      merged.push_char(base)
    } else if not (is_greek_letter(base) or (base == 'i' and c == dot_above)) {
      merged.push_char(c)
    }
  }

  unicode.nfc(merged)
}

const dot_above = '\u{307}'

fn is_mark(c: Char) -> Bool { unicode.category(c).label.starts_with("M") }
fn is_greek_letter(c: Char) -> Bool { unicode.is_letter(c) and unicode.script(c) is :greek }

// A point that follows a letter or another point, as in "ch.5" or "and...5", is only punctuation.
fn ends_in_decimal_point(text: [Char]) -> Bool {
  if text.last() != '.' { return false }
  before = text[..text.size - 1].last_where(c => not is_mark(c)) else return true
  not (unicode.is_letter(before) or before == '.')
}

// What's kept of a gap between digits, so that 1.5 and 1-5 don't become 15, while 1,000 is 1000.
fn digit_joint(gap: Str, rest: [Char]) -> Text {
  digits = rest.find_where(c => not unicode.is_digit(c)) else rest.size
  if gap == "," and digits == 3 { return "" }
  if gap is "." | "," | ":" | "/" { gap } else { " " }
}

pub fn without_closing_marks(line: Str) -> Str { unicode.split_suffix_where(line, is_filler).0 }

// Some marks stand for words, as in "Learn C#" and "Save 10%".
fn is_filler(c: Char) -> Bool {
  is_punctuation = unicode.category(c).label.starts_with("P")
  c.is_space() or (is_punctuation and c is not '#' | '%' | '&' | '@')
}

// Returns a typed line with single spaces, and with nothing that could control a terminal.
pub fn tidy(line: Str) -> Text {
  unicode
    .split_where(line, c => c.is_space() or c.is_unsafe_to_print())
    .filter(word => not word.is_empty())
    .join(" ")
}
