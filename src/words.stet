// Cleans up a typed line, and says which words count as the same in a step, answer or command.
import unicode

// Returns a typed line with single spaces, and with nothing that could control a terminal.
pub fn tidy(line: Str) -> Text {
  unicode
    .split_where(line, c => c.is_space() or c.is_unsafe_to_print())
    .filter(word => not word.is_empty())
    .join(" ")
}

pub fn without_closing_marks(line: Str) -> Str { unicode.split_suffix_where(line, is_filler).0 }

// Words count as the same if they have the same key. It leaves out case, spacing and the
// punctuation of a sentence, but keeps each number apart from any other.
pub fn key_of(words: Str) -> Text {
  chars = plain_letters(words).char_list()
  var key = "", gap_start = 0
  for at, c in chars {
    if is_filler(c) { continue }
    if gap_start < at and unicode.is_digit(c) { key.add(kept_before_digit(chars, gap_start, at)) }
    key.push_char(c)
    gap_start = at + 1
  }

  key
}

// Some marks stand for words, as in "Learn C#" and "Save 10%".
fn is_filler(c: Char) -> Bool {
  is_punctuation = unicode.category(c).label.starts_with("P")
  c.is_space() or (is_punctuation and c is not '#' | '%' | '&' | '@')
}

// Folds case, and leaves out what can't be seen.
fn plain_letters(words: Str) -> Text {
  // Folding has to come before merging. It turns an iota below a letter into the ι that the
  // cardboard shows, where merging would drop it as a mark.
  folded = unicode.name_key(words)
  merge_letters(unicode.split_where(folded, unicode.is_default_ignorable).join(""))
}

// Merges what case folding leaves apart: the Turkish i's, and Greek letters with and without their
// marks, which capitals don't bear.
fn merge_letters(folded: Str) -> Text {
  if folded.is_ascii() { return folded }

  var merged = "", base = ' '
  for c in unicode.nfd(folded).chars {
    if not is_mark(c) {
      base = if c == 'ı' { 'i' } else { c }
      merged.push_char(base)
    } else if not (is_greek_letter(base) or (base == 'i' and c == dot_above)) {
      merged.push_char(c)
    }
  }

  unicode.nfc(merged)
}

const dot_above = '\u{307}'

fn is_mark(c: Char) -> Bool { unicode.category(c).label.starts_with("M") }
fn is_greek_letter(c: Char) -> Bool { unicode.is_letter(c) and unicode.script(c) is :greek }

// In a key, this stands for any gap between two numbers, so "1-5" is "1, 5", and isn't "15".
const between_numbers = " "

// This stands for a point that begins a number. The space keeps "1 .5" apart from "1.5".
const leading_point = " ."

// Returns what a key keeps of the fillers from `start` up to the digit at `end`.
fn kept_before_digit(chars: [Char], start: Size, end: Size) -> Text {
  follows_digit = start > 0 and unicode.is_digit(chars[start - 1])
  if follows_digit and chars[start..end] is [joint] and joins_digits(joint) {
    return if is_thousands_comma(joint, chars[end..]) { "" } else { "{joint}" }
  }

  if ends_in_decimal_point(chars[..end]) { return leading_point }
  if follows_digit { between_numbers } else { "" }
}

// Alone between two digits, each of these makes a number of its own, as in "1.5" and "1/5".
fn joins_digits(c: Char) -> Bool { c is '.' | ',' | ':' | '/' }

// So "1,000" is "1000".
fn is_thousands_comma(joint: Char, rest: [Char]) -> Bool {
  joint == ',' and (rest.find_where(c => not unicode.is_digit(c)) else rest.size) == 3
}

// A point that follows a letter or another point, as in "ch.5" or "and...5", is only punctuation.
fn ends_in_decimal_point(text: [Char]) -> Bool {
  if text.last() != '.' { return false }
  before = text[..text.size - 1].last_where(c => not is_mark(c)) else return true
  not (unicode.is_letter(before) or before == '.')
}
