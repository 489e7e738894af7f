// Checks a printed road story against the record of what was typed, a paragraph at a time. Day 0 is
// a Monday, so the weeks come from plain division.
import ./helpers { day }
import ./record { Deed, Note, Record }

const weekdays = ["monday", "tuesday", "wednesday", "thursday", "friday", "saturday", "sunday"]

// The paragraphs are in lower case.
pub fn check(paragraphs: [Text], record: Record, today: Int) {
  notes = record.notes.sorted_by(note => note.day)
  if notes.is_empty() {
    expect paragraphs[0].starts_with("there's no story yet")
    return
  }

  first_day = notes[0].day
  first_week = first_day.floor_div(7)
  last_week = max(notes[notes.size - 1].day.floor_div(7), today.floor_div(7))

  var at = 1, quiet_weeks = 0
  for week in first_week..=last_week {
    in_week = notes.filter(note => note.day.floor_div(7) == week)
    if in_week.is_empty() and week < last_week {
      if week < today.floor_div(7) { quiet_weeks += 1 }
      continue
    }

    if quiet_weeks > 0 {
      expect paragraphs[at]
        == "{quiet_weeks.with_noun("quiet week", "quiet weeks")} went by, and the road kept."
      (at, quiet_weeks) = (at + 1, 0)
    }

    if in_week.is_empty() { continue }
    expect paragraphs[at].starts_with("week {week - first_week + 1}, from {day(7 * week).day} ")
    expect paragraphs[at].ends_with(": {counted(in_week)}")

    var quiet_days = 0
    for number in 7 * week..7 * week + 7 {
      if first_day <= number < today and notes.all(note => note.day != number) { quiet_days += 1 }
    }

    check_chapter(paragraphs[at + 1], in_week, quiet_days)
    at += 2
  }

  ending = if record.sign is some(held) {
    "the sign now reads \"town {record.word_of(held.number)}\"."
  } else {
    "the road goes on."
  }

  expect paragraphs[at] == "in all: {counted(notes)}. {ending}"
}

fn counted(notes: [Note]) -> Text {
  nouns = [
    (Deed.ride, "ride", "rides"),
    (:stretch, "stretch on foot", "stretches on foot"),
    (:wait, "wait", "waits"),
  ]

  var parts = List<Text>()
  for (deed, one, many) in nouns {
    count =
      notes.count(note => note.deed == deed or (deed is :ride and note.deed is :early_ride(_)))
    if count > 0 { parts.push(count.with_noun(one, many)) }
  }

  if parts.is_empty() { "nothing reported" } else { parts.join(", ") }
}

// Each marking, reopening and report has one sentence, in order, with its own day and words. But
// early rides come after those, with a sentence for each stop. Silence has only the last.
fn check_chapter(chapter: Str, notes: [Note], quiet_days: Int) {
  var sentences = chapter.split_text(". ").list()
  if quiet_days > 0 {
    days = quiet_days.with_noun("quiet day", "quiet days")
    last = sentences.pop() else panic("the chapter is empty")
    expect scenery.any(view => last == "the week also had {days} of {view}.")
  }

  ridden = notes.filter_map(note => if note.deed is :early_ride(number) { number } else { none })
  for number in reverse 1..=(ridden.max() else 0) {
    rides = notes.filter(note => note.deed == :early_ride(number))
    latest = rides.last() else continue
    count = if rides.size == 1 { "1 ride" } else { "{rides.size} rides" }
    sentence = sentences.pop() else panic("a regular run wasn't told")
    expect sentence.trim_suffix(".") == "the regular run to \"town {latest.word}\" gave you {count}"
  }

  monday = notes[0].day.floor_div(7) * 7
  var told = List<Note>(), weekday = 0
  for sentence in sentences {
    weekday = weekdays.find_where(name => sentence.starts_with("on {name} ")) else weekday
    word = town_in(sentence) else panic("this sentence is about no stop: {sentence}")
    told.push(Note { day: monday + weekday, deed: deed_in(sentence), word })
  }

  expect told.all(note => notes.has(note))
  expect told.filter(note => note.deed != :planning)
    == notes.filter(note => note.deed is not :planning | :early_ride(_))
}

// None of these blames the writer. Hold any new one to that before you add it here.
const scenery = [
  "wind in the grass",
  "clouds going over",
  "long shadows and birdsong",
  "rain on a bus shelter",
  "hills in the distance",
]

fn town_in(sentence: Str) -> Int? {
  (try sentence.split('"').get(1)).trim_prefix("town ").to_int()
}

fn deed_in(sentence: Str) -> Deed {
  if sentence.contains("you marked") and sentence.cut_text("\" for ").1 is some(rest) {
    return :marking(rest.cut(' ').0.to_int() else panic("a marking has no number: {sentence}"))
  }

  phrases = [
    (Deed.ride, "took you to"),
    (:ride, "dropped you at"),
    (:ride, "drove you all the way"),
    (:ride, "you climbed down"),
    (:stretch, "walked part of the way"),
    (:stretch, "put some road behind you"),
    (:wait, "watched the cars go by"),
    (:wait, "you waited with"),
    (:wait, "going the other way"),
    (:reopening, "you unfolded the sign for"),
  ]

  (phrases.first_where(((_, phrase)) => sentence.contains(phrase)) else return :planning).0
}
